// What the nodes say to each other. Each message holds all that its sender still has to say, and
// is sent afresh every tick. So a lost one is made good by the next, and a late or repeated one can
// be ignored.
import ./board { Board, Plan }
import ./journal { Fact }
import ./lab { HostId, JobId, Outcome, Tick }
import ./phone { State }
import ./pool { Lease }

pub data RunResult { lease: Lease, outcome: Outcome }

// From a host to the rack.
pub data Request {
  host: HostId,
  booted_at: Tick,
  sent_at: Tick,
  facts_known: Size = 0,  // How much of the journal the host had read when it made its plans.
  results: List<RunResult> = [],
  plans: List<Plan> = [],
}

pub data Snapshot {
  taken_at: Tick,
  live_hosts: List<HostId>,
  states: List<State>,
  board: Board,
  leases: Map<JobId, Lease>,
}

// From the rack to a host.
pub data Update {
  host: HostId,
  booted_at: Tick,  // Which of the host's lives it's meant for.
  snapshot: Frozen<Snapshot>,
  first_fact: Size,
  facts: List<Fact>,  // The journal, from position `first_fact` on.
}
