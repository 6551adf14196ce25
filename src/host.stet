// The rules that each host follows. A host keeps nothing that it can't learn again from the rack,
// so it can crash at any time, and the others take over its share of the jobs.
import ./agenda { Agenda }
import ./casebook { Casebook }
import ./draft { plans_for }
import ./lab { HostId, JobId, Lab, Outcome, Tick }
import ./messages { Request, RunResult, Snapshot, Update }
import ./pool { Lease }

// A run that this host has started, and that the rack still lists.
data Started { lease: Lease, outcome: Outcome? = none }

pub type Host {
  id: HostId,
  booted_at: Tick,
  agenda: Agenda,
  casebook: Casebook,
  snapshot: Frozen<Snapshot>? = none,
  started: Map<JobId, Started> = Map(),
}

pub fn Host.new(lab: Lab, id: HostId, now: Tick) -> Host {
  Host { id, booted_at: now, agenda: Agenda(lab), casebook: Casebook(lab) }
}

// Returns the leases that are new, each of which the host now starts to run.
pub fn Host.receive(edit self, lab: Lab, update: Update) -> List<Lease> {
  // Old news could list a lease that's over, or one from before a reboot that was half run.
  if update.booted_at != @booted_at { return [] }
  if @snapshot is some(known) and update.snapshot.taken_at <= known.taken_at { return [] }

  @snapshot = update.snapshot
  read_before = @casebook.fact_count - update.first_fact
  @casebook.catch_up(update.first_fact, update.facts)
  @agenda.review(lab, @casebook, update.snapshot, update.facts[read_before..])

  leases = update.snapshot.leases
  @started.retain((job, run) => leases.get(job) == run.lease)
  fresh = leases.filter_map((job, lease) => {
    if lease.host == @id and not @started.has(job) { lease } else { none }
  })

  for lease in fresh { @started[lease.job] = Started { lease } }
  fresh
}

pub fn Host.finish(edit self, lease: Lease, outcome: Outcome) {
  if edit @started.get(lease.job) is some(run) and run.lease == lease { run.outcome = outcome }
}

// What the host has to say at this tick.
pub fn Host.request(self, lab: Lab, now: Tick) -> Request {
  Request {
    host: @id,
    booted_at: @booted_at,
    sent_at: now,
    facts_known: @casebook.fact_count,
    results: @started.filter_map((_, run) => RunResult {
      lease: run.lease,
      outcome: try run.outcome,
    }),
    plans: if @snapshot is some(snapshot) {
      plans_for(lab, @agenda, snapshot, @id, now)
    } else {
      []
    },
  }
}
