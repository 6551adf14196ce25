// The rules that each host follows. A host keeps nothing that it can't learn again from the rack,
// so it can crash at any time, and the others take over its share of the jobs.
import ./board { Plan, Slot }
import ./casebook { Casebook }
import ./lab { HostId, JobId, Lab, Outcome, Tick }
import ./messages { Request, RunResult, Snapshot, Update }
import ./planner { Planner }
import ./pool { Lease }
import ./retry

// A run that this host has started, and that the rack still lists.
data Started { lease: Lease, outcome: Outcome? = none }

pub type Host {
  id: HostId,
  booted_at: Tick,
  jobs_in_order: List<JobId>,
  casebook: Casebook,
  snapshot: Frozen<Snapshot>? = none,
  started: Map<JobId, Started> = Map(),
}

pub fn Host.new(lab: Lab, id: HostId, now: Tick) -> Host {
  Host { id, booted_at: now, jobs_in_order: hardest_first(lab), casebook: Casebook(lab) }
}

// The jobs with the fewest phones to choose from come first, and of those the ones that need most.
fn hardest_first(lab: Lab) -> List<JobId> {
  difficulty = lab.jobs.map(job => {
    choices = job.needs.map(models => lab.phones.count(phone => models.has(phone.model)))
    (choices.min() else panic("a job needs a phone"), -job.needs.size)
  })

  List<JobId>.filled_by(lab.jobs.size, job => job).sorted_by(job => difficulty[job])
}

// Returns the leases that are new, each of which the host now starts to run.
pub fn Host.receive(edit self, update: Update) -> List<Lease> {
  // Old news could list a lease that's over, or one from before a reboot that was half run.
  if update.booted_at != @booted_at { return [] }
  if @snapshot is some(known) and update.snapshot.taken_at <= known.taken_at { return [] }

  @snapshot = update.snapshot
  @casebook.catch_up(update.first_fact, update.facts)
  leases = update.snapshot.leases
  @started.retain((job, run) => leases.get(job) == run.lease)
  fresh = leases.filter_map((job, lease) => {
    if lease.host == @id and not @started.has(job) { lease } else { none }
  })

  for lease in fresh { @started[lease.job] = Started { lease } }
  fresh
}

pub fn Host.finish(edit self, lease: Lease, outcome: Outcome) {
  if edit @started.get(lease.job) is some(run) and run.lease == lease { run.outcome = outcome }
}

// What the host has to say at this tick.
pub fn Host.request(self, lab: Lab, now: Tick) -> Request {
  Request {
    host: @id,
    booted_at: @booted_at,
    sent_at: now,
    facts_known: @casebook.fact_count,
    results: @started.filter_map((_, run) => RunResult {
      lease: run.lease,
      outcome: try run.outcome,
    }),
    plans: if @snapshot is some(snapshot) { @plans(lab, snapshot, now) } else { [] },
  }
}

// Each plan builds on those before it. Jobs that are waiting get the first pick of idle phones.
fn Host.plans(self, lab: Lab, snapshot: Snapshot, now: Tick) -> List<Plan> {
  var planner = Planner(lab, snapshot.states, snapshot.board), plans = List<Plan>()
  for job, booking in snapshot.board.bookings {
    if booking.host == @id and planner.hurry(lab, job) is some(plan) { plans.push(plan) }
  }

  var has_room = planner.room() > 0, unbookable = Set<List<Slot>>()
  for job in @jobs_in_order {
    if not has_room { break }
    if not @should_plan(lab, snapshot, job, now) { continue }
    slots =
      retry.next_slots(lab, planner, job, @casebook.runs[job], @casebook.losses[job]) else continue
    if unbookable.has(slots) { continue }
    if planner.book(lab, job, @id, slots) is some(plan) {
      plans.push(plan)
      has_room = planner.room() > 0
    } else {
      unbookable.add(slots)
    }
  }

  plans
}

// Jobs are dealt out among the hosts that the rack can hear. If two hosts disagree about who those
// are, both may plan a job, and the rack takes the first.
fn Host.should_plan(self, lab: Lab, snapshot: Snapshot, job: JobId, now: Tick) -> Bool {
  snapshot.live_hosts[job % snapshot.live_hosts.size] == @id
    and lab.jobs[job].submitted_at <= now
    and not snapshot.board.bookings.has(job)
    and not snapshot.leases.has(job)
}
