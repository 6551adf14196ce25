// The rules that each host follows. A host keeps nothing that it can't learn again from the rack,
// so it can crash at any time, and the others take over its share of the jobs.
import ./agenda { Agenda }
import ./board { Plan, Slot }
import ./casebook { Casebook }
import ./lab { HostId, JobId, Lab, Outcome, PhoneId, Tick }
import ./messages { Request, RunResult, Snapshot, Update }
import ./planner { Planner, Unplaced }
import ./pool { Lease }
import ./retry

// A run that this host has started, and that the rack still lists.
data Started { lease: Lease, outcome: Outcome? = none }

pub type Host {
  id: HostId,
  booted_at: Tick,
  agenda: Agenda,
  casebook: Casebook,
  snapshot: Frozen<Snapshot>? = none,
  started: Map<JobId, Started> = Map(),
}

pub fn Host.new(lab: Lab, id: HostId, now: Tick) -> Host {
  Host { id, booted_at: now, agenda: Agenda(lab), casebook: Casebook(lab) }
}

// Returns the leases that are new, each of which the host now starts to run.
pub fn Host.receive(edit self, lab: Lab, update: Update) -> List<Lease> {
  // Old news could list a lease that's over, or one from before a reboot that was half run.
  if update.booted_at != @booted_at { return [] }
  if @snapshot is some(known) and update.snapshot.taken_at <= known.taken_at { return [] }

  @snapshot = update.snapshot
  read_before = @casebook.fact_count - update.first_fact
  @casebook.catch_up(update.first_fact, update.facts)
  @agenda.review(lab, @casebook, update.snapshot, update.facts[read_before..])

  leases = update.snapshot.leases
  @started.retain((job, run) => leases.get(job) == run.lease)
  fresh = leases.filter_map((job, lease) => {
    if lease.host == @id and not @started.has(job) { lease } else { none }
  })

  for lease in fresh { @started[lease.job] = Started { lease } }
  fresh
}

pub fn Host.finish(edit self, lease: Lease, outcome: Outcome) {
  if edit @started.get(lease.job) is some(run) and run.lease == lease { run.outcome = outcome }
}

// What the host has to say at this tick.
pub fn Host.request(self, lab: Lab, now: Tick) -> Request {
  Request {
    host: @id,
    booted_at: @booted_at,
    sent_at: now,
    facts_known: @casebook.fact_count,
    results: @started.filter_map((_, run) => RunResult {
      lease: run.lease,
      outcome: try run.outcome,
    }),
    plans: if @snapshot is some(snapshot) { @plans(lab, snapshot, now) } else { [] },
  }
}

// Each plan builds on those before it. Jobs that are waiting get the first pick of idle phones.
// Places come free one at a time, so the jobs after an unplaced one leave it those it needs.
fn Host.plans(self, lab: Lab, snapshot: Snapshot, now: Tick) -> List<Plan> {
  var planner = Planner(lab, snapshot.states, snapshot.board), plans = List<Plan>()
  if planner.room == 0 { return [] }

  var unplaced = @unplaced(lab, snapshot, planner, now)
  for job, booking in snapshot.board.bookings {
    if booking.host != @id { continue }
    ahead =
      unplaced[..unplaced.partition_point(other => @agenda.ranks[other.job] < @agenda.ranks[job])]
    if planner.hurry(lab, job, ahead) is some(plan) { plans.push(plan) }
  }

  var unbookable = Set<List<Slot>>(), unbookable_kinds = @no_kinds()
  for job in @agenda.open_jobs {
    if planner.room == 0 { break }
    if @is_dealt(snapshot, job)
        and not @is_like(job, unbookable_kinds)
        and @slots_due(lab, snapshot, planner, job, now) is some(slots)
        and not unbookable.has(slots) {
      if planner.book(lab, job, @id, slots) is some(plan) {
        plans.push(plan)
      } else {
        unbookable.add(slots)
        @add_kind_of(job, edit unbookable_kinds)
      }
    }

    if lab.jobs[job].needs.size < 2 { continue }

    // If later jobs could keep shifting it, its phones might never all be ready at once.
    if planner.board.bookings.get(job) is some(booking) and booking.was_shifted {
      planner.pin(booking)
    }

    at = unplaced.find_where(other => other.job == job) else continue
    if planner.board.bookings.has(job) {
      unplaced = @unplaced(lab, snapshot, planner, now)
    } else {
      planner.leave_room_for(lab, unplaced[at].slots)
    }
  }

  plans
}

// The jobs that places are left empty for, whichever host's they are. Each needs several phones,
// is due a run and could have it on the phones in service. No two could use the same phone, or a
// queue for one rare phone would idle all of its partners.
fn Host.unplaced(
  self,
  lab: Lab,
  snapshot: Snapshot,
  planner: Planner,
  now: Tick,
) -> List<Unplaced> {
  var chosen = List<Unplaced>(), wanted = List<PhoneId>(), seen = @no_kinds()
  for job in @agenda.open_jobs {
    if lab.jobs[job].needs.size < 2 or @is_like(job, seen) { continue }
    slots = @slots_due(lab, snapshot, planner, job, now) else continue
    @add_kind_of(job, edit seen)
    if wanted.any(phone => planner.could_use(lab, slots, phone)) { continue }
    for phone in 0..lab.phones.size {
      if planner.could_use(lab, slots, phone) { wanted.push(phone) }
    }

    chosen.push(Unplaced { job, slots })
  }

  chosen
}

// Jobs of one kind have the same slots until they've run, so where one of them is turned down, a
// long queue of the others can be skipped. A set of kinds has a flag for each.
fn Host.no_kinds(self) -> List<Bool> { List.filled(@agenda.kind_count, false) }

fn Host.add_kind_of(self, job: JobId, edit kinds: [Bool]) {
  if @casebook.has_no_run_of(job) { kinds[@agenda.kinds[job]] = true }
}

fn Host.is_like(self, job: JobId, kinds: [Bool]) -> Bool {
  kinds[@agenda.kinds[job]] and @casebook.has_no_run_of(job)
}

// Jobs are dealt out among the hosts that the rack can hear. If two hosts disagree about who those
// are, both may plan a job, and the rack takes the first.
fn Host.is_dealt(self, snapshot: Snapshot, job: JobId) -> Bool {
  snapshot.live_hosts[job % snapshot.live_hosts.size] == @id
}

// The slots for the job's next run, if it's due one and has neither a place nor a lease.
fn Host.slots_due(
  self,
  lab: Lab,
  snapshot: Snapshot,
  planner: Planner,
  job: JobId,
  now: Tick,
) -> List<Slot>? {
  if now < lab.jobs[job].submitted_at { return none }
  if planner.board.bookings.has(job) or snapshot.leases.has(job) { return none }
  retry.runnable_slots(lab, snapshot.states, @casebook, job)
}
