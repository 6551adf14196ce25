// The rules that each host follows. A host keeps nothing that it can't learn again from the rack,
// so it can crash at any time, and the others take over its share of the jobs.
import ./agenda { Agenda, KindSet }
import ./board { Plan }
import ./casebook { Casebook }
import ./lab { HostId, JobId, Lab, Outcome, PhoneId, Tick }
import ./messages { Request, RunResult, Snapshot, Update }
import ./planner { Planner, Unplaced }
import ./pool { Lease }

// A run that this host has started, and that the rack still lists.
data Started { lease: Lease, outcome: Outcome? = none }

pub type Host {
  id: HostId,
  booted_at: Tick,
  agenda: Agenda,
  casebook: Casebook,
  snapshot: Frozen<Snapshot>? = none,
  started: Map<JobId, Started> = Map(),
}

pub fn Host.new(lab: Lab, id: HostId, now: Tick) -> Host {
  Host { id, booted_at: now, agenda: Agenda(lab), casebook: Casebook(lab) }
}

// Returns the leases that are new, each of which the host now starts to run.
pub fn Host.receive(edit self, lab: Lab, update: Update) -> List<Lease> {
  // Old news could list a lease that's over, or one from before a reboot that was half run.
  if update.booted_at != @booted_at { return [] }
  if @snapshot is some(known) and update.snapshot.taken_at <= known.taken_at { return [] }

  @snapshot = update.snapshot
  read_before = @casebook.fact_count - update.first_fact
  @casebook.catch_up(update.first_fact, update.facts)
  @agenda.review(lab, @casebook, update.snapshot, update.facts[read_before..])

  leases = update.snapshot.leases
  @started.retain((job, run) => leases.get(job) == run.lease)
  fresh = leases.filter_map((job, lease) => {
    if lease.host == @id and not @started.has(job) { lease } else { none }
  })

  for lease in fresh { @started[lease.job] = Started { lease } }
  fresh
}

pub fn Host.finish(edit self, lease: Lease, outcome: Outcome) {
  if edit @started.get(lease.job) is some(run) and run.lease == lease { run.outcome = outcome }
}

// What the host has to say at this tick.
pub fn Host.request(self, lab: Lab, now: Tick) -> Request {
  Request {
    host: @id,
    booted_at: @booted_at,
    sent_at: now,
    facts_known: @casebook.fact_count,
    results: @started.filter_map((_, run) => RunResult {
      lease: run.lease,
      outcome: try run.outcome,
    }),
    plans: if @snapshot is some(snapshot) { @plans(lab, snapshot, now) } else { [] },
  }
}

// Each plan builds on those before it. Jobs that are waiting get the first pick of idle phones.
// Places come free one at a time, so the jobs after an unplaced one leave it those it needs.
fn Host.plans(self, lab: Lab, snapshot: Snapshot, now: Tick) -> List<Plan> {
  var planner = Planner(lab, snapshot.states, snapshot.board), plans = List<Plan>()
  if planner.room == 0 { return [] }

  var unplaced = @unplaced(lab, snapshot, planner, now)
  for job, booking in snapshot.board.bookings {
    if booking.host != @id { continue }
    ahead =
      unplaced[..unplaced.partition_point(other => @agenda.ranks[other.job] < @agenda.ranks[job])]
    if planner.hurry(lab, job, ahead) is some(plan) { plans.push(plan) }
  }

  var unbookable = KindSet(@agenda)
  for job in @agenda.open_jobs {
    if planner.room == 0 { break }
    if @agenda.next_kinds[job] is some(kind)
        and not unbookable.has(kind)
        and @is_dealt(snapshot, job)
        and wants_a_place(lab, snapshot, planner, job, now) {
      if planner.book(lab, job, @id, @agenda.slots_of(kind)) is some(plan) {
        plans.push(plan)
      } else {
        unbookable.add(kind)
      }
    }

    if lab.jobs[job].needs.size < 2 { continue }

    // If later jobs could keep shifting it, its phones might never all be ready at once.
    if planner.board.bookings.get(job) is some(booking) and booking.was_shifted {
      planner.pin(booking)
    }

    at = unplaced.find_where(other => other.job == job) else continue
    if planner.board.bookings.has(job) {
      unplaced = @unplaced(lab, snapshot, planner, now)
    } else {
      planner.leave_room_for(lab, unplaced[at].slots)
    }
  }

  plans
}

// The jobs that places are left empty for, whichever host's they are. Each needs several phones,
// is due a run and could have it on the phones in service. No two could use the same phone, or a
// queue for one rare phone would idle all of its partners.
fn Host.unplaced(
  self,
  lab: Lab,
  snapshot: Snapshot,
  planner: Planner,
  now: Tick,
) -> List<Unplaced> {
  var chosen = List<Unplaced>(), wanted = List<PhoneId>(), seen = KindSet(@agenda)
  for job in @agenda.open_jobs {
    kind = @agenda.next_kinds[job] else continue
    if lab.jobs[job].needs.size < 2 or seen.has(kind) { continue }
    if not wants_a_place(lab, snapshot, planner, job, now) { continue }
    seen.add(kind)
    slots = @agenda.slots_of(kind)
    if wanted.any(phone => planner.could_use(lab, slots, phone)) { continue }
    for phone in 0..lab.phones.size {
      if planner.could_use(lab, slots, phone) { wanted.push(phone) }
    }

    chosen.push(Unplaced { job, slots })
  }

  chosen
}

// Jobs are dealt out among the hosts that the rack can hear. If two hosts disagree about who those
// are, both may plan a job, and the rack takes the first.
fn Host.is_dealt(self, snapshot: Snapshot, job: JobId) -> Bool {
  snapshot.live_hosts[job % snapshot.live_hosts.size] == @id
}

// Whether the job has been submitted, and has neither a place nor a lease.
fn wants_a_place(lab: Lab, snapshot: Snapshot, planner: Planner, job: JobId, now: Tick) -> Bool {
  lab.jobs[job].submitted_at <= now
    and not planner.board.bookings.has(job)
    and not snapshot.leases.has(job)
}
