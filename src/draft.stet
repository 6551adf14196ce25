// The plans that one host makes at one tick. Each builds on those before it.
import ./agenda { Agenda, Kind, KindSet }
import ./board { Plan }
import ./lab { HostId, JobId, Lab, PhoneId, Tick }
import ./messages { Snapshot }
import ./planner { Planner, Unplaced }

type Draft {
  lab: read Lab,
  agenda: read Agenda,
  snapshot: read Snapshot,
  host: HostId,
  now: Tick,
  planner: Planner,
  plans: List<Plan> = [],
}

// What a pass down the order has chosen to leave places for: the phones that those jobs could use,
// and the kinds that it has judged already.
data Shortlist { wanted: List<PhoneId> = [], judged: KindSet }

// Jobs that are waiting get the first pick of idle phones.
pub fn plans_for(
  lab: Lab,
  agenda: Agenda,
  snapshot: Snapshot,
  host: HostId,
  now: Tick,
) -> List<Plan> {
  planner = Planner(lab, snapshot.states, snapshot.board)
  if planner.room == 0 { return [] }

  var draft = Draft { lab, agenda, snapshot, host, now, planner }
  draft.hurry_waiting_jobs()
  draft.fill_empty_places()
  draft.plans
}

fn Draft.hurry_waiting_jobs(edit self) {
  own = @snapshot.board.bookings.filter_map((job, booking) => {
    if booking.host == @host { job } else { none }
  })

  // It takes a look at every open job to find the unplaced ones, and usually nobody could move.
  if not own.any(job => @planner.could_hurry(@lab, job)) { return }
  var shortlist = Shortlist { judged: KindSet(@agenda) }
  unplaced = @agenda.open_jobs.filter_map(job => @choose(job, edit shortlist))
  for job in own {
    count = unplaced.partition_point(other => @agenda.ranks[other.job] < @agenda.ranks[job])
    if @planner.hurry(@lab, job, unplaced[..count]) is some(plan) { @plans.push(plan) }
  }
}

// Goes down the order, and books the host's share of the jobs. A job that needs several phones,
// whichever host's it is, is then protected from those after it.
fn Draft.fill_empty_places(edit self) {
  var unbookable = KindSet(@agenda), shortlist = Shortlist { judged: KindSet(@agenda) }
  for job in @agenda.open_jobs {
    if @planner.room == 0 { break }
    @book(job, edit unbookable)
    if @lab.jobs[job].needs.size >= 2 { @protect(job, edit shortlist) }
  }
}

fn Draft.book(edit self, job: JobId, edit unbookable: KindSet) {
  kind = @kind_due(job) else return
  if unbookable.has(kind) or not @is_dealt(job) or @is_under_way(job) { return }
  match @planner.book(@lab, job, @host, @agenda.slots_of(kind)) {
    some(plan) => @plans.push(plan)
    none => unbookable.add(kind)
  }
}

fn Draft.protect(edit self, job: JobId, edit shortlist: Shortlist) {
  if @planner.board.bookings.get(job) is some(booking) {
    // If later jobs could keep shifting it, its phones might never all be ready at once.
    if booking.was_shifted { @planner.pin(booking) }
  } else if @choose(job, edit shortlist) is some(unplaced) {
    // Places come free one at a time, so later jobs would take each before it had enough.
    @planner.leave_room_for(@lab, unplaced.slots)
  }
}

// Returns the job if places are to be left for it, given those that were chosen before it. No two
// could use the same phone, or a queue for one rare phone would idle all of its partners.
fn Draft.choose(self, job: JobId, edit shortlist: Shortlist) -> Unplaced? {
  kind = try @kind_due(job)
  if @lab.jobs[job].needs.size < 2 or shortlist.judged.has(kind) { return none }
  if @is_under_way(job) { return none }
  shortlist.judged.add(kind)

  slots = @agenda.slots_of(kind)
  if shortlist.wanted.any(phone => @planner.could_use(@lab, slots, phone)) { return none }
  for phone in 0..@lab.phones.size {
    if @planner.could_use(@lab, slots, phone) { shortlist.wanted.push(phone) }
  }

  Unplaced { job, slots }
}

// The kind of run that the job could have, once it has been submitted.
fn Draft.kind_due(self, job: JobId) -> Kind? {
  if @lab.jobs[job].submitted_at <= @now { @agenda.next_kinds[job] } else { none }
}

// Jobs are dealt out among the hosts that the rack can hear. If two hosts disagree about who those
// are, both may plan a job, and the rack takes the first.
fn Draft.is_dealt(self, job: JobId) -> Bool {
  @snapshot.live_hosts[job % @snapshot.live_hosts.size] == @host
}

// Whether the job has a place or a lease.
fn Draft.is_under_way(self, job: JobId) -> Bool {
  @planner.board.bookings.has(job) or @snapshot.leases.has(job)
}
