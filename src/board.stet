// Who is next in line for each phone. The rack keeps the real board, and hosts plan on copies.
import ./lab { HostId, JobId, Lab, PhoneId }
import ./phone { State }

// The phones that may fill one of a job's needs on its next run. A retry narrows them.
pub data Slot { models: List<Text>, avoid: List<PhoneId> = [] }

// A waiting job's place in line, on one phone for each slot. It carries its slots so that any host
// can find it substitutes.
pub data Booking {
  job: JobId,
  host: HostId,
  slots: List<Slot>,
  phones: List<PhoneId>,
  was_shifted: Bool = false,
}

pub data Shift { job: JobId, from: List<PhoneId>, to: List<PhoneId> }

// A change to the board, which is made whole or not at all.
pub data Plan { newcomer: Booking? = none, shifts: List<Shift> = [] }

pub type Board { pub readonly bookings: Map<JobId, Booking> = Map() }
  claim every job, booking in @bookings { booking.job == job }

  // Only one job is next in line for a phone.
  claim every job, booking in @bookings {
    every other_job, other in @bookings {
      job == other_job or every phone in booking.phones { not other.phones.has(phone) }
    }
  }

// The slots for a job's first run, which take any phone that fits its needs.
pub fn usual_slots(lab: Lab, job: JobId) -> List<Slot> {
  lab.jobs[job].needs.map(models => Slot { models })
}

pub fn Slot.accepts(self, lab: Lab, states: [State], phone: PhoneId) -> Bool {
  states[phone].is_in_service() and @models.has(lab.phones[phone].model) and not @avoid.has(phone)
}

fn Booking.overlaps(self, other: Booking) -> Bool { @phones.any(phone => other.phones.has(phone)) }

pub fn Booking.can_start(self, states: [State]) -> Bool {
  @phones.all(phone => states[phone] is :ready)
}

fn Booking.is_valid(self, lab: Lab, states: [State]) -> Bool {
  lab.is_full_set(@job, @phones)
    and @slots.size == @phones.size
    and every at in 0..@slots.size { @slots[at].accepts(lab, states, @phones[at]) }
}

pub fn Board.new() -> Board { Board {} }

// Whether every job on the board has all of its phones.
pub spec fn Board.is_whole(self, lab: Lab) -> Bool {
  every job, booking in @bookings { lab.is_full_set(job, booking.phones) }
}

// Whether nobody is waiting for a phone that's unplugged or withdrawn.
pub spec fn Board.is_in_service(self, states: [State]) -> Bool {
  every _, booking in @bookings {
    every phone in booking.phones {
      phone < states.size and states[phone] is not :away(_) | :withdrawn
    }
  }
}

// Whether the job is still in line, for the same host and slots, though perhaps on other phones.
pub spec fn Board.has_place_for(self, booking: Booking) -> Bool {
  @bookings.get(booking.job) is some(now)
    and now.host == booking.host
    and now.slots == booking.slots
}

// Returns false if the plan is invalid, as when it was made from a copy that's out of date.
pub fn Board.apply(edit self, lab: Lab, states: [State], plan: Plan) -> Bool {
  claim if not result { identical(self, old self) }
  claim if (old self).is_whole(lab) { @is_whole(lab) }
  claim if (old self).is_in_service(states) { @is_in_service(states) }

  // Nobody loses their place to a plan.
  claim every _, booking in old @bookings { @has_place_for(booking) }

  // Unless it makes room for a newcomer, a waiting job moves only to where it can start at once.
  claim if plan.newcomer is none {
    every job, booking in @bookings {
      (old @bookings).get(job) == booking
        or every phone in booking.phones { states.get(phone) == State.ready }
    }
  }

  changed = @bookings_changed_by(plan) else return false
  if changed.any((_, booking) => not booking.is_valid(lab, states)) { return false }
  if changed.any((job, booking) => @clashes(job, booking, changed)) { return false }

  // A phone that was idle when the move was planned may have been lent since.
  if plan.newcomer is none and changed.any((_, booking) => not booking.can_start(states)) {
    return false
  }

  for job, booking in changed {
    invariant every id: JobId {
      @bookings.get(id)
        == if changed.has(id) and not _rest.has(id) {
          changed.get(id)
        } else {
          (old @bookings).get(id)
        }
    }

    @bookings[job] = booking
  }

  true
}

// The bookings as the plan would leave them, or none if it expects a different board.
fn Board.bookings_changed_by(self, plan: Plan) -> Map<JobId, Booking>? {
  claim if result is some(changed) {
    every job, booking in changed {
      booking.job == job and (not @bookings.has(job) or @has_place_for(booking))
    }
  }

  var changed = Map<JobId, Booking>()
  if plan.newcomer is some(newcomer) {
    if @bookings.has(newcomer.job) { return none }
    changed[newcomer.job] = newcomer
  }

  for shift in plan.shifts {
    booking = try @bookings.get(shift.job)
    if booking.phones != shift.from { return none }
    changed[shift.job] = Booking { ..booking, phones: shift.to, was_shifted: true }
  }

  changed
}

// Whether another job would be booked on one of these phones, once the changes are made.
fn Board.clashes(self, job: JobId, booking: Booking, changed: Map<JobId, Booking>) -> Bool {
  changed.any((other_job, other) => other_job != job and booking.overlaps(other))
    or @bookings.any((other_job, other) => booking.overlaps(other) and not changed.has(other_job))
}

pub fn Board.remove(edit self, job: JobId) {
  claim every other, booking in @bookings { (old @bookings).get(other) == booking }
  claim every other: JobId {
    @bookings.has(other) == (other != job and (old @bookings).has(other))
  }

  _ = @bookings.swap_remove(job)
}
