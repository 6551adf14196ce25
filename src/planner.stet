// Finds phones for a job, by shifting waiting jobs along a chain of substitutes where it has to.
// It only proposes, and the board decides.
import ./board { Board, Booking, Plan, Shift, Slot }
import ./lab { HostId, JobId, Lab, PhoneId }
import ./phone { State }

// One slot of one job.
data Seat { job: JobId, slot: Size }

// A seat that would have to move. Unless it starts the chain, it leaves its phone to an earlier
// link.
data Link { seat: Seat, leaves: Handover? }
data Handover { phone: PhoneId, to_link: Size }

// The most that some phones can do for a job's slots. One more phone would help only if a slot in
// `lacking` accepts it.
data Share { phones: List<PhoneId>, lacking: List<Slot> }

// A job that needs several phones and has no place, with the slots for its next run.
pub data Unplaced { job: JobId, slots: List<Slot> }

// A copy of the board, which includes the plans that were made on it so far.
pub type Planner {
  pub readonly states: List<State>,
  pub readonly board: Board,
  pub readonly room: Int,  // How many places may still be filled. Every chain needs one at its end.
  preferred: List<PhoneId>,  // The phones in service: idle ones first, and then common models.

  // Those of them that a chain may still pass through. If a search finds no free phone, then none
  // lies beyond any phone that it reached, and no later plan can change that.
  promising: List<PhoneId>,
}

pub fn Planner.new(lab: Lab, take states: List<State>, take board: Board) -> Planner {
  var preferred = List<PhoneId>(), model_counts = Map<Text, Int>()
  for phone, state in states {
    if not state.is_in_service() { continue }
    preferred.push(phone)
    model_counts.increment(lab.phones[phone].model)
  }

  preferred.sort_by(phone => (states[phone] is not :ready, -model_counts[lab.phones[phone].model]))
  var room = preferred.size
  for _, booking in board.bookings { room -= booking.phones.size }
  Planner { states, board, room, promising: preferred, preferred }
}

pub fn Planner.could_use(self, lab: Lab, slots: [Slot], phone: PhoneId) -> Bool {
  slots.any(slot => slot.accepts(lab, @states, phone))
}

// Books a job that isn't on the board, if any arrangement of the waiting jobs has room for it.
pub fn Planner.book(edit self, lab: Lab, job: JobId, host: HostId, slots: [Slot]) -> Plan? {
  if slots.size > @room { return none }
  var seats = @seats(), phones = copy @promising
  for slot in 0..slots.size {
    is_seated = make_room(edit seats, edit phones, Seat { job, slot }, (seat, phone) => {
      own_slots = if seat.job == job { slots } else { @board.bookings[seat.job].slots[..] }
      own_slots[seat.slot].accepts(lab, @states, phone)
    })

    if is_seated { continue }

    // A later slot may have been blocked only by the job's own earlier ones.
    if slot == 0 { @promising = phones }
    return none
  }

  @room -= slots.size
  newcomer = Booking { job, host, slots, phones: phones_of(seats, job, slots.size) }
  @adopt(lab, Plan { newcomer, shifts: @shifts_to(seats, job) })
}

// From now on, no chain shifts this waiting job.
pub fn Planner.pin(edit self, booking: Booking) {
  @promising.retain(phone => not booking.phones.has(phone))
}

// From now on, books nobody into as many of the empty places as these slots can use. Nor does it
// shift the jobs on the places that they lack, since that would only hand those to somebody else.
pub fn Planner.leave_room_for(edit self, lab: Lab, slots: [Slot]) {
  share = @share_of(lab, @vacancies(), slots)
  var closed = Set.of(share.phones)
  for _, booking in @board.bookings {
    is_in_the_way = booking.phones.any(phone => @could_use(lab, share.lacking, phone))
    if is_in_the_way { closed.extend(booking.phones) }
  }

  @promising.retain(phone => not closed.has(phone))
  @room -= share.phones.size
}

// Moves a waiting job to idle phones that nobody else has booked, if that lets it start at once.
// The move leaves no fewer empty places for any of the jobs that are `ahead` of it.
pub fn Planner.hurry(edit self, lab: Lab, job: JobId, ahead: [Unplaced] = []) -> Plan? {
  booking = @board.bookings[job]
  to = try @idle_phones_for(lab, booking, ahead)
  @adopt(lab, Plan { shifts: [Shift { job, from: booking.phones, to }] })
}

// Whether the job could hurry if no job were ahead of it.
pub fn Planner.could_hurry(self, lab: Lab, job: JobId) -> Bool {
  @idle_phones_for(lab, @board.bookings[job], []) is not none
}

fn Planner.idle_phones_for(self, lab: Lab, booking: Booking, ahead: [Unplaced]) -> List<PhoneId>? {
  if booking.can_start(@states) { return none }
  seats = @seats()
  var idle = @preferred.filter(phone => {
    @states[phone] is :ready and (seats[phone] is none or booking.phones.has(phone))
  })

  for other in ahead {
    if idle.is_empty() { break }
    spared = @places_to_spare(lab, booking, other.slots)
    idle.retain(phone => not spared.has(phone))
  }

  fill_from(lab, @states, idle, booking.slots)
}

// As many places for the slots as are empty now. Those that the job would leave count first.
fn Planner.places_to_spare(self, lab: Lab, mover: Booking, slots: [Slot]) -> List<PhoneId> {
  vacancies = @vacancies()
  leaving = mover.phones.filter(phone => @states[phone] is not :ready)
  count = @share_of(lab, vacancies, slots).phones.size
  @share_of(lab, leaving + vacancies, slots).phones[..count]
}

fn Planner.adopt(edit self, lab: Lab, take plan: Plan) -> Plan {
  if not @board.apply(lab, @states, plan) { panic("a plan fits the board that it was made on") }
  plan
}

// For each phone, who is next in line.
fn Planner.seats(self) -> List<Seat?> {
  var seats = List<Seat?>.filled(@states.size, none)
  for job, booking in @board.bookings {
    for slot, phone in booking.phones { seats[phone] = Seat { job, slot } }
  }

  seats
}

// The phones in service that have nobody in line, the preferred ones first.
fn Planner.vacancies(self) -> List<PhoneId> {
  seats = @seats()
  @preferred.filter(phone => seats[phone] is none)
}

// Fills as many of the slots as it can from these phones, and lists those it took in their order.
fn Planner.share_of(self, lab: Lab, phones: [PhoneId], slots: [Slot]) -> Share {
  var seats = List<Seat?>.filled(@states.size, none), open = copy phones
  for slot in 0..slots.size {
    _ = make_room(edit seats, edit open, Seat { job: 0, slot }, (seat, phone) => {
      slots[seat.slot].accepts(lab, @states, phone)
    })
  }

  // A slot that's seated at a dead end could give its phone to one that has none.
  var lacking = List<Slot>()
  for at, slot in slots {
    if not open.any(phone => seats[phone]?.slot == at) { lacking.push(slot) }
  }

  Share { phones: phones.filter(phone => seats[phone] is not none), lacking }
}

fn Planner.shifts_to(self, seats: [Seat?], newcomer: JobId) -> List<Shift> {
  var shifts = List<Shift>()
  for job, booking in @board.bookings {
    if job == newcomer or booking.phones.all(phone => seats[phone]?.job == job) { continue }
    shifts.push(Shift { job, from: booking.phones, to: phones_of(seats, job, booking.slots.size) })
  }

  shifts
}

// Whether the phones in service could fill these slots if nobody else wanted them.
pub fn can_fill(lab: Lab, states: [State], slots: [Slot]) -> Bool {
  fill_from(lab, states, List<PhoneId>.filled_by(states.size, phone => phone), slots) is not none
}

// Fills the slots from just these phones, with no regard for the board.
fn fill_from(
  lab: Lab,
  states: [State],
  take phones: List<PhoneId>,
  slots: [Slot],
) -> List<PhoneId>? {
  var seats = List<Seat?>.filled(states.size, none)
  for slot in 0..slots.size {
    is_seated = make_room(edit seats, edit phones, Seat { job: 0, slot }, (seat, phone) => {
      slots[seat.slot].accepts(lab, states, phone)
    })

    if not is_seated { return none }
  }

  phones_of(seats, 0, slots.size)
}

fn phones_of(seats: [Seat?], job: JobId, count: Size) -> List<PhoneId> {
  List<PhoneId>.filled_by(count, slot => {
    seats.find(Seat { job, slot }) else panic("every slot of the job is seated")
  })
}

// Seats the newcomer by the shortest chain that ends at a free phone, which is an augmenting path
// of bipartite matching. If there's none, it returns false, and takes the dead ends out of
// `phones`.
fn make_room(
  edit seats: [Seat?],
  edit phones: List<PhoneId>,
  newcomer: Seat,
  accepts: fn(Seat, PhoneId) -> Bool,
) -> Bool {
  var links: List<Link> = [Link { seat: newcomer, leaves: none }]
  var unreached = copy phones, next = 0
  while next < links.size {
    seat = links[next].seat
    var still_unreached = List<PhoneId>()
    for phone in unreached {
      if not accepts(seat, phone) {
        still_unreached.push(phone)
      } else if seats[phone] is some(occupant) {
        links.push(Link { seat: occupant, leaves: Handover { phone, to_link: next } })
      } else {
        shift_along(edit seats, links, Handover { phone, to_link: next })
        return true
      }
    }

    unreached = still_unreached
    next += 1
  }

  phones = unreached
  false
}

fn shift_along(edit seats: [Seat?], links: [Link], last: Handover) {
  var handover = last
  loop {
    link = links[handover.to_link]
    seats[handover.phone] = link.seat
    handover = link.leaves else return
  }
}
