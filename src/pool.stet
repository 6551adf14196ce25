// The rack's record of its phones: who is using each, and what has come of it.
import ./journal { Check, Fact, is_orderly, is_owed_a_check }
import ./lab { HostId, JobId, Lab, Outcome, PhoneId, Round, Tick }
import ./phone { Change, State }
import ./strikes { strikes_against }
import ./wiring { Cable }

// A host's right to run a job once. No job is granted twice in one tick, so a lease is unique.
pub data Lease { job: JobId, host: HostId, phones: List<PhoneId>, granted_at: Tick }

pub type Ending = finished(Outcome) | interrupted

// What the rack's wiring tells it about a phone.
pub type Signal = unplugged | plugged_in | reset_done | checked(Outcome)

// What the rack tells its wiring to do. A host can reach phones only while they're connected, so
// one that hasn't heard that its lease is over can do no harm.
pub type Order =
  | connect(Lease)
  | disconnect(Lease, Ending)
  | reset(PhoneId)
  | check(PhoneId, Round?)
  | withdraw(PhoneId)

pub type Pool {
  pub readonly lab: Lab,
  pub readonly states: List<State>,
  pub readonly leases: Map<JobId, Lease> = Map(),
  pub readonly journal: List<Fact> = [],
}
  claim @states.size == @lab.phones.size

  // A job with a lease has all of its phones, and has them to itself.
  claim every job, lease in @leases {
    lease.job == job
      and @lab.is_full_set(job, lease.phones)
      and every phone in lease.phones { phone < @states.size and @states[phone] == :in_use(job) }
  }

  // A job without one has none.
  claim every phone, state in @states {
    if state is :in_use(job) { @leases.get(job) is some(lease) and lease.phones.has(phone) }
  }

  // The suspects are the phones that the journal owes a known good test, so each test that's
  // recorded answers one failure.
  claim every phone, state in @states { state.is_suspect() == is_owed_a_check(@journal, phone) }
  claim is_orderly(@journal)

  // Only the wiring's word brings a phone back from a reset or a check, or withdraws it.
  claim every method except [sense] {
    every phone, was in old @states {
      if was is :ready | :in_use(_) {
        @states[phone] is :ready | :in_use(_) | :resetting(_)
      } else {
        @states[phone] == was
      }
    }
  }

// Whether it's the same lab, and the journal has only been added to.
pub spec fn Pool.continues(self, earlier: Pool) -> Bool {
  identical(@lab, earlier.lab)
    and earlier.journal.size <= @journal.size
    and every at, fact in earlier.journal { identical(@journal[at], fact) }
}

// Whether the journal has gained the loss of this lease's run since `earlier`.
pub spec fn Pool.has_lost(self, lease: Lease, earlier: Pool) -> Bool {
  any at in earlier.journal.size..@journal.size {
    @journal[at] == Fact.lost(lease.job, lease.phones)
  }
}

// Whether all of the phones that were lent under this lease are now being reset.
pub spec fn Pool.is_resetting(self, lease: Lease) -> Bool {
  every phone in lease.phones { @states.get(phone) is some(:resetting(_)) }
}

// How the phone's cable stands if the records are true. It has never been misused.
pub spec fn Pool.cable(self, phone: PhoneId) -> Cable {
  state = @states.get(phone) else return Cable {}
  match state {
    :ready => Cable {}
    :in_use(job) => Cable { lent_under: @leases.get(job) }
    :away(:idle(since)) => Cable { is_unplugged: true, left_idle_at: since, needs_reset: true }
    :resetting(standing) | :away(:interrupted(standing)) => Cable {
      chore: if state is :resetting(_) { :reset } else { :idle },
      is_unplugged: state is :away(_),
      needs_reset: true,
      needs_check: standing != :trusted,
      is_on_probation: standing == :on_probation,
    }
    :checking(none) => Cable { chore: :check, needs_check: true }
    :checking(some(round)) => {
      Cable { chore: :check, needs_check: true, is_on_probation: true, passes_in_a_row: round - 1 }
    }
    :withdrawn => Cable { has_failed_check: true, is_withdrawn: true }
  }
}

// Whether the orders added since `earlier` break no rule, and keep every cable as the records say.
pub spec fn Pool.stays_wired(
  self,
  orders: [Order],
  earlier: Pool,
  earlier_orders: [Order],
) -> Bool {
  every phone: PhoneId, start: Cable {
    if start.after_orders(@lab, phone, earlier_orders) == earlier.cable(phone) {
      start.after_orders(@lab, phone, orders) == @cable(phone)
    }
  }
}

// The same, of orders that answer a signal.
pub spec fn Pool.answers(
  self,
  orders: [Order],
  earlier: Pool,
  source: PhoneId,
  signal: Signal,
  now: Tick,
) -> Bool {
  every phone: PhoneId {
    was = earlier.cable(phone)
    start = if phone == source { was.after_signal(@lab, signal, now) } else { was }
    start.after_orders(@lab, phone, orders) == @cable(phone)
  }
}

pub fn Pool.new(take lab: Lab) -> Pool {
  Pool { states: List.filled(lab.phones.size, State.ready), lab }
}

// Returns false unless every phone that the job needs is ready.
pub fn Pool.grant(edit self, lease: Lease, edit orders: List<Order>) -> Bool {
  claim result
    == (not (old @leases).has(lease.job)
      and @lab.is_full_set(lease.job, lease.phones)
      and every phone in lease.phones { (old @states)[phone] is :ready })
  claim if result { @leases.get(lease.job) == lease } else { identical(self, old self) }
  claim every job: JobId {
    job == lease.job or @leases.get(job) == (old @leases).get(job)
  }

  claim @journal == old @journal
  claim orders == if result { old orders + [Order.connect(lease)] } else { old orders }
  claim @stays_wired(orders, old self, old orders)

  if @leases.has(lease.job) or not @lab.is_full_set(lease.job, lease.phones) { return false }
  if lease.phones.any(phone => @states[phone] is not :ready) { return false }
  orders.push(:connect(lease))
  change_all(edit @states, lease.phones, :leased(lease.job), edit orders)
  @leases[lease.job] = lease
  true
}

// Takes all of a lease's phones back. Returns false if the lease was over already.
pub fn Pool.end(edit self, lease: Lease, ending: Ending, edit orders: List<Order>) -> Bool {
  claim result == ((old @leases).get(lease.job) == lease)
  claim if result { not @leases.has(lease.job) } else { identical(self, old self) }
  claim every job: JobId {
    job == lease.job or @leases.get(job) == (old @leases).get(job)
  }

  // Only a pass lets the phones go without a reset.
  claim if result and ending is not :finished(:passed) {
    every phone in lease.phones { @states[phone] is :resetting(_) }
  }

  // Only a run that finished under its lease gets a result. One that's interrupted is lost.
  claim if result and ending is :finished(outcome) {
    @journal == old @journal + [Fact.ran(lease.job, lease.phones, outcome)]
  } else if result {
    @journal == old @journal + [Fact.lost(lease.job, lease.phones)]
  } else {
    @journal == old @journal
  }

  // Each of the lease's phones is disconnected, and then reset if it has to be. No other is
  // touched.
  claim every phone: PhoneId, start: Cable {
    before = start.after_orders(@lab, phone, old orders)
    disconnected = before.after_order(@lab, :disconnect(lease, ending))
    start.after_orders(@lab, phone, orders)
      == if not (result and lease.phones.has(phone)) {
        before
      } else if ending is :finished(:passed) {
        disconnected
      } else {
        disconnected.after_order(@lab, :reset(phone))
      }
  }

  claim @stays_wired(orders, old self, old orders)

  if @leases.get(lease.job) != lease { return false }
  close_lease(lease, ending, edit @states, edit @leases, edit @journal, edit orders)
  true
}

pub fn Pool.sense(edit self, phone: PhoneId, signal: Signal, now: Tick, edit orders: List<Order>) {
  require phone < @states.size

  // A phone is withdrawn when it fails the known good test, and at no other time.
  claim every other, was in old @states {
    (@states[other] is :withdrawn)
      == (was is :withdrawn
        or (other == phone and was is :checking(_) and signal is :checked(:failed)))
  }

  // No signal makes a run count as finished.
  claim if signal is :checked(outcome)
      and (old @states)[phone] is :checking(round)
      and (outcome is :failed or not @lab.has_round_after(round)) {
    @journal == old @journal + [Fact.checked(phone, Check { outcome, round })]
  } else if signal is :unplugged and (old @states)[phone] is :in_use(job) {
    @journal == old @journal + [Fact.lost(job, (old @leases)[job].phones)]
  } else {
    @journal == old @journal
  }

  claim if signal is :unplugged { @states[phone] is :away(_) | :withdrawn }
  claim every other, was in old @states {
    other == phone or (@states[other] is :away(_)) == (was is :away(_))
  }

  // A phone that vanishes stops its job, and the job's other phones are reset.
  claim if signal is :unplugged and (old @states)[phone] is :in_use(job) {
    not @leases.has(job)
      and every other in (old @leases)[job].phones { @states[other] is :resetting(_) | :away(_) }
  }

  // A phone that's waiting for a reset is good for nothing until it has had one.
  claim every other, was in old @states {
    if was is :resetting(_) | :away(:interrupted(_))
        and not (other == phone and was is :resetting(_) and signal is :reset_done) {
      @states[other] is :resetting(_) | :away(:interrupted(_))
    }
  }

  // One that left idle stays away until it's plugged in, and is ready then only after a blip.
  claim every other, was in old @states {
    if was is :away(:idle(since)) {
      @states[other]
        == if other != phone or signal is not :plugged_in {
          was
        } else if now - since <= @lab.timing.blip {
          State.ready
        } else {
          State.resetting(:trusted)
        }
    }
  }

  // A suspect goes on probation just when its reset ends with enough strikes against it.
  claim if signal is :reset_done and (old @states)[phone] is :resetting(:suspect) {
    @states[phone]
      == if @lab.probation is some(probation)
          and strikes_against(old @journal, phone) >= probation.strikes {
            State.checking(round: 1)
          } else {
            State.checking(round: none)
          }
  }

  claim if (old orders).is_empty() { @answers(orders, old self, phone, signal, now) }

  state = @states[phone]
  change = @change_for(phone, signal, now)
  change_one(edit @states, phone, change, edit orders)
  match (state, change) {
    (:in_use(job), :unplugged(_)) => {
      close_lease(
        @leases[job],
        :interrupted,
        edit @states,
        edit @leases,
        edit @journal,
        edit orders,
      )
    }
    (:checking(round), :checked(outcome)) =>
      @journal.push(:checked(phone, Check { outcome, round }))
    else => {}
  }
}

// What a signal means for the phone, given its record.
fn Pool.change_for(self, phone: PhoneId, signal: Signal, now: Tick) -> Change {
  match (signal, @states[phone]) {
    (:unplugged, _) => :unplugged(at: now)
    (:plugged_in, :away(:idle(since))) if now - since <= @lab.timing.blip => :plugged_in_after_blip
    (:plugged_in, _) => :plugged_in
    (:reset_done, :resetting(:suspect)) if @has_struck_out(phone) => :reset_done_for_probation
    (:reset_done, _) => :reset_done
    (:checked(:passed), :checking(round)) if @lab.has_round_after(round) => :passed_round
    (:checked(outcome), _) => :checked(outcome)
  }
}

fn Pool.has_struck_out(self, phone: PhoneId) -> Bool {
  @lab.probation is some(probation) and strikes_against(@journal, phone) >= probation.strikes
}

// Ends a lease, and records how. A phone that's away already gets no reset until it's back. This
// takes the pool's fields, since the pool's claims don't hold while such a phone has a lease.
fn close_lease(
  lease: Lease,
  ending: Ending,
  edit states: [State],
  edit leases: Map<JobId, Lease>,
  edit journal: List<Fact>,
  edit orders: List<Order>,
) {
  orders.push(:disconnect(lease, ending))
  change: Change = match ending {
    :finished(outcome) => :finished(outcome)
    :interrupted => :interrupted
  }

  change_all(edit states, lease.phones, change, edit orders)
  _ = leases.swap_remove(lease.job)
  journal.push(match ending {
    :finished(outcome) => :ran(lease.job, lease.phones, outcome)
    :interrupted => :lost(lease.job, lease.phones)
  })
}

fn change_all(edit states: [State], phones: [PhoneId], change: Change, edit orders: List<Order>) {
  proved require change is not :passed_round  // A phone that's listed twice would pass two.

  for at, phone in phones {
    invariant every other, was in old states {
      states[other] == if phones[..at].has(other) { was.after(change) } else { was }
    }

    invariant every lab: Lab, other: PhoneId, start: Cable {
      before = start.after_orders(lab, other, old orders)
      start.after_orders(lab, other, orders)
        == if other < states.size
            and states[other] != (old states)[other]
            and work_for(other, states[other]) is some(order) {
              before.after_order(lab, order)
            } else {
              before
            }
    }

    invariant if change is :leased(_) { orders == old orders }

    change_one(edit states, phone, change, edit orders)
  }
}

// Changes a phone's state, and orders the work that the new state calls for.
fn change_one(edit states: [State], phone: PhoneId, change: Change, edit orders: List<Order>) {
  next = states[phone].after(change)
  if next == states[phone] { return }
  states[phone] = next
  if work_for(phone, next) is some(order) { orders.push(order) }
}

fn work_for(phone: PhoneId, state: State) -> Order? {
  match state {
    :resetting(_) => :reset(phone)
    :checking(round) => :check(phone, round)
    :withdrawn => :withdraw(phone)
    :ready | :in_use(_) | :away(_) => none
  }
}
