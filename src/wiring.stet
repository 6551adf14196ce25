// The rules for the rack's orders, as someone would apply them who watched one phone's cable and
// never saw the pool's records. Only claims use this module.
import ./lab { Lab, Outcome, PhoneId, Tick }
import ./pool { Lease, Order, Signal }

pub type Chore = idle | reset | check

// What the orders and signals so far say about a phone.
pub spec data Cable {
  lent_under: Lease? = none,
  chore: Chore = :idle,
  is_unplugged: Bool = false,
  left_idle_at: Tick? = none,  // When it was unplugged, if it was free and clean until then.
  needs_reset: Bool = false,
  needs_check: Bool = false,
  is_on_probation: Bool = false,  // From when a round is ordered, until it fails one or passes all.
  passes_in_a_row: Int = 0,
  has_failed_check: Bool = false,
  is_withdrawn: Bool = false,
  was_misused: Bool = false,  // Some order broke a rule. Nothing clears this.
}

pub spec fn concerns(order: Order, phone: PhoneId) -> Bool {
  match order {
    :connect(lease) | :disconnect(lease, _) => lease.phones.has(phone)
    :reset(named) | :check(named, _) | :withdraw(named) => named == phone
  }
}

spec fn Cable.is_free_and_clean(self) -> Bool {
  @lent_under is none
    and @chore is :idle
    and not (@is_unplugged or @needs_reset or @has_failed_check)
}

spec fn Cable.allows(self, lab: Lab, order: Order) -> Bool {
  match order {
    :connect(lease) =>
      lab.is_full_set(lease.job, lease.phones) and @is_free_and_clean() and not @needs_check
    :disconnect(lease, _) => @lent_under == lease
    :reset(_) => @lent_under is none and @needs_reset and not @is_unplugged
    :check(_, round) => @is_free_and_clean() and @needs_check and match round {
      some(number) => number == @passes_in_a_row + 1
      none => not @is_on_probation
    }
    :withdraw(_) => @has_failed_check
  }
}

pub spec fn Cable.after_order(self, lab: Lab, order: Order) -> Cable {
  judged = Cable { ..self, was_misused: @was_misused or not @allows(lab, order) }
  match order {
    :connect(lease) => Cable { ..judged, lent_under: lease }
    :disconnect(_, ending) => Cable {
      ..judged,
      lent_under: none,
      needs_reset: @needs_reset or ending is not :finished(:passed),
      needs_check: ending is :finished(:failed),
    }
    :reset(_) => Cable { ..judged, chore: :reset }
    :check(_, round) => Cable { ..judged, chore: :check, is_on_probation: round is not none }
    :withdraw(_) => Cable { ..judged, is_withdrawn: true }
  }
}

// The end of a reset or a check counts only if one was ordered.
pub spec fn Cable.after_signal(self, lab: Lab, signal: Signal, now: Tick) -> Cable {
  if @is_withdrawn { return self }
  match signal {
    :unplugged if @is_unplugged => self
    :unplugged => Cable {
      ..self,
      is_unplugged: true,
      left_idle_at: if @is_free_and_clean() { now } else { none },
      needs_reset: true,
      passes_in_a_row: 0,
      chore: :idle,
    }
    :plugged_in => {
      is_spared = @left_idle_at is some(left_at) and now - left_at <= lab.timing.blip
      Cable {
        ..self,
        is_unplugged: false,
        left_idle_at: none,
        needs_reset: @needs_reset and not is_spared,
      }
    }
    :reset_done if @chore is :reset => Cable { ..self, needs_reset: false, chore: :idle }
    :checked(outcome) if @chore is :check => Cable { ..@after_check(lab, outcome), chore: :idle }
    :reset_done | :checked(_) => self
  }
}

// A phone on probation is owed the known good test until it fails, or has passed all of its rounds.
spec fn Cable.after_check(self, lab: Lab, outcome: Outcome) -> Cable {
  passes_in_a_row = @passes_in_a_row + 1
  if outcome is :passed
      and @is_on_probation
      and lab.probation is some(probation)
      and passes_in_a_row < probation.rounds {
    return Cable { ..self, passes_in_a_row }
  }

  Cable {
    ..self,
    needs_check: false,
    is_on_probation: false,
    passes_in_a_row: 0,
    has_failed_check: outcome is :failed,
  }
}

pub spec fn Cable.after_orders(self, lab: Lab, phone: PhoneId, orders: [Order]) -> Cable {
  last = orders.last() else return self
  before = @after_orders(lab, phone, orders[..orders.size - 1])
  if concerns(last, phone) { before.after_order(lab, last) } else { before }
}
