// The part of the audit that follows strikes and probation. It counts both from the timeline, and
// ignores the rounds that the rack puts on its orders.
import ./lab { Lab, Outcome, PhoneId }
import ./pool { Lease }
import ./simulation { Event, History }

// How a suspect's known good test, or its whole probation, came out, and the report's words for it.
pub data Ruling { phone: PhoneId, outcome: Outcome, words: Text }

data Suspects {
  failures: List<Lease> = [],
  owed: Set<PhoneId> = Set(),
  rounds_passed: Map<PhoneId, Int> = Map(),  // It has just the phones that are on probation.
}

fn Suspects.strikes(self, phone: PhoneId) -> Size {
  without = @failures.filter(lease => not lease.phones.has(phone))
  @failures.count(lease => without.all(other => other.job != lease.job))
}

fn Suspects.follow(edit self, lab: Lab, event: Event) {
  match event {
    :order(:connect(lease)) => expect not lease.phones.any(phone => @owed.has(phone))
    :order(:disconnect(lease, :finished(:failed))) => {
      @failures.push(lease)
      @owed.extend(lease.phones)
    }
    :happening(:signal(phone, :reset_done)) if @owed.has(phone) => {
      probation = lab.probation else return
      if @rounds_passed.has(phone) or @strikes(phone) >= probation.strikes {
        @rounds_passed[phone] = 0
      }
    }
    else => {}
  }
}

// Returns none if the phone has more rounds to go.
fn Suspects.rule_on(edit self, lab: Lab, phone: PhoneId, outcome: Outcome) -> Ruling? {
  var words: Text = outcome.name
  if lab.probation?.rounds is some(rounds) and @rounds_passed.swap_remove(phone) is some(passed) {
    if outcome is :failed {
      words = "failed round {passed + 1} of {rounds}"
    } else if passed + 1 == rounds {
      words = "passed {rounds} rounds"
    } else {
      @rounds_passed[phone] = passed + 1
      return none
    }
  }

  _ = @owed.swap_remove(phone)
  Ruling { phone, outcome, words }
}

// Returns the rulings, by their positions in the timeline. No suspect is lent before its ruling,
// and each round follows the last at once.
pub fn audit_checks(lab: Lab, history: History) -> Map<Size, Ruling> {
  var suspects = Suspects {}, rulings = Map<Size, Ruling>()
  for at, (now, event) in history.timeline {
    suspects.follow(lab, event)
    :happening(:signal(phone, :checked(outcome))) = event else continue
    if suspects.rule_on(lab, phone, outcome) is some(ruling) {
      rulings[at] = ruling
    } else {
      expect history.timeline[at + 1] is (then, :order(:check(next, _)))
        and (then, next) == (now, phone)
    }
  }

  rulings
}
