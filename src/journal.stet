// The rack's journal of runs and known good tests, and the terms in which claims speak of it.
import ./lab { JobId, Outcome, PhoneId, Round }

// The result of a known good test. A whole probation counts as one, with the round that ended it.
pub data Check { outcome: Outcome, round: Round? = none }

// An entry in the rack's journal. A run is lost if the rack takes its phones back with no result.
pub type Fact =
  | ran(job: JobId, phones: List<PhoneId>, outcome: Outcome)
  | lost(job: JobId, phones: List<PhoneId>)
  | checked(phone: PhoneId, check: Check)

pub fn Fact.is_run_or_loss_of(self, job: JobId) -> Bool {
  self is :ran(ran, _, _) | :lost(ran, _) and ran == job
}

// Where the job's runs are in the journal.
pub spec fn positions_of(journal: [Fact], job: Int) -> [Int] {
  claim every at in result { 0 <= at < journal.size }

  last = journal.last() else return []
  earlier = positions_of(journal[..journal.size - 1], job)
  if last is :ran(ran, _, _) and ran == job { earlier + [journal.size - 1] } else { earlier }
}

// The result of the phone's first known good test after position `at`, if it has had one.
pub spec fn next_check(journal: [Fact], at: Int, phone: PhoneId) -> Check? {
  last = try journal.last()
  if journal.size - 1 <= at { return none }
  if next_check(journal[..journal.size - 1], at, phone) is some(first) { return first }
  if last is :checked(checked, check) and checked == phone { check } else { none }
}

pub spec fn has_failed_a_check(journal: [Fact], phone: PhoneId) -> Bool {
  any fact in journal {
    fact is :checked(checked, check) and checked == phone and check.outcome is :failed
  }
}

// Whether a run has failed on the phone since its last known good test.
pub spec fn is_owed_a_check(journal: [Fact], phone: Int) -> Bool {
  last = journal.last() else return false
  was_owed = is_owed_a_check(journal[..journal.size - 1], phone)
  match last {
    :ran(_, phones, outcome) =>
      was_owed or (outcome is :failed and any used in phones { used == phone })
    :lost(_, _) => was_owed
    :checked(checked, _) => was_owed and checked != phone
  }
}

// Whether each known good test answers exactly one failure, which takes that nothing runs on a
// phone while it's owed one. The pool claims this of its journal.
pub spec fn is_orderly(journal: [Fact]) -> Bool {
  last = journal.last() else return true
  earlier = journal[..journal.size - 1]
  is_orderly(earlier) and match last {
    :ran(_, phones, _) => every phone in phones { not is_owed_a_check(earlier, phone) }
    :lost(_, _) => true
    :checked(phone, _) => is_owed_a_check(earlier, phone)
  }
}
