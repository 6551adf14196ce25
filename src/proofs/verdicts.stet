// What a verdict means, going by the journal alone and not by the casebook's marks.
part of casebook

spec fn is_pass(journal: [Fact], job: JobId, at: Int) -> Bool {
  journal.get(at) is some(:ran(ran, _, :passed)) and ran == job
}

// Whether probation is on, and one of these phones has failed a known good test at any time.
spec fn has_doubted_phone(lab: Lab, journal: [Fact], phones: [PhoneId]) -> Bool {
  lab.probation is not none and any phone in phones { has_failed_a_check(journal, phone) }
}

spec fn has_pass_on_models_of(lab: Lab, journal: [Fact], job: JobId, phones: [PhoneId]) -> Bool {
  any fact in journal {
    fact is :ran(ran, others, :passed) and ran == job and are_same_models(lab, others, phones)
  }
}

spec fn is_failure_with_no_bad_phone(lab: Lab, journal: [Fact], job: JobId, at: Int) -> Bool {
  journal.get(at) is some(:ran(ran, phones, :failed))
    and ran == job
    and (every phone in phones { next_check(journal, at, phone)?.outcome != :failed })
    and not (has_doubted_phone(lab, journal, phones)
      and has_pass_on_models_of(lab, journal, job, phones))
}

spec fn is_failure_on_good_phones(lab: Lab, journal: [Fact], job: JobId, at: Int) -> Bool {
  journal.get(at) is some(:ran(ran, phones, :failed))
    and ran == job
    and (every phone in phones { next_check(journal, at, phone)?.outcome == :passed })
    and not has_doubted_phone(lab, journal, phones)
}

pub proof fn a_pass_hides_no_failure(lab: Lab, book: Casebook, job: JobId) {
  require is_orderly(book.facts), job < book.runs.size
  claim if book.verdict_on(lab, job) returns verdict {
    (verdict is :passed)
      == ((any at in 0..book.facts.size { is_pass(book.facts, job, at) })
        and every at in 0..book.facts.size {
          not is_failure_with_no_bad_phone(lab, book.facts, job, at)
        })
  }

  each_run_has_one_position(book.facts, job)
  prove every run in book.runs[job] {
    has_pass_on_models_of(lab, book.facts, job, run.phones) == any pass in book.runs[job] {
      pass.outcome is :passed and are_same_models(lab, pass.phones, run.phones)
    }
  }

  prove every index, run in book.runs[job] {
    is_failure_with_no_bad_phone(lab, book.facts, job, positions_of(book.facts, job)[index])
      == (run.outcome is :failed
        and not run.is_excused()
        and not (run.is_in_doubt(lab, book.withdrawn)
          and has_pass_on_models_of(lab, book.facts, job, run.phones)))
  }

  prove if book.verdict_on(lab, job) returns :passed {
    every at in positions_of(book.facts, job) {
      not is_failure_with_no_bad_phone(lab, book.facts, job, at)
    }
  }
}

pub proof fn blame_takes_two_failures_on_good_phones(lab: Lab, book: Casebook, job: JobId) {
  require is_orderly(book.facts), job < book.runs.size
  claim if book.verdict_on(lab, job) is :app_failure {
    any second in 0..book.facts.size {
      is_failure_on_good_phones(lab, book.facts, job, second)
        and any first in 0..second { is_failure_on_good_phones(lab, book.facts, job, first) }
    }
  }

  each_run_has_one_position(book.facts, job)
  prove every index, run in book.runs[job] {
    if run.is_confirmed(lab, book.withdrawn) {
      is_failure_on_good_phones(lab, book.facts, job, positions_of(book.facts, job)[index])
    }
  }
}

pub proof fn two_failures_on_good_phones_are_blamed(
  lab: Lab,
  book: Casebook,
  job: JobId,
  first: Size,
  second: Size,
) {
  require is_orderly(book.facts), job < book.runs.size, first < second
  require is_failure_on_good_phones(lab, book.facts, job, first)
  require is_failure_on_good_phones(lab, book.facts, job, second)
  claim if book.verdict_on(lab, job) returns verdict { verdict is :app_failure }

  each_run_has_one_position(book.facts, job)
  prove every index, run in book.runs[job] {
    if is_failure_on_good_phones(lab, book.facts, job, positions_of(book.facts, job)[index]) {
      run.is_confirmed(lab, book.withdrawn)
    }
  }
}

proof fn each_run_has_one_position(journal: [Fact], job: JobId) {
  claim every at, fact in journal {
    if fact is :ran(ran, _, _) and ran == job { positions_of(journal, job).has(at) }
  }

  claim every at in positions_of(journal, job) { journal[at] is :ran(ran, _, _) and ran == job }
  claim every index, at in positions_of(journal, job) {
    every earlier in 0..index { positions_of(journal, job)[earlier] < at }
  }

  if not journal.is_empty() { each_run_has_one_position(journal[..journal.size - 1], job) }
}
