// Weighs the evidence about each job, to tell a bad phone from a bad build.
import ./journal {
  Check, Fact, has_failed_a_check, is_orderly, is_owed_a_check, next_check, positions_of,
}
import ./lab { JobId, Lab, Outcome, PhoneId }

part proofs/casebook

// After a failure, `checks` gains the result of each phone's next known good test.
pub data Run { phones: List<PhoneId>, outcome: Outcome, checks: Map<PhoneId, Check> = Map() }

// A run that was lost, and how many of the job's runs had been recorded by then.
pub data Loss { phones: List<PhoneId>, runs_before: Size }

pub type Verdict = passed | app_failure | inconclusive | untested

// A failure that a bad phone accounts for.
pub fn Run.is_excused(self) -> Bool {
  @outcome is :failed and @phones.any(phone => @checks.get(phone)?.outcome == :failed)
}

// With probation, a failure that no bad phone accounts for, though one of its phones is withdrawn.
pub fn Run.is_in_doubt(self, lab: Lab, withdrawn: Set<PhoneId>) -> Bool {
  lab.probation is not none
    and @outcome is :failed
    and @phones.any(phone => withdrawn.has(phone))
    and not @is_excused()
}

// A failure in doubt, on models that one of the job's runs has passed on.
fn Run.is_cleared(self, lab: Lab, runs: [Run], withdrawn: Set<PhoneId>) -> Bool {
  @is_in_doubt(lab, withdrawn) and models_passed_on(lab, runs).has(lab.models_of(@phones))
}

// A failure on phones that all turned out to be good.
fn Run.is_confirmed(self, lab: Lab, withdrawn: Set<PhoneId>) -> Bool {
  @outcome is :failed
    and @phones.all(phone => @checks.get(phone)?.outcome == :passed)
    and not @is_in_doubt(lab, withdrawn)
}

// A failure that keeps the job with these runs from being a pass.
pub fn Run.is_unexplained(self, lab: Lab, runs: [Run], withdrawn: Set<PhoneId>) -> Bool {
  @outcome is :failed and not @is_excused() and not @is_cleared(lab, runs, withdrawn)
}

pub fn models_passed_on(lab: Lab, runs: [Run]) -> List<List<Text>> {
  runs.filter(run => run.outcome is :passed).map(run => lab.models_of(run.phones))
}

spec fn are_same_models(lab: Lab, phones: [PhoneId], others: [PhoneId]) -> Bool {
  phones.size == others.size and every at, phone in phones {
    lab.phones.get(phone)?.model == lab.phones.get(others[at])?.model
  }
}

pub fn Casebook.verdict_on(self, lab: Lab, job: JobId) -> Verdict {
  require job < @runs.size

  // A pass takes a run that passed, and a bad phone behind each one that didn't. With probation, a
  // phone that was withdrawn later will do, if the job has passed on the same models.
  claim (result is :passed)
    == (@runs[job].any(run => run.outcome is :passed) and every run in @runs[job] {
      run.outcome is :passed
        or (any phone in run.phones { run.checks.get(phone)?.outcome == :failed })
        or (lab.probation is not none
          and (any phone in run.phones { @withdrawn.has(phone) })
          and any pass in @runs[job] {
            pass.outcome is :passed and are_same_models(lab, pass.phones, run.phones)
          })
    })

  // The app is blamed for two failures on phones that passed the known good test, and no less. With
  // probation, none of those phones may have been withdrawn.
  claim (result is :app_failure)
    == (@runs[job].count(run => {
      run.outcome is :failed and run.phones.all(phone => {
        run.checks.get(phone)?.outcome == :passed
          and (lab.probation is none or not @withdrawn.has(phone))
      })
    }) >= 2)

  runs = @runs[job]
  if runs.count(run => run.is_confirmed(lab, @withdrawn)) >= 2 { return :app_failure }
  if runs.any(run => run.is_unexplained(lab, runs, @withdrawn)) { return :inconclusive }
  if runs.any(run => run.outcome is :passed) { :passed } else { :untested }
}

// Whether this is the run at that position, with the right marks and no others.
pub spec fn Run.is_copy_of(self, journal: [Fact], at: Int) -> Bool {
  journal.get(at) is some(:ran(_, phones, outcome))
    and @phones == phones
    and @outcome == outcome
    and every phone: PhoneId {
      @checks.get(phone) == if @failed_on(phone) { next_check(journal, at, phone) } else { none }
    }
}

spec fn Run.failed_on(self, phone: PhoneId) -> Bool { @outcome is :failed and @phones.has(phone) }

spec fn Run.awaits(self, phone: PhoneId) -> Bool { @failed_on(phone) and not @checks.has(phone) }

data RunId { job: JobId, index: Size }

// The start of the rack's journal, sorted by job.
pub type Casebook {
  pub readonly runs: List<List<Run>>,
  pub readonly losses: List<List<Loss>>,
  pub readonly withdrawn: Set<PhoneId> = Set(),
  pub readonly fact_count: Size = 0,
  pub readonly facts: ProofOnly<List<Fact>> = proof_only([]),
  awaiting_check: Map<PhoneId, RunId> = Map(),  // A suspect isn't reused, so it has one failure.
}
  claim @fact_count == @facts.size

  // No run is left out, and none is made up.
  claim every job, runs in @runs { runs.size == positions_of(@facts, job).size }

  // Each is as the journal has it, and a failure is marked with its phones' next known good tests.
  claim if is_orderly(@facts) {
    every job, runs in @runs {
      every index, run in runs { run.is_copy_of(@facts, positions_of(@facts, job)[index]) }
    }
  }

  // No lost run is left out either.
  claim @losses.size == @runs.size
  claim every fact in @facts {
    if fact is :lost(job, phones) {
      job < @losses.size and any loss in @losses[job] { loss.phones == phones }
    }
  }

  claim every phone: PhoneId { @withdrawn.has(phone) == has_failed_a_check(@facts, phone) }

  // `awaiting_check` lists the marks that are still missing.
  claim every phone: PhoneId { @awaiting_check.has(phone) == is_owed_a_check(@facts, phone) }
  claim every phone, id in @awaiting_check {
    id.job < @runs.size and id.index < @runs[id.job].size and @runs[id.job][id.index].awaits(phone)
  }

  claim if is_orderly(@facts) {
    every job, runs in @runs {
      every index, run in runs {
        every phone: PhoneId {
          if run.awaits(phone) { @awaiting_check.get(phone) == RunId { job, index } }
        }
      }
    }
  }

pub fn Casebook.new(lab: Lab) -> Casebook {
  Casebook { runs: lab.jobs.map(_ => List<Run>()), losses: lab.jobs.map(_ => List<Loss>()) }
}

// Reads on in the journal. `facts` begins at position `first`, and may repeat what's been read.
pub fn Casebook.catch_up(edit self, first: Size, facts: [Fact]) {
  require first <= @fact_count
  claim @facts == old @facts + facts[min(old @fact_count - first, facts.size)..]
  claim @runs.size == (old @runs).size

  for at, fact in facts {
    if first + at == @fact_count { @record(fact) }
  }
}

fn Casebook.record(edit self, fact: Fact) {
  claim @facts == old @facts + [fact]
  claim @runs.size == (old @runs).size

  // A pass gets into the casebook only from the journal, and only for the job that ran.
  claim every job, runs in @runs {
    every at, run in runs {
      if run.outcome is :passed {
        (old @runs)[job].get(at)?.outcome == :passed
          or (fact is :ran(ran, _, :passed) and ran == job)
      }
    }
  }

  @fact_count += 1
  @facts = proof_only(@facts + [fact])
  match fact {
    :ran(job, phones, outcome) => {
      if outcome is :failed {
        failure = RunId { job, index: @runs[job].size }
        for at, phone in phones {
          invariant every other: PhoneId {
            @awaiting_check.get(other)
              == if phones[..at].has(other) { failure } else { (old @awaiting_check).get(other) }
          }

          @awaiting_check[phone] = failure
        }
      }

      @runs[job].push(Run { phones, outcome })
    }
    :lost(job, phones) => @losses[job].push(Loss { phones, runs_before: @runs[job].size })
    :checked(phone, check) => {
      failure = @awaiting_check.swap_remove(phone) else panic("only a suspect is checked")
      @runs[failure.job][failure.index].checks[phone] = check
      if check.outcome is :failed { @withdrawn.add(phone) }
    }
  }
}

pub fn Casebook.has_no_run_of(self, job: JobId) -> Bool {
  @runs[job].is_empty() and @losses[job].is_empty()
}

// Each list of models on which the job failed or lost a run and has no pass, in the order in which
// those runs were recorded or lost.
pub fn Casebook.models_without_result(self, lab: Lab, job: JobId) -> List<List<Text>> {
  // No lost run is hidden.
  claim every fact in @facts {
    if fact is :lost(lost, phones) and lost == job {
      result.has(lab.models_of(phones)) or any run in @runs[job] {
        run.outcome is :passed and lab.models_of(run.phones) == lab.models_of(phones)
      }
    }
  }

  // Nor is a failure, whichever phone it's put down to.
  claim every run in @runs[job] {
    result.has(lab.models_of(run.phones)) or any pass in @runs[job] {
      pass.outcome is :passed and lab.models_of(pass.phones) == lab.models_of(run.phones)
    }
  }

  answered = models_passed_on(lab, @runs[job])
  var lists = List<List<Text>>()
  for phones in @phones_tried(job) {
    models = lab.models_of(phones)
    if not answered.has(models) { lists.push_unique(models) }
  }

  lists
}

// The phones of each of the job's runs, whether it was recorded or lost, in the journal's order.
fn Casebook.phones_tried(self, job: JobId) -> List<List<PhoneId>> {
  claim every run in @runs[job] { result.has(run.phones) }
  claim every loss in @losses[job] { result.has(loss.phones) }

  var tried = @runs[job].map(run => run.phones)
  for loss in reverse @losses[job] { tried.insert(loss.runs_before, loss.phones) }
  tried
}

spec fn is_pass(journal: [Fact], job: JobId, at: Int) -> Bool {
  journal.get(at) is some(:ran(ran, _, :passed)) and ran == job
}

// Whether probation is on, and one of these phones has failed a known good test at any time.
spec fn has_doubted_phone(lab: Lab, journal: [Fact], phones: [PhoneId]) -> Bool {
  lab.probation is not none and any phone in phones { has_failed_a_check(journal, phone) }
}

spec fn has_pass_on_models_of(lab: Lab, journal: [Fact], job: JobId, phones: [PhoneId]) -> Bool {
  any fact in journal {
    fact is :ran(ran, others, :passed) and ran == job and are_same_models(lab, others, phones)
  }
}

spec fn is_failure_with_no_bad_phone(lab: Lab, journal: [Fact], job: JobId, at: Int) -> Bool {
  journal.get(at) is some(:ran(ran, phones, :failed))
    and ran == job
    and (every phone in phones { next_check(journal, at, phone)?.outcome != :failed })
    and not (has_doubted_phone(lab, journal, phones)
      and has_pass_on_models_of(lab, journal, job, phones))
}

spec fn is_failure_on_good_phones(lab: Lab, journal: [Fact], job: JobId, at: Int) -> Bool {
  journal.get(at) is some(:ran(ran, phones, :failed))
    and ran == job
    and (every phone in phones { next_check(journal, at, phone)?.outcome == :passed })
    and not has_doubted_phone(lab, journal, phones)
}

// This and the next two judge a verdict by the journal alone, and not by the casebook's marks.
pub proof fn a_pass_hides_no_failure(lab: Lab, book: Casebook, job: JobId) {
  require is_orderly(book.facts), job < book.runs.size
  claim if book.verdict_on(lab, job) returns verdict {
    (verdict is :passed)
      == ((any at in 0..book.facts.size { is_pass(book.facts, job, at) })
        and every at in 0..book.facts.size {
          not is_failure_with_no_bad_phone(lab, book.facts, job, at)
        })
  }

  each_run_has_one_position(book.facts, job)
  prove every run in book.runs[job] {
    has_pass_on_models_of(lab, book.facts, job, run.phones) == any pass in book.runs[job] {
      pass.outcome is :passed and are_same_models(lab, pass.phones, run.phones)
    }
  }

  prove every index, run in book.runs[job] {
    is_failure_with_no_bad_phone(lab, book.facts, job, positions_of(book.facts, job)[index])
      == (run.outcome is :failed
        and not run.is_excused()
        and not (run.is_in_doubt(lab, book.withdrawn)
          and has_pass_on_models_of(lab, book.facts, job, run.phones)))
  }

  prove if book.verdict_on(lab, job) returns :passed {
    every at in positions_of(book.facts, job) {
      not is_failure_with_no_bad_phone(lab, book.facts, job, at)
    }
  }
}

pub proof fn blame_takes_two_failures_on_good_phones(lab: Lab, book: Casebook, job: JobId) {
  require is_orderly(book.facts), job < book.runs.size
  claim if book.verdict_on(lab, job) is :app_failure {
    any second in 0..book.facts.size {
      is_failure_on_good_phones(lab, book.facts, job, second)
        and any first in 0..second { is_failure_on_good_phones(lab, book.facts, job, first) }
    }
  }

  each_run_has_one_position(book.facts, job)
  prove every index, run in book.runs[job] {
    if run.is_confirmed(lab, book.withdrawn) {
      is_failure_on_good_phones(lab, book.facts, job, positions_of(book.facts, job)[index])
    }
  }
}

pub proof fn two_failures_on_good_phones_are_blamed(
  lab: Lab,
  book: Casebook,
  job: JobId,
  first: Size,
  second: Size,
) {
  require is_orderly(book.facts), job < book.runs.size, first < second
  require is_failure_on_good_phones(lab, book.facts, job, first)
  require is_failure_on_good_phones(lab, book.facts, job, second)
  claim if book.verdict_on(lab, job) returns verdict { verdict is :app_failure }

  each_run_has_one_position(book.facts, job)
  prove every index, run in book.runs[job] {
    if is_failure_on_good_phones(lab, book.facts, job, positions_of(book.facts, job)[index]) {
      run.is_confirmed(lab, book.withdrawn)
    }
  }
}
