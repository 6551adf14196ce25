// Sorts the rack's journal into the evidence about each job. verdicts.stet weighs it.
import ./journal {
  Check, Fact, has_failed_a_check, is_orderly, is_owed_a_check, next_check, positions_of,
}
import ./lab { JobId, Lab, Outcome, PhoneId }

part verdicts, proofs/verdicts

// A run that has a result, so never a lost one. After a failure, `checks` gains the result of each
// phone's next known good test.
pub data Run { phones: List<PhoneId>, outcome: Outcome, checks: Map<PhoneId, Check> = Map() }

// A run that was lost, and how many of the job's runs had been recorded by then.
pub data Loss { phones: List<PhoneId>, runs_before: Size }

data RunId { job: JobId, index: Size }

// The start of the rack's journal, sorted by job.
pub type Casebook {
  pub readonly runs: List<List<Run>>,
  pub readonly losses: List<List<Loss>>,
  pub readonly withdrawn: Set<PhoneId> = Set(),
  pub readonly fact_count: Size = 0,
  pub readonly facts: ProofOnly<List<Fact>> = proof_only([]),
  awaiting_check: Map<PhoneId, RunId> = Map(),  // A suspect isn't reused, so it has one failure.
}
  claim @fact_count == @facts.size

  // No run is left out, and none is made up.
  claim every job, runs in @runs { runs.size == positions_of(@facts, job).size }

  // Each is as the journal has it, and a failure is marked with its phones' next known good tests.
  claim if is_orderly(@facts) {
    every job, runs in @runs {
      every index, run in runs { run.is_copy_of(@facts, positions_of(@facts, job)[index]) }
    }
  }

  // No lost run is left out either.
  claim @losses.size == @runs.size
  claim every fact in @facts {
    if fact is :lost(job, phones) {
      job < @losses.size and any loss in @losses[job] { loss.phones == phones }
    }
  }

  claim every phone: PhoneId { @withdrawn.has(phone) == has_failed_a_check(@facts, phone) }

  // `awaiting_check` lists the marks that are still missing.
  claim every phone: PhoneId { @awaiting_check.has(phone) == is_owed_a_check(@facts, phone) }
  claim every phone, id in @awaiting_check {
    id.job < @runs.size and id.index < @runs[id.job].size and @runs[id.job][id.index].awaits(phone)
  }

  claim if is_orderly(@facts) {
    every job, runs in @runs {
      every index, run in runs {
        every phone: PhoneId {
          if run.awaits(phone) { @awaiting_check.get(phone) == RunId { job, index } }
        }
      }
    }
  }

pub fn Casebook.new(lab: Lab) -> Casebook {
  Casebook { runs: lab.jobs.map(_ => List<Run>()), losses: lab.jobs.map(_ => List<Loss>()) }
}

// Reads on in the journal. `facts` begins at position `first`, and may repeat what's been read.
pub fn Casebook.catch_up(edit self, first: Size, facts: [Fact]) {
  require first <= @fact_count
  claim @facts == old @facts + facts[min(old @fact_count - first, facts.size)..]
  claim @runs.size == (old @runs).size

  for at, fact in facts {
    if first + at == @fact_count { @record(fact) }
  }
}

fn Casebook.record(edit self, fact: Fact) {
  claim @facts == old @facts + [fact]
  claim @runs.size == (old @runs).size

  // A pass gets into the casebook only from the journal, and only for the job that ran.
  claim every job, runs in @runs {
    every at, run in runs {
      if run.outcome is :passed {
        (old @runs)[job].get(at)?.outcome == :passed
          or (fact is :ran(ran, _, :passed) and ran == job)
      }
    }
  }

  @fact_count += 1
  @facts = proof_only(@facts + [fact])
  match fact {
    :ran(job, phones, outcome) => {
      if outcome is :failed {
        failure = RunId { job, index: @runs[job].size }
        for at, phone in phones {
          invariant every other: PhoneId {
            @awaiting_check.get(other)
              == if phones[..at].has(other) { failure } else { (old @awaiting_check).get(other) }
          }

          @awaiting_check[phone] = failure
        }
      }

      @runs[job].push(Run { phones, outcome })
    }
    :lost(job, phones) => @losses[job].push(Loss { phones, runs_before: @runs[job].size })
    :checked(phone, check) => {
      failure = @awaiting_check.swap_remove(phone) else panic("only a suspect is checked")
      @runs[failure.job][failure.index].checks[phone] = check
      if check.outcome is :failed { @withdrawn.add(phone) }
    }
  }
}

pub fn Casebook.has_no_run_or_loss_of(self, job: JobId) -> Bool {
  @runs[job].is_empty() and @losses[job].is_empty()
}

// Each list of models on which the job failed or lost a run and has no pass, in the order in which
// those runs were recorded or lost.
pub fn Casebook.models_without_result(self, lab: Lab, job: JobId) -> List<List<Text>> {
  // No lost run is hidden.
  claim every fact in @facts {
    if fact is :lost(lost, phones) and lost == job {
      result.has(lab.models_of(phones)) or any run in @runs[job] {
        run.outcome is :passed and lab.models_of(run.phones) == lab.models_of(phones)
      }
    }
  }

  // Nor is a failure, whichever phone it's put down to.
  claim every run in @runs[job] {
    result.has(lab.models_of(run.phones)) or any pass in @runs[job] {
      pass.outcome is :passed and lab.models_of(pass.phones) == lab.models_of(run.phones)
    }
  }

  answered = models_passed_on(lab, @runs[job])
  var lists = List<List<Text>>()
  for phones in @phones_tried(job) {
    models = lab.models_of(phones)
    if not answered.has(models) { lists.push_unique(models) }
  }

  lists
}

// The phones of each of the job's runs, whether it was recorded or lost, in the journal's order.
fn Casebook.phones_tried(self, job: JobId) -> List<List<PhoneId>> {
  claim every run in @runs[job] { result.has(run.phones) }
  claim every loss in @losses[job] { result.has(loss.phones) }

  var tried = @runs[job].map(run => run.phones)
  for loss in reverse @losses[job] { tried.insert(loss.runs_before, loss.phones) }
  tried
}

// Whether this is the run at that position, with the right marks and no others.
pub spec fn Run.is_copy_of(self, journal: [Fact], at: Int) -> Bool {
  journal.get(at) is some(:ran(_, phones, outcome))
    and @phones == phones
    and @outcome == outcome
    and every phone: PhoneId {
      @checks.get(phone) == if @failed_on(phone) { next_check(journal, at, phone) } else { none }
    }
}

spec fn Run.failed_on(self, phone: PhoneId) -> Bool { @outcome is :failed and @phones.has(phone) }

spec fn Run.awaits(self, phone: PhoneId) -> Bool { @failed_on(phone) and not @checks.has(phone) }
