// Weighs the evidence about each job, to tell a bad phone from a bad build.
import ./lab { JobId, Lab, Outcome, PhoneId }

// An entry in the rack's journal. A run that was interrupted says nothing, and leaves none.
pub type Fact =
  | ran(job: JobId, phones: List<PhoneId>, outcome: Outcome)
  | checked(phone: PhoneId, outcome: Outcome)

// After a failure, `checks` gains the result of each phone's next known good test.
pub data Run { phones: List<PhoneId>, outcome: Outcome, checks: Map<PhoneId, Outcome> = Map() }

pub type Verdict = passed | app_failure | inconclusive | untested

// A failure that a bad phone accounts for.
pub fn Run.is_excused(self) -> Bool {
  @outcome is :failed and @phones.any(phone => @checks.get(phone) == :failed)
}

// A failure on phones that all turned out to be good.
pub fn Run.is_confirmed(self) -> Bool {
  @outcome is :failed and @phones.all(phone => @checks.get(phone) == :passed)
}

// A failure that is confirmed, or may yet be.
pub fn Run.is_unexplained(self) -> Bool { @outcome is :failed and not @is_excused() }

pub fn verdict_on(runs: [Run]) -> Verdict {
  // A pass takes a run that passed, and a bad phone behind each one that didn't.
  claim (result is :passed)
    == (runs.any(run => run.outcome is :passed) and every run in runs {
      run.outcome is :passed or any phone in run.phones { run.checks.get(phone) == :failed }
    })

  // The app is blamed for two failures on phones that passed the known good test, and no less.
  claim (result is :app_failure)
    == (runs.count(run => {
      run.outcome is :failed and run.phones.all(phone => run.checks.get(phone) == :passed)
    }) >= 2)

  if runs.count(run => run.is_confirmed()) >= 2 { return :app_failure }
  if runs.any(run => run.is_unexplained()) { return :inconclusive }
  if runs.any(run => run.outcome is :passed) { :passed } else { :untested }
}

data RunId { job: JobId, index: Size }

// The start of the rack's journal, sorted by job.
pub type Casebook {
  pub readonly runs: List<List<Run>>,
  pub readonly fact_count: Size = 0,
  awaiting_check: Map<PhoneId, RunId> = Map(),  // A suspect isn't reused, so it has one failure.
}

pub fn Casebook.new(lab: Lab) -> Casebook { Casebook { runs: lab.jobs.map(_ => List<Run>()) } }

// Reads on in the journal. `facts` begins at position `first`, and may repeat what's been read.
pub fn Casebook.catch_up(edit self, first: Size, facts: [Fact]) {
  require first <= @fact_count

  for at, fact in facts {
    if first + at == @fact_count { @record(fact) }
  }
}

fn Casebook.record(edit self, fact: Fact) {
  // A pass gets into the casebook only from the journal, and only for the job that ran.
  claim every job, runs in @runs {
    every at, run in runs {
      if run.outcome is :passed {
        (old @runs)[job].get(at)?.outcome == :passed
          or (fact is :ran(ran, _, :passed) and ran == job)
      }
    }
  }

  @fact_count += 1
  match fact {
    :ran(job, phones, outcome) => {
      if outcome is :failed {
        for phone in phones {
          @awaiting_check[phone] = RunId { job, index: @runs[job].size }
        }
      }

      @runs[job].push(Run { phones, outcome })
    }
    :checked(phone, outcome) => {
      failure = @awaiting_check.swap_remove(phone) else panic("only a suspect is checked")
      @runs[failure.job][failure.index].checks[phone] = outcome
    }
  }
}
