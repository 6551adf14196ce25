// Weighs a job's runs, to tell a bad phone from a bad build.
part of casebook

pub type Verdict = passed | app_failure | inconclusive | untested

// A failure that a bad phone accounts for.
pub fn Run.is_excused(self) -> Bool {
  @outcome is :failed and @phones.any(phone => @checks.get(phone)?.outcome == :failed)
}

// With probation, a failure that no bad phone accounts for, though one of its phones is withdrawn.
pub fn Run.is_in_doubt(self, lab: Lab, withdrawn: Set<PhoneId>) -> Bool {
  lab.probation is not none
    and @outcome is :failed
    and @phones.any(phone => withdrawn.has(phone))
    and not @is_excused()
}

// A failure in doubt, on models that one of the job's runs has passed on.
fn Run.is_cleared(self, lab: Lab, runs: [Run], withdrawn: Set<PhoneId>) -> Bool {
  @is_in_doubt(lab, withdrawn) and models_passed_on(lab, runs).has(lab.models_of(@phones))
}

// A failure on phones that all turned out to be good.
fn Run.is_confirmed(self, lab: Lab, withdrawn: Set<PhoneId>) -> Bool {
  @outcome is :failed
    and @phones.all(phone => @checks.get(phone)?.outcome == :passed)
    and not @is_in_doubt(lab, withdrawn)
}

// A failure that keeps the job with these runs from being a pass.
pub fn Run.is_unexplained(self, lab: Lab, runs: [Run], withdrawn: Set<PhoneId>) -> Bool {
  @outcome is :failed and not @is_excused() and not @is_cleared(lab, runs, withdrawn)
}

pub fn models_passed_on(lab: Lab, runs: [Run]) -> List<List<Text>> {
  runs.filter(run => run.outcome is :passed).map(run => lab.models_of(run.phones))
}

spec fn are_same_models(lab: Lab, phones: [PhoneId], others: [PhoneId]) -> Bool {
  phones.size == others.size and every at, phone in phones {
    lab.phones.get(phone)?.model == lab.phones.get(others[at])?.model
  }
}

pub fn Casebook.verdict_on(self, lab: Lab, job: JobId) -> Verdict {
  require job < @runs.size

  // A pass takes a run that passed, and a bad phone behind each one that didn't. With probation, a
  // phone that was withdrawn later will do, if the job has passed on the same models.
  claim (result is :passed)
    == (@runs[job].any(run => run.outcome is :passed) and every run in @runs[job] {
      run.outcome is :passed
        or (any phone in run.phones { run.checks.get(phone)?.outcome == :failed })
        or (lab.probation is not none
          and (any phone in run.phones { @withdrawn.has(phone) })
          and any pass in @runs[job] {
            pass.outcome is :passed and are_same_models(lab, pass.phones, run.phones)
          })
    })

  // The app is blamed for two failures on phones that passed the known good test, and no less. With
  // probation, none of those phones may have been withdrawn.
  claim (result is :app_failure)
    == (@runs[job].count(run => {
      run.outcome is :failed and run.phones.all(phone => {
        run.checks.get(phone)?.outcome == :passed
          and (lab.probation is none or not @withdrawn.has(phone))
      })
    }) >= 2)

  runs = @runs[job]
  if runs.count(run => run.is_confirmed(lab, @withdrawn)) >= 2 { return :app_failure }
  if runs.any(run => run.is_unexplained(lab, runs, @withdrawn)) { return :inconclusive }
  if runs.any(run => run.outcome is :passed) { :passed } else { :untested }
}
