// The part of the audit that holds each job's verdict to the hidden faults.
import ./audit_report { Finding }
import ./brute_force { can_seat, models_in }
import ./faults { Bug }
import ./lab { JobId, Outcome, PhoneId, Tick }
import ./simulation { History, Scenario }

// A run that reached its end on the hardware, whether or not the rack heard of it.
data FinishedRun { at: Tick, phones: List<PhoneId>, outcome: Outcome }

// What the report says of one job, and the truth about it.
data Case {
  scenario: read Scenario,
  history: read History,
  job: JobId,
  verdict: Finding,
  runs: List<FinishedRun>,
  bugs: List<Bug>,
}

pub fn audit_verdict(scenario: Scenario, history: History, job: JobId, verdict: Finding) {
  runs = history.timeline.filter_map(((at, event)) => {
    :happening(:finished(lease, outcome)) = event else return none
    if lease.job == job { FinishedRun { at, phones: lease.phones, outcome } } else { none }
  })

  expect runs.all(run => run.at > scenario.lab.jobs[job].submitted_at)
  bugs = scenario.faults.bugs.filter(bug => bug.name == scenario.lab.jobs[job].name)
  case = Case { scenario, history, job, verdict, runs, bugs }
  case.expect_grounds_for_verdict()

  // Giving up is safe, so also expect an answer wherever sound phones had the time to give one.
  if history.is_out_of_time or not case.fits_sound_phones() { return }
  expect verdict is not :untested
  case.expect_sure_bugs_are_found()
  case.expect_good_build_passes()
}

fn Case.expect_grounds_for_verdict(self) {
  if @verdict is :passed { expect @runs.any(run => run.outcome is :passed) }
  if @verdict is :app_failure {
    expect @runs.count(run => run.outcome is :failed) >= 2
    expect not @bugs.is_empty() or @met_a_flaky_phone()
  }
}

// A bug on just one model has to be found only if the job has failed there, and can go back.
fn Case.expect_sure_bugs_are_found(self) {
  for bug in @bugs.filter(bug => bug.chance == 100) {
    if bug.model is some(model) and not @can_repeat_a_failure_on(model) { continue }
    expect @verdict is :app_failure
  }
}

fn Case.expect_good_build_passes(self) {
  is_a_suspect_missing = @history.states.has(:away(:interrupted(:suspect)))
  if @bugs.is_empty() and not @met_a_flaky_phone() and not is_a_suspect_missing {
    expect @verdict is :passed
  }
}

fn Case.met_a_flaky_phone(self) -> Bool {
  @scenario.faults.broken.any(fault => {
    fault.habit != :chance(100) and @runs.any(run => run.phones.has(fault.phone))
  })
}

// The phones that are neither broken nor ever unplugged for good.
fn Case.sound_phones(self) -> List<PhoneId> {
  Scenario { lab, faults, .. } = @scenario
  List<PhoneId>.filled_by(lab.phones.size, phone => phone).filter(phone => {
    not faults.broken.any(fault => fault.phone == phone)
      and not faults.unplugged.any(((victim, spell)) => victim == phone and spell.until is none)
  })
}

fn Case.fits_sound_phones(self) -> Bool {
  can_seat(@scenario.lab.jobs[@job].needs, models_in(@scenario.lab, @sound_phones()))
}

// A job that counts as passed doesn't wait for a phone that's due back.
fn Case.phones_for_retries(self) -> List<PhoneId> {
  @sound_phones().filter(phone => {
    @verdict is not :passed or not @scenario.faults.is_unplugged(phone, @history.ended_at)
  })
}

// Whether a failure that the rack recorded, even on a bad phone, met this model in a role that a
// retry can still give it.
fn Case.can_repeat_a_failure_on(self, model: Str) -> Bool {
  lab = @scenario.lab
  free = models_in(lab, @phones_for_retries())
  for (_, event) in @history.timeline {
    :order(:disconnect(lease, :finished(:failed))) = event else continue
    if lease.job != @job { continue }
    for at, phone in lease.phones {
      var needs = copy lab.jobs[@job].needs
      needs[at] = [model]
      if lab.phones[phone].model == model and can_seat(needs, free) { return true }
    }
  }

  false
}
