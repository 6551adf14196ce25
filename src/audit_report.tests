// The part of the audit that reads the printed report, and holds it to what the hardware did. It
// shares no code with the casebook or the report, since a slip there would then be made here too.
import ./audit_checks { Ruling, audit_checks }
import ./brute_force { can_supply, models_in }
import ./lab { Job, JobId, Lab, Outcome, PhoneId }
import ./pool { Lease }
import ./simulation { History }

pub table Finding | title: Str {
  passed          | "Passed"
  app_failure     | "App failures"
  inconclusive    | "Inconclusive"
  untested        | "Untested"
}

// A run whose result reached the rack. `checks` has each phone's first known good test after it.
data Trial {
  job: JobId,
  phones: List<PhoneId>,
  outcome: Outcome,
  checks: List<Ruling?>,
  withdrawn_later: List<PhoneId> = [],  // It's empty unless this is a failure in doubt.
}

fn trials_in(lab: Lab, history: History) -> List<Trial> {
  rulings = audit_checks(lab, history)
  events = history.timeline.map(((_, event)) => event)
  var trials = List<Trial>(), unrecorded = Map<Lease, (Size, Outcome)>()
  for at, event in events {
    if event is :happening(:finished(lease, outcome)) { unrecorded[lease] = (at, outcome) }
    :order(:disconnect(lease, :finished(recorded))) = event else continue

    // The rack records only a run that really finished, as it finished, and once.
    expect unrecorded.get(lease) is some((_, real)) and real == recorded
    finished_at = unrecorded[lease].0
    _ = unrecorded.swap_remove(lease)

    var checks = List<Ruling?>.filled(lease.phones.size, none)
    for ruled_at, ruling in rulings {
      slot = lease.phones.find(ruling.phone) else continue
      if ruled_at > finished_at and checks[slot] is none { checks[slot] = ruling }
    }

    var trial = Trial { job: lease.job, phones: lease.phones, outcome: recorded, checks }
    if lab.probation is not none and recorded is :failed and not trial.has_bad_phone() {
      trial.withdrawn_later = lease.phones.filter(phone => events.has(:order(:withdraw(phone))))
    }

    trials.push(trial)
  }

  trials
}

fn Trial.has_bad_phone(self) -> Bool { @checks.any(check => check?.outcome == :failed) }

fn has_passed_like(lab: Lab, trials: [Trial], phones: [PhoneId]) -> Bool {
  trials.any(
    trial => trial.outcome is :passed and models_in(lab, trial.phones) == models_in(lab, phones)
  )
}

fn finding_from(lab: Lab, trials: [Trial]) -> Finding {
  var passes = 0, on_good_phones = 0, unsettled = 0
  for trial in trials {
    if trial.outcome is :passed {
      passes += 1
    } else if not trial.withdrawn_later.is_empty() {
      if not has_passed_like(lab, trials, trial.phones) { unsettled += 1 }
    } else if trial.checks.all(check => check?.outcome == :passed) {
      on_good_phones += 1
    } else if not trial.has_bad_phone() {
      unsettled += 1
    }
  }

  match (on_good_phones, unsettled, passes) {
    (0, 0, 0) => :untested
    (0, 0, _) => :passed
    (0 | 1, _, _) => :inconclusive
    else => :app_failure
  }
}

// Given the time, a failure is left with no pass on its models only if those can't be had.
fn expect_failures_were_retried(lab: Lab, history: History, trials: [Trial]) {
  if history.is_out_of_time { return }
  var gone = Set<PhoneId>()
  for phone, state in history.states {
    if state is :away(_) | :withdrawn { gone.add(phone) }
  }

  for trial in trials.filter(trial => trial.outcome is :failed) {
    expect has_passed_like(lab, trials, trial.phones)
      or not can_supply(lab, gone, models_in(lab, trial.phones))
  }
}

data Entry { section: Text, heading: Text, lines: List<Text> }

// Reads a title such as "Passed (2)", and the entries below it.
fn read_section(text: Str) -> List<Entry> {
  lines = text.lines()
  (section, count) = lines[0].cut_text(" (")
  var entries = List<Entry>()
  for line in lines[1..] {
    if line.strip_prefix("    ") is some(detail) {
      entries[entries.size - 1].lines.push(detail)
    } else if line.trim().cut_text(": ") is (heading, some(detail)) {
      entries.push(Entry { section, heading, lines: [detail] })
    } else {
      entries.push(Entry { section, heading: line.trim().trim_suffix(":"), lines: [] })
    }
  }

  expect count == "{entries.size})"
  entries
}

fn heading_for(job: Job) -> Text {
  "{job.name} [{job.needs.map(models => models.join(" or ")).join(" + ")}]"
}

fn label(lab: Lab, phone: PhoneId) -> Text {
  "{lab.phones[phone].name} ({lab.phones[phone].model})"
}

fn line_for(lab: Lab, trial: Trial) -> Text {
  phones = trial.phones.map(phone => label(lab, phone)).join(" + ")
  if trial.outcome is :passed { return "passed on {phones}" }
  checks = List<Text>.filled_by(trial.phones.size, at => {
    "{lab.phones[trial.phones[at]].name} {trial.checks[at]?.words else "not run"}"
  })

  later = trial.withdrawn_later.map(phone => lab.phones[phone].name).join(", ")
  ending = if later.is_empty() { "" } else { "; withdrawn later: {later}" }
  "failed on {phones}; known good test: {checks.join(", ")}{ending}"
}

// A line for each list of models on which the job failed or lost a run, and that none of its trials
// passed on.
fn gaps_in(lab: Lab, history: History, job: JobId, trials: [Trial]) -> List<Text> {
  var lines = List<Text>()
  for (_, event) in history.timeline {
    :order(:disconnect(lease, :interrupted | :finished(:failed))) = event else continue
    if lease.job != job or has_passed_like(lab, trials, lease.phones) { continue }
    lines.push_unique("no result on {models_in(lab, lease.phones).join(" + ")}")
  }

  lines
}

fn device_faults(lab: Lab, history: History, trials: [Trial]) -> List<Entry> {
  var entries = List<Entry>()
  for phone in 0..lab.phones.size {
    signals = history.timeline.filter_map(((_, event)) => {
      if event is :happening(:signal(id, signal)) and id == phone { signal } else { none }
    })

    is_owed_a_check = trials.any(trial => {
      trial.outcome is :failed and trial.phones.find(phone) is some(at) and trial.checks[at] is none
    })

    fault = if signals.has(:checked(:failed)) {
      "withdrawn, after it failed the known good test"
    } else if signals.last_where(signal => signal is :unplugged | :plugged_in) != :unplugged {
      continue
    } else if is_owed_a_check {
      "unplugged, with its known good test still to run"
    } else {
      "unplugged"
    }

    entries.push(Entry { section: "Device faults", heading: label(lab, phone), lines: [fault] })
  }

  entries
}

// Returns what the report says of each job.
pub fn audit_report(lab: Lab, history: History, printed: Str, exit_code: Int) -> List<Finding> {
  paragraphs = printed.split_text("\n\n").list()
  entries = paragraphs[..paragraphs.size - 1].flat_map(text => read_section(text))
  trials = trials_in(lab, history)
  faults = device_faults(lab, history, trials)
  expect entries.filter(entry => entry.section == "Device faults") == faults
  expect entries.size == lab.jobs.size + faults.size

  var findings = List<Finding>()
  for id, job in lab.jobs {
    own = trials.filter(trial => trial.job == id)
    finding = finding_from(lab, own)
    if finding is not :app_failure { expect_failures_were_retried(lab, history, own) }
    listed = entries.filter(entry => entry.heading == heading_for(job))
    expect listed.map(entry => entry.section) == [finding.title]

    lines = listed[0].lines
    expect lines[..own.size] == own.map(trial => line_for(lab, trial))
    remarks = lines[own.size..]
    match finding {
      :passed => expect remarks == gaps_in(lab, history, id, own)
      :untested => expect remarks.size == 1  // It says why.
      :app_failure | :inconclusive => expect remarks.is_empty()
    }

    findings.push(finding)
  }

  passes = findings.count(finding => finding is :passed)
  (word, code) = if findings.has(:app_failure) {
    ("FAILED", 1)
  } else if passes < lab.jobs.size {
    ("INCOMPLETE", 3)
  } else {
    ("PASSED", 0)
  }

  expect printed.lines().last() == "{word}: {passes} of {lab.jobs.size} combinations passed."
  expect exit_code == code
  findings
}
