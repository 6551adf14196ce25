// Words the end of a simulation. It goes by the rack's evidence, and never sees the hidden faults.
import ./board { usual_slots }
import ./casebook { Casebook, Run, Verdict }
import ./journal { Check }
import ./lab { JobId, Lab, Phone, PhoneId }
import ./phone { State }
import ./planner { can_fill }
import ./simulation { History }

pub table Conclusion | exit_code: u8 | words: Str {
  passed             | 0             | "PASSED"
  failed             | 1             | "FAILED"
  incomplete         | 3             | "INCOMPLETE"
}

// The exit codes that README.md promises.
pub spec fn is_exit_code_for(lab: Lab, book: Casebook, code: u8) -> Bool {
  if any job in 0..book.runs.size { book.verdict_on(lab, job) is :app_failure } { return code == 1 }
  if any job in 0..book.runs.size { book.verdict_on(lab, job) is :untested | :inconclusive } {
    code == 3
  } else {
    code == 0
  }
}

pub fn conclusion_on(lab: Lab, book: Casebook) -> Conclusion {
  claim (result is :passed)
    == every job in 0..book.runs.size { book.verdict_on(lab, job) is :passed }

  // The build passes only if every combination ran and passed.
  claim if result.exit_code == 0 {
    every own in book.runs { own.any(run => run.outcome is :passed) }
  }

  claim is_exit_code_for(lab, book, result.exit_code)

  verdicts = List<Verdict>.filled_by(book.runs.size, job => book.verdict_on(lab, job))
  if verdicts.all(verdict => verdict is :passed) { return :passed }
  if verdicts.has(:app_failure) { :failed } else { :incomplete }
}

pub fn write(lab: Lab, history: History) -> Text {
  passed = entries_for(lab, history, :passed)
  app_failures = entries_for(lab, history, :app_failure)
  inconclusive = entries_for(lab, history, :inconclusive)
  untested = entries_for(lab, history, :untested)
  device_faults = device_faults_in(lab, history)
  ending = if history.is_out_of_time { "Ran out of time" } else { "Finished" }
  [
    section("Passed", passed),
    section("App failures", app_failures),
    section("Device faults", device_faults),
    section("Inconclusive", inconclusive),
    section("Untested", untested),
    "{ending} at tick {history.ended_at}. The network lost {history.messages_lost} of {history.messages_sent} messages.\n",
    "{conclusion_on(lab, history.casebook).words}: {passed.size} of {lab.jobs.size} combinations passed.\n",
  ].join("")
}

fn section(title: Str, entries: [Text]) -> Text {
  if entries.is_empty() { return "" }
  "{title} ({entries.size})\n{entries.join("")}\n"
}

fn entries_for(lab: Lab, history: History, verdict: Verdict) -> List<Text> {
  var entries = List<Text>()
  for job, runs in history.casebook.runs {
    if history.casebook.verdict_on(lab, job) != verdict { continue }
    var lines = runs.map(run => describe_run(lab, run, history.casebook.withdrawn))
    if verdict is :untested { lines.push(why_untested(lab, history, job)) }
    if verdict is :passed {
      for models in history.casebook.models_without_result(lab, job) {
        lines.push("no result on {models.join(" + ")}")
      }
    }

    entries.push(entry(combination(lab, job), lines))
  }

  entries
}

fn entry(heading: Str, lines: [Text]) -> Text {
  if lines is [only] { return "  {heading}: {only}\n" }
  "  {heading}:\n" + lines.map(line => "    {line}\n").join("")
}

// As in "transfer [fold or pixel + iphone]".
pub fn combination(lab: Lab, job: JobId) -> Text {
  needs = lab.jobs[job].needs.map(models => models.join(" or "))
  "{lab.jobs[job].name} [{needs.join(" + ")}]"
}

fn describe_phone(lab: Lab, phone: PhoneId) -> Text {
  "{lab.phones[phone].name} ({lab.phones[phone].model})"
}

fn describe_run(lab: Lab, run: Run, withdrawn: Set<PhoneId>) -> Text {
  what = "{run.outcome.name} on {run.phones.map(phone => describe_phone(lab, phone)).join(" + ")}"
  if run.outcome is :passed { return what }
  checks = run.phones.map(phone => {
    "{lab.phones[phone].name} {describe_check(lab, run.checks.get(phone))}"
  })

  line = "{what}; known good test: {checks.join(", ")}"
  if not run.is_in_doubt(lab, withdrawn) { return line }
  later = run.phones.filter(phone => withdrawn.has(phone)).map(phone => lab.phones[phone].name)
  "{line}; withdrawn later: {later.join(", ")}"
}

fn describe_check(lab: Lab, check: Check?) -> Text {
  Check { outcome, round } = check else return "not run"
  last = round else return outcome.name
  probation = lab.probation else panic("only a probation has rounds")
  match outcome {
    :passed => "passed {last} rounds"
    :failed => "failed round {last} of {probation.rounds}"
  }
}

fn why_untested(lab: Lab, history: History, job: JobId) -> Text {
  slots = usual_slots(lab, job)
  if can_fill(lab, history.states, slots) {
    return if history.are_hosts_silent { "no host is answering" } else { "time ran out" }
  }

  if not can_fill(lab, lab.phones.map(_ => State.ready), slots) {
    return "the rack doesn't have the phones for it"
  }

  var lost = List<Text>()
  for phone, state in history.states {
    Phone { name, model } = lab.phones[phone]
    if state.is_in_service() or not slots.any(slot => slot.models.has(model)) { continue }
    lost.push(if state is :withdrawn { "{name} is withdrawn" } else { "{name} is unplugged" })
  }

  lost.join(", ")
}

fn device_faults_in(lab: Lab, history: History) -> List<Text> {
  var entries = List<Text>()
  for phone, state in history.states {
    fault = match state {
      :withdrawn => "withdrawn, after it failed the known good test"
      :away(:interrupted(:suspect | :on_probation)) =>
        "unplugged, with its known good test still to run"
      :away(:idle(_) | :interrupted(:trusted)) => "unplugged"
      :ready | :in_use(_) | :resetting(_) | :checking(_) => continue
    }

    entries.push(entry(describe_phone(lab, phone), [fault]))
  }

  entries
}
