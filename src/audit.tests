// Plays random scenarios, and holds each to the rules in NOTES.md. The audit goes by what happened
// on the hardware and by the hidden faults, and not by what the nodes believe.
import random
import ./audit_failed_runs { audit_failed_runs }
import ./audit_lost_runs { audit_lost_runs }
import ./audit_phones { audit_phones }
import ./audit_places { audit_places }
import ./audit_report { audit_report }
import ./audit_verdicts { audit_verdict }
import ./faults { Spell }
import ./lab { PhoneId }
import ./random_scenarios {
  any_broken_scenario, any_crowded_lab, any_dwindling_scenario, any_flaky_scenario,
  any_harsh_scenario, any_loose_scenario, any_scenario, any_scenario_in,
}
import ./report
import ./simulation { Event, History, Scenario, play }

// Plays a scenario, and puts its history through every part of the audit.
fn play_and_audit(scenario: Scenario, seed: Int) -> History {
  history = play(scenario, seed)
  expect history.ended_at == scenario.deadline or not history.is_out_of_time
  audit_phones(scenario, history)
  audit_places(history)
  audit_lost_runs(scenario.lab, history)
  audit_failed_runs(scenario.lab, history)
  printed = report.write(scenario.lab, history)
  exit_code = report.conclusion_on(scenario.lab, history.casebook).exit_code
  findings = audit_report(scenario.lab, history, printed, exit_code)
  for job, finding in findings { audit_verdict(scenario, history, job, finding) }
  history
}

// The same, for a scenario that has to finish before its deadline.
fn audit_to_the_end(scenario: Scenario, seed: Int) -> History {
  history = play_and_audit(scenario, seed)
  expect history.ended_at < scenario.deadline
  history
}

// Audits a scenario to the end, and again with a deadline partway. Returns the first report.
fn audit_whole_and_cut_short(scenario: Scenario, seed: Int, edit rng: random.Rng) -> Text {
  history = audit_to_the_end(scenario, seed)
  _ = play_and_audit(Scenario { ..scenario, deadline: rng.below(1 + history.ended_at) }, seed)
  report.write(scenario.lab, history)
}

fn audit_plain_and_harsh(seed: Int) {
  var rng = random.new(seed)
  _ = audit_to_the_end(any_scenario(edit rng), seed)
  _ = play_and_audit(any_harsh_scenario(edit rng), seed)
}

test "the rules hold in any scenario" (seed: Int) {
  set_time_limit(120s)
  audit_plain_and_harsh(seed)
}

test "the rules hold in the first 300 scenarios" {
  set_time_limit(120s)
  audit_plain_and_harsh(each(0..300))
}

test "the rules hold where chains of substitutes are long" {
  set_time_limit(120s)
  var long_chains = 0
  for seed in 0..50 {
    var rng = random.new(seed)
    lab = any_crowded_lab(edit rng)
    scenario = any_scenario_in(lab, edit rng)
    history = audit_to_the_end(scenario, seed)

    var shifts = 0
    for (_, event) in history.timeline {
      if event is :note(:booked(_)) and shifts >= 4 { long_chains += 1 }
      shifts = if event is :note(:shifted(_)) { shifts + 1 } else { 0 }
    }
  }

  expect long_chains >= 5
}

test "a bug on one model is found, whichever other phones are lost on the way" {
  set_time_limit(120s)
  seed = each(0..400)
  var rng = random.new(seed)
  _ = audit_to_the_end(any_dwindling_scenario(edit rng), seed)
}

test "a bug on one model is found or named, whichever phones are broken" {
  set_time_limit(120s)
  var printed = ""
  for seed in 0..600 {
    var rng = random.new(seed)
    scenario = any_broken_scenario(edit rng)
    printed.add(audit_whole_and_cut_short(scenario, seed, edit rng))
  }

  // The scenarios have to reach both endings.
  for words in ["App failures", "no result on"] { expect printed.count(words) >= 100 }
}

test "the rules hold with flaky phones and probation" {
  set_time_limit(120s)
  var printed = ""
  for seed in 0..500 {
    var rng = random.new(seed)
    scenario = any_flaky_scenario(edit rng)
    printed.add(audit_whole_and_cut_short(scenario, seed, edit rng))
  }

  // The scenarios have to reach each kind of line.
  for words in [" rounds", "failed round", "withdrawn later"] { expect printed.count(words) >= 100 }
  expect printed.lines().any(line => line.cut_text("withdrawn later").1?.contains(", ") == true)
}

test "the rules hold with loose cables" {
  set_time_limit(120s)
  var spared = 0, reset_after_a_blip = 0
  for seed in 0..400 {
    var rng = random.new(seed)
    scenario = any_loose_scenario(edit rng)
    history = audit_to_the_end(scenario, seed)

    for at, (now, event) in history.timeline {
      :happening(:signal(phone, :plugged_in)) = event else continue
      if history.states[phone] is :withdrawn { continue }
      was_brief = any tick in now - 1 - scenario.lab.timing.blip..now {
        tick < 0 or not scenario.faults.is_unplugged(phone, tick)
      }

      is_reset = history.timeline.get(at + 1) == (now, Event.order(:reset(phone)))
      expect is_reset or was_brief
      if not is_reset { spared += 1 } else if was_brief { reset_after_a_blip += 1 }
    }
  }

  // The scenarios have to reach both kinds of return.
  expect spared >= 200 and reset_after_a_blip >= 200
}

// The tick after which the rack had no more use of the phone: when it was withdrawn or unplugged
// for good, or else the end.
fn last_chance_for(phone: PhoneId, scenario: Scenario, history: History) -> Int {
  var last = history.ended_at
  for (at, event) in history.timeline {
    if event == :order(:withdraw(phone)) { last = at }
  }

  for (victim, spell) in scenario.faults.unplugged {
    if victim == phone and spell.until is none { last = min(last, spell.from) }
  }

  last
}

test "unplugging a phone after its last chance of use changes nothing in the report" {
  set_time_limit(120s)
  seed = each(0..300)
  var rng = random.new(seed)
  var scenario = any_scenario(edit rng)
  history = play(scenario, seed)
  for phone in 0..scenario.lab.phones.size {
    from = last_chance_for(phone, scenario, history) + rng.between(1, 20)
    until = from + rng.between(1, 2 * scenario.deadline)
    scenario.faults.unplugged.push((phone, Spell { from, until }))
  }

  expect report.write(scenario.lab, play(scenario, seed)) == report.write(scenario.lab, history)
}

test "a seed repeats its history" {
  var rng = random.new(7)
  scenario = any_scenario(edit rng)

  // A casebook has no `==`, so this compares the parts.
  histories = [1, 1, 2].map(seed => {
    History {
      ended_at,
      is_out_of_time,
      are_hosts_silent,
      states,
      journal: _,
      casebook,
      timeline,
      messages_sent,
      messages_lost,
    } = play(scenario, seed)

    ending = (ended_at, is_out_of_time, are_hosts_silent)
    (ending, states, casebook.runs, casebook.losses, timeline, messages_sent, messages_lost)
  })

  expect histories[0] == histories[1] and histories[0] != histories[2]
}
