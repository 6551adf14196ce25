// Plays random scenarios, and holds each to the rules in NOTES.md. The audit goes by what happened
// on the hardware and by the hidden faults, and not by what the nodes believe.
import random
import ./audit_checks { audit_checks }
import ./audit_failed_runs { audit_failed_runs }
import ./audit_lost_runs { audit_lost_runs }
import ./audit_places { audit_places }
import ./audit_report { Finding, audit_report }
import ./brute_force { can_seat }
import ./faults { Spell }
import ./lab { JobId, Lab, Phone, PhoneId, Tick }
import ./pool { Lease }
import ./random_scenarios {
  any_broken_scenario, any_crowded_lab, any_dwindling_scenario, any_flaky_scenario,
  any_harsh_scenario, any_loose_scenario, any_scenario, any_scenario_in,
}
import ./report
import ./simulation { Event, History, Scenario, play }

data Watched {
  is_plugged_in: Bool = true,
  unplugged_at: Tick = 0,
  connected_to: Lease? = none,
  is_running: Bool = false,
  is_being_checked: Bool = false,
  is_dirty: Bool = false,
  is_suspect: Bool = false,
  has_failed_check: Bool = false,
}

fn Watched.is_fit_for_use(self) -> Bool {
  @is_plugged_in and not (@is_running or @is_dirty or @is_suspect or @has_failed_check)
}

fn expect_all_phones(lab: Lab, job: JobId, phones: [PhoneId]) {
  needs = lab.jobs[job].needs
  expect Set.of(phones).size == needs.size and phones.size == needs.size
  for at, phone in phones { expect needs[at].has(lab.phones[phone].model) }
}

fn watch_phones(lab: Lab, now: Tick, event: Event, edit phones: [Watched]) {
  match event {
    :order(:connect(lease)) => {
      expect_all_phones(lab, lease.job, lease.phones)
      for id in lease.phones {
        expect phones[id].connected_to is none and phones[id].is_fit_for_use()
        phones[id].connected_to = lease
      }
    }
    :order(:disconnect(lease, ending)) => for id in lease.phones {
      phones[id].connected_to = none
      phones[id].is_suspect = ending is :finished(:failed)
      if ending is not :finished(:passed) { phones[id].is_dirty = true }
    }
    :order(:reset(id)) => expect phones[id].is_dirty
    :order(:check(id, _)) => {
      expect phones[id].is_suspect and not phones[id].is_dirty
      phones[id].is_being_checked = true
    }
    :order(:withdraw(id)) => expect phones[id].has_failed_check
    :happening(:started(lease)) => for id in lease.phones {
      expect phones[id].connected_to == lease and phones[id].is_fit_for_use()
      phones[id].is_running = true
    }
    :happening(:finished(lease, _)) => for id in lease.phones { phones[id].is_running = false }
    :happening(:aborted(lease)) => for id in lease.phones {
      phones[id].is_running = false
      phones[id].is_dirty = true
    }
    :happening(:signal(id, signal)) => match signal {
      :unplugged => {
        phones[id].is_plugged_in = false
        phones[id].unplugged_at = now
        if phones[id].is_being_checked { phones[id].is_dirty = true }
        phones[id].is_being_checked = false
      }
      :plugged_in => {
        phones[id].is_plugged_in = true
        if now - phones[id].unplugged_at > lab.timing.blip { phones[id].is_dirty = true }
      }
      :reset_done => phones[id].is_dirty = false
      :checked(outcome) => {
        phones[id].is_being_checked = false
        phones[id].has_failed_check = outcome is :failed
      }
    }
    else => {}
  }
}

fn audit_phones(scenario: Scenario, history: History) {
  var phones = scenario.lab.phones.map(_ => Watched {})
  rulings = audit_checks(scenario.lab, history)
  for at, (now, event) in history.timeline {
    watch_phones(scenario.lab, now, event, edit phones)
    if rulings.get(at) is some(ruling) { phones[ruling.phone].is_suspect = false }
  }

  for id, phone in phones {
    expect (history.states[id] is :withdrawn) == phone.has_failed_check
    if phone.has_failed_check {
      expect scenario.faults.broken.any(fault => fault.phone == id)
    }

    if history.is_out_of_time { continue }
    expect phone.connected_to is none
    if phone.is_plugged_in { expect not phone.is_suspect }
  }
}

// Whether a failure that the rack recorded, even on a bad phone, met this model in a role that the
// sound phones can still give it.
fn can_repeat_a_failure(lab: Lab, history: History, id: JobId, model: Str, sound: [Text]) -> Bool {
  for (_, event) in history.timeline {
    :order(:disconnect(lease, :finished(:failed))) = event else continue
    if lease.job != id { continue }
    for at, phone in lease.phones {
      var needs = copy lab.jobs[id].needs
      needs[at] = [model]
      if lab.phones[phone].model == model and can_seat(needs, sound) { return true }
    }
  }

  false
}

fn audit_verdict(scenario: Scenario, history: History, id: JobId, verdict: Finding) {
  Scenario { lab, faults, .. } = scenario
  finished = history.timeline.filter_map(((at, event)) => {
    if event is :happening(:finished(lease, outcome)) and lease.job == id {
      (at, lease, outcome)
    } else {
      none
    }
  })

  bugs = faults.bugs.filter(bug => bug.name == lab.jobs[id].name)
  met_a_flaky_phone = finished.any(((_, lease, _)) => {
    faults.broken.any(fault => fault.habit != :chance(100) and lease.phones.has(fault.phone))
  })

  expect finished.all(((at, _, _)) => at > lab.jobs[id].submitted_at)
  if verdict is :passed { expect finished.any(((_, _, outcome)) => outcome is :passed) }
  if verdict is :app_failure {
    expect finished.count(((_, _, outcome)) => outcome is :failed) >= 2
    expect not bugs.is_empty() or met_a_flaky_phone
  }

  // Giving up is safe, so also expect an answer wherever sound phones could give one.
  if history.is_out_of_time { return }
  var sound = List<Text>(), sound_for_retries = List<Text>()
  for phone, Phone { model, .. } in lab.phones {
    is_faulty = faults.broken.any(fault => fault.phone == phone) or faults.is_unplugged(phone, 1000)
    if is_faulty { continue }
    sound.push(model)

    // A job that counts as passed doesn't wait for a phone that's due back.
    if verdict is not :passed or not faults.is_unplugged(phone, history.ended_at) {
      sound_for_retries.push(model)
    }
  }

  if not can_seat(lab.jobs[id].needs, sound) { return }
  expect verdict is not :untested
  for bug in bugs.filter(bug => bug.chance == 100) {
    is_provable = if bug.model is some(model) {
      can_repeat_a_failure(lab, history, id, model, sound_for_retries)
    } else {
      true
    }

    if is_provable { expect verdict is :app_failure }
  }

  is_a_suspect_missing = history.states.has(:away(:interrupted(:suspect)))
  if bugs.is_empty() and not met_a_flaky_phone and not is_a_suspect_missing {
    expect verdict is :passed
  }
}

fn audit_history(scenario: Scenario, history: History) {
  expect history.ended_at == scenario.deadline or not history.is_out_of_time
  audit_phones(scenario, history)
  audit_places(history)
  audit_lost_runs(scenario.lab, history)
  audit_failed_runs(scenario.lab, history)
  printed = report.write(scenario.lab, history)
  exit_code = report.conclusion_on(scenario.lab, history.casebook).exit_code
  findings = audit_report(scenario.lab, history, printed, exit_code)
  for job, finding in findings { audit_verdict(scenario, history, job, finding) }
  for (_, event) in history.timeline {
    if event is :note(:booked(booking)) {
      expect_all_phones(scenario.lab, booking.job, booking.phones)
    }

    if event is :note(:shifted(shift)) { expect_all_phones(scenario.lab, shift.job, shift.to) }
  }
}

fn audit(seed: Int) {
  var rng = random.new(seed)
  scenario = any_scenario(edit rng)
  history = play(scenario, seed)
  expect history.ended_at < scenario.deadline
  audit_history(scenario, history)

  harsh = any_harsh_scenario(edit rng)
  audit_history(harsh, play(harsh, seed))
}

test "the rules hold in any scenario" (seed: Int) {
  set_time_limit(120s)
  audit(seed)
}

test "the rules hold in the first 300 scenarios" {
  set_time_limit(120s)
  audit(each(0..300))
}

test "the rules hold where chains of substitutes are long" {
  set_time_limit(120s)
  var long_chains = 0
  for seed in 0..50 {
    var rng = random.new(seed)
    lab = any_crowded_lab(edit rng)
    scenario = any_scenario_in(lab, edit rng)
    history = play(scenario, seed)
    expect history.ended_at < scenario.deadline
    audit_history(scenario, history)

    var shifts = 0
    for (_, event) in history.timeline {
      if event is :note(:booked(_)) and shifts >= 4 { long_chains += 1 }
      shifts = if event is :note(:shifted(_)) { shifts + 1 } else { 0 }
    }
  }

  expect long_chains >= 5
}

test "a bug on one model is found, whichever other phones are lost on the way" {
  set_time_limit(120s)
  seed = each(0..400)
  var rng = random.new(seed)
  scenario = any_dwindling_scenario(edit rng)
  history = play(scenario, seed)
  expect history.ended_at < scenario.deadline
  audit_history(scenario, history)
}

test "a bug on one model is found or named, whichever phones are broken" {
  set_time_limit(120s)
  var printed = ""
  for seed in 0..600 {
    var rng = random.new(seed)
    scenario = any_broken_scenario(edit rng)
    history = play(scenario, seed)
    expect history.ended_at < scenario.deadline
    audit_history(scenario, history)
    printed.add(report.write(scenario.lab, history))

    cut_short = Scenario { ..scenario, deadline: rng.below(1 + history.ended_at) }
    audit_history(cut_short, play(cut_short, seed))
  }

  // The scenarios have to reach both endings.
  for words in ["App failures", "no result on"] { expect printed.count(words) >= 100 }
}

test "the rules hold with flaky phones and probation" {
  set_time_limit(120s)
  var printed = ""
  for seed in 0..500 {
    var rng = random.new(seed)
    scenario = any_flaky_scenario(edit rng)
    history = play(scenario, seed)
    expect history.ended_at < scenario.deadline
    audit_history(scenario, history)
    printed.add(report.write(scenario.lab, history))

    cut_short = Scenario { ..scenario, deadline: rng.below(1 + history.ended_at) }
    audit_history(cut_short, play(cut_short, seed))
  }

  // The scenarios have to reach each kind of line.
  for words in [" rounds", "failed round", "withdrawn later"] { expect printed.count(words) >= 100 }
  expect printed.lines().any(line => line.cut_text("withdrawn later").1?.contains(", ") == true)
}

test "the rules hold with loose cables" {
  set_time_limit(120s)
  var spared = 0, reset_after_a_blip = 0
  for seed in 0..400 {
    var rng = random.new(seed)
    scenario = any_loose_scenario(edit rng)
    history = play(scenario, seed)
    expect history.ended_at < scenario.deadline
    audit_history(scenario, history)

    for at, (now, event) in history.timeline {
      :happening(:signal(phone, :plugged_in)) = event else continue
      if history.states[phone] is :withdrawn { continue }
      was_brief = any tick in now - 1 - scenario.lab.timing.blip..now {
        tick < 0 or not scenario.faults.is_unplugged(phone, tick)
      }

      is_reset = history.timeline.get(at + 1) == (now, Event.order(:reset(phone)))
      expect is_reset or was_brief
      if not is_reset { spared += 1 } else if was_brief { reset_after_a_blip += 1 }
    }
  }

  // The scenarios have to reach both kinds of return.
  expect spared >= 200 and reset_after_a_blip >= 200
}

// The tick after which the rack had no more use of the phone: when it was withdrawn or unplugged
// for good, or else the end.
fn last_chance_for(phone: PhoneId, scenario: Scenario, history: History) -> Int {
  var last = history.ended_at
  for (at, event) in history.timeline {
    if event == :order(:withdraw(phone)) { last = at }
  }

  for (victim, spell) in scenario.faults.unplugged {
    if victim == phone and spell.until is none { last = min(last, spell.from) }
  }

  last
}

test "unplugging a phone after its last chance of use changes nothing in the report" {
  set_time_limit(120s)
  seed = each(0..300)
  var rng = random.new(seed)
  var scenario = any_scenario(edit rng)
  history = play(scenario, seed)
  for phone in 0..scenario.lab.phones.size {
    from = last_chance_for(phone, scenario, history) + rng.between(1, 20)
    until = from + rng.between(1, 2 * scenario.deadline)
    scenario.faults.unplugged.push((phone, Spell { from, until }))
  }

  expect report.write(scenario.lab, play(scenario, seed)) == report.write(scenario.lab, history)
}

test "a seed repeats its history" {
  var rng = random.new(7)
  scenario = any_scenario(edit rng)

  // A casebook has no `==`, so this compares the parts.
  histories = [1, 1, 2].map(seed => {
    History {
      ended_at,
      is_out_of_time,
      are_hosts_silent,
      states,
      journal: _,
      casebook,
      timeline,
      messages_sent,
      messages_lost,
    } = play(scenario, seed)

    ending = (ended_at, is_out_of_time, are_hosts_silent)
    (ending, states, casebook.runs, casebook.losses, timeline, messages_sent, messages_lost)
  })

  expect histories[0] == histories[1] and histories[0] != histories[2]
}
