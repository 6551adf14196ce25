// Draws the scenarios that the audit plays.
import random
import ./faults { Broken, Bug, Faults, Habit, Spell }
import ./lab { Job, Lab, Phone, Probation, Timing }
import ./network { Weather }
import ./simulation { Scenario }

const models: List<Text> = ["pixel", "pixel", "pixel", "moto", "moto", "fold"]

fn any_model(edit rng: random.Rng) -> Text { models[rng.below(models.size)] }

fn any_spell(edit rng: random.Rng, may_be_for_good: Bool) -> Spell {
  from = rng.below(80)
  is_for_good = may_be_for_good and rng.below(3) == 0
  Spell { from, until: if is_for_good { none } else { from + 1 + rng.below(1 + rng.below(40)) } }
}

fn any_lab(edit rng: random.Rng) -> Lab {
  hosts = List<Text>.filled_by(rng.between(1, 4), at => "h{at}")
  phones = List<Phone>.filled_by(rng.between(1, 7), at => Phone {
    name: "p{at}",
    model: any_model(edit rng),
  })

  jobs = List<Job>.filled_by(rng.between(1, 12), at => {
    needs = List<List<Text>>.filled_by(rng.between(1, rng.between(1, 3)), _ => {
      List<Text>.filled_by(rng.between(1, 3), _ => any_model(edit rng))
    })

    Job { name: "t{at}", needs, ticks: rng.between(1, 15), submitted_at: rng.below(30) }
  })

  timing = Timing {
    reset: rng.between(1, 4),
    check: rng.between(1, 4),
    silence: rng.between(8, 20),
  }

  Lab { hosts, phones, jobs, timing }
}

// Every phone is rare and busy, and each waiting job has the next phone as its substitute, so the
// jobs that come last need long chains.
pub fn any_crowded_lab(edit rng: random.Rng) -> Lab {
  count = rng.between(4, 8)
  phones = List<Phone>.filled_by(count, at => Phone { name: "p{at}", model: "m{at}" })
  var jobs = phones.map(phone => {
    Job { name: "busy {phone.name}", needs: [[phone.model]], ticks: rng.between(60, 90) }
  })

  for at in 1..count {
    choices: List<Text> = [phones[at - 1].model, phones[at].model]
    jobs.push(Job { name: "waiting {at}", needs: [choices], submitted_at: 25 })
  }

  for at in 0..3 {
    model = phones[rng.below(count)].model
    jobs.push(Job { name: "late {at}", needs: [[model]], submitted_at: rng.between(40, 60) })
  }

  Lab { ..any_lab(edit rng), phones, jobs }
}

pub fn any_scenario(edit rng: random.Rng) -> Scenario {
  lab = any_lab(edit rng)
  any_scenario_in(lab, edit rng)
}

// Host 0 always comes back, so there's somebody to finish the work.
pub fn any_scenario_in(lab: Lab, edit rng: random.Rng) -> Scenario {
  var faults = Faults {}
  for _ in 0..rng.below(9) {
    phone = rng.below(lab.phones.size)
    host = rng.below(lab.hosts.size)
    name = lab.jobs[rng.below(lab.jobs.size)].name
    chance = if rng.below(4) == 0 { 50 } else { 100 }
    match rng.below(6) {
      0 => faults.broken.push(Broken { phone, habit: :chance(chance), from: rng.below(40) })
      1 => faults.bugs.push(Bug { name, chance })
      2 => faults.bugs.push(Bug { name, chance, model: any_model(edit rng) })
      3 => faults.unplugged.push((phone, any_spell(edit rng, true)))
      4 => faults.crashed.push((host, any_spell(edit rng, host != 0)))
      else => faults.cut_off.push((host, any_spell(edit rng, host != 0)))
    }
  }

  weather = Weather { loss: rng.below(60), repeats: rng.below(50), max_delay: rng.between(1, 10) }
  Scenario { lab, faults, weather, deadline: 5000 }
}

// Time may run out at any point, the rack may be too quick to give up, and every host may be lost.
pub fn any_harsh_scenario(edit rng: random.Rng) -> Scenario {
  var scenario = any_scenario(edit rng)
  scenario.deadline = rng.below(200)
  scenario.lab.timing.silence = rng.between(1, 12)
  scenario.lab.timing.check = rng.between(1, 25)
  if rng.below(4) == 0 { scenario.faults.crashed.push((0, any_spell(edit rng, true))) }
  for _ in 0..rng.below(5) {
    scenario.faults.unplugged.push((rng.below(scenario.lab.phones.size), any_spell(edit rng, true)))
  }

  scenario
}

// One job has a bug on a rare model, and many substitutes. Phones break and vanish while it's
// being retried.
pub fn any_dwindling_scenario(edit rng: random.Rng) -> Scenario {
  count = rng.between(3, 7)
  phones = List<Phone>.filled_by(count, at => Phone { name: "p{at}", model: "m{at}" })
  needs = List<List<Text>>.filled_by(rng.between(1, 3), _ => {
    List<Text>.filled_by(2 * count, _ => phones[rng.below(count)].model)
  })

  var faults = Faults { bugs: [Bug { name: "t0", model: "m0" }] }
  for phone in 1..count {
    if rng.below(5) == 0 { faults.broken.push(Broken { phone }) }
    if rng.below(3) == 0 {
      faults.unplugged.push((phone, Spell { from: rng.between(25, 60) }))
    }
  }

  lab = Lab { hosts: ["h0"], phones, jobs: [Job { name: "t0", needs }] }
  Scenario { lab, faults, deadline: 5000 }
}

// Many phones are broken, and every job has substitutes. Half of the jobs have a bug on one model.
pub fn any_broken_scenario(edit rng: random.Rng) -> Scenario {
  var lab = any_lab(edit rng)
  lab.phones = List<Phone>.filled_by(rng.between(4, 8), at => Phone {
    name: "p{at}",
    model: any_model(edit rng),
  })

  for edit job in lab.jobs {
    for edit need in job.needs { need.push(any_model(edit rng)) }
  }

  var scenario = any_scenario_in(lab, edit rng)
  for phone in 0..lab.phones.size {
    if rng.below(3) == 0 { scenario.faults.broken.push(Broken { phone }) }
  }

  for job in lab.jobs {
    if rng.below(2) == 0 {
      scenario.faults.bugs.push(Bug { name: job.name, model: any_model(edit rng) })
    }
  }

  scenario
}

fn any_habit(edit rng: random.Rng) -> Habit {
  if rng.below(3) == 0 { return :chance(30) }
  letters = List<Text>.filled_by(rng.below(6), _ => if rng.below(3) == 0 { "F" } else { "P" })
  :pattern("FP" + letters.join(""))
}

// Probation is on, and some phones fail now and then. They may be unplugged between rounds.
pub fn any_flaky_scenario(edit rng: random.Rng) -> Scenario {
  var scenario = any_scenario(edit rng)
  scenario.lab.probation = Probation { strikes: rng.between(1, 3), rounds: rng.between(2, 6) }
  for _ in 0..rng.between(1, 3) {
    phone = rng.below(scenario.lab.phones.size)
    scenario.faults.broken.push(Broken { phone, habit: any_habit(edit rng), from: rng.below(40) })
    if rng.below(2) == 0 {
      scenario.faults.unplugged.push((phone, any_spell(edit rng, true)))
    }
  }

  scenario
}

// Cables come loose for about as long as a blip, often several times in a row, and whatever their
// phones are doing.
pub fn any_loose_scenario(edit rng: random.Rng) -> Scenario {
  var scenario = if rng.below(2) == 0 {
    any_scenario(edit rng)
  } else {
    any_flaky_scenario(edit rng)
  }

  scenario.lab.timing.blip = rng.below(5)
  for _ in 0..rng.between(2, 8) {
    phone = rng.below(scenario.lab.phones.size)
    var from = rng.below(100)
    for _ in 0..rng.between(1, 4) {
      until = from + rng.between(1, 5)
      scenario.faults.unplugged.push((phone, Spell { from, until }))
      from += rng.below(10)
    }
  }

  scenario
}

fn array(items: [Text]) -> Text { "[{items.join(", ")}]" }
fn names(items: [Text]) -> Text { array(items.map(name => "'{name}'")) }
fn objects(items: [Text]) -> Text { array(items.map(members => "\{{members}}")) }

fn members_of(spell: Spell) -> Text {
  "'from': {spell.from}" + (if spell.until is some(end) { ", 'until': {end}" } else { "" })
}

fn fault_entries(lab: Lab, faults: Faults) -> List<Text> {
  var entries = faults.broken.map(Broken { phone, habit, from } => {
    how = match habit {
      :chance(chance) => "'chance': {chance}"
      :pattern(pattern) => "'pattern': '{pattern}'"
    }

    "'kind': 'broken', 'phone': '{lab.phones[phone].name}', {how}, 'from': {from}"
  })

  for bug in faults.bugs {
    // A bug on a model that the rack lacks does nothing, and a file may not name one.
    if bug.model is not none and not lab.phones.any(phone => bug.model == phone.model) { continue }
    model = if bug.model is some(name) { ", 'model': '{name}'" } else { "" }
    entries.push("'kind': 'bug', 'test': '{bug.name}', 'chance': {bug.chance}{model}")
  }

  for (phone, spell) in faults.unplugged {
    entries.push("'kind': 'unplugged', 'phone': '{lab.phones[phone].name}', {members_of(spell)}")
  }

  for (host, spell) in faults.crashed {
    entries.push("'kind': 'crashed', 'host': '{lab.hosts[host]}', {members_of(spell)}")
  }

  for (host, spell) in faults.cut_off {
    entries.push("'kind': 'cut_off', 'host': '{lab.hosts[host]}', {members_of(spell)}")
  }

  entries
}

// The file that a user would write for one of these scenarios.
pub fn file_for(scenario: Scenario) -> Text {
  Scenario { lab, faults, weather, deadline } = scenario
  Weather { loss, repeats, max_delay } = weather
  Timing { reset, check, silence, blip } = lab.timing
  phones = lab.phones.map(phone => "'name': '{phone.name}', 'model': '{phone.model}'")
  tests = lab.jobs.map(Job { name, needs, ticks, submitted_at } => {
    choices = array(needs.map(need => names(need)))
    "'name': '{name}', 'needs': {choices}, 'ticks': {ticks}, 'submitted_at': {submitted_at}"
  })

  var members: List<Text> = [
    "'hosts': {names(lab.hosts)}",
    "'phones': {objects(phones)}",
    "'tests': {objects(tests)}",
    "'faults': {objects(fault_entries(lab, faults))}",
    "'network': \{'loss': {loss}, 'repeats': {repeats}, 'max_delay': {max_delay}}",
    "'timing': \{'reset': {reset}, 'check': {check}, 'silence': {silence}, 'blip': {blip}}",
    "'deadline': {deadline}",
  ]
  if lab.probation is some(Probation { strikes, rounds }) {
    members.push("'probation': \{'strikes': {strikes}, 'rounds': {rounds}}")
  }

  "\{{members.join(", ")}}".replace("'", "\"")
}
