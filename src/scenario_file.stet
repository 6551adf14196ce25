// Reads a scenario from JSON, which README.md describes.
import json { Json }
import ./faults { Broken, Bug, Faults, Habit, Pattern, Spell }
import ./lab { Job, Lab, Phone, Probation, Tick, Ticks, Timing }
import ./network { Percent, Weather }
import ./simulation { Scenario }

// A line break in a name could forge a line of the report.
type Name = Text where is_printable(it), "must be printable, and not blank"
type Names = List<Name> where not it.is_empty(), "can't be empty"
type Needs = List<Names> where not it.is_empty(), "can't be empty"

// With no tests, there would be nothing to keep the report from being a pass.
type Tests = List<TestEntry> where not it.is_empty(), "can't be empty"

data File {
  hosts: Names,
  phones: List<PhoneEntry>,
  tests: Tests,
  faults: List<FaultEntry> = [],
  network: Weather = Weather {},
  timing: Timing = Timing {},
  probation: Probation? = none,
  deadline: Tick = 100_000,
}

File is Json { null_is_none = false }

data PhoneEntry { name: Name, model: Name }
data TestEntry { name: Name, needs: Needs, ticks: Ticks = 20, submitted_at: Tick = 0 }

type FaultEntry =
  | broken(BrokenEntry)
  | bug(BugEntry)
  | unplugged(PhoneSpell)
  | crashed(HostSpell)
  | cut_off(HostSpell)

FaultEntry is Json { tag = :member("kind") }

data BrokenEntry { phone: Name, chance: Percent? = none, pattern: Pattern? = none, from: Tick = 0 }

BrokenEntry is Json { null_is_none = false }

data BugEntry { test: Name, model: Name? = none, chance: Percent = 100 }
data PhoneSpell { phone: Name, from: Tick = 0, until: Tick? = none }
data HostSpell { host: Name, from: Tick = 0, until: Tick? = none }

pub data Invalid { message: Text }

fn is_printable(name: Str) -> Bool {
  not name.is_blank()
    and not name.char_list().any(char => char.is_unsafe_to_print() or char is '\n' | '\t')
}

pub fn read(source: [u8]) -> Scenario {
  file = json.decode_strict<File>(source) catch e { fail Invalid { message: "{e}" } }
  lab = Lab {
    hosts: file.hosts.map(name => copy name[..]),
    phones: file.phones.map(entry => Phone { name: entry.name, model: entry.model }),
    jobs: file.tests.map(TestEntry { name, needs, ticks, submitted_at } => {
      Job {
        name,
        needs: needs.map(models => models.map(model => copy model[..])),
        ticks,
        submitted_at,
      }
    }),
    timing: file.timing,
    probation: file.probation,
  }

  refuse_repeats("hosts", lab.hosts)
  refuse_repeats("phones", lab.phones.map(phone => phone.name))

  var faults = Faults {}
  for at, entry in file.faults {
    add_fault(edit faults, lab, entry) catch e {
      fail Invalid { message: "faults[{at}]: {e.message}" }
    }
  }

  Scenario { lab, faults, weather: file.network, deadline: file.deadline }
}

fn refuse_repeats(kind: Str, names: [Text]) {
  var seen = Set<Text>()
  for name in names {
    if seen.has(name) { fail Invalid { message: "two {kind} are named {name}" } }
    seen.add(name)
  }
}

// A fault that names nothing in the lab is refused, since a misspelled one would do nothing.
fn add_fault(edit faults: Faults, lab: Lab, entry: FaultEntry) {
  match entry {
    :broken(BrokenEntry { phone, chance, pattern, from }) => {
      habit = habit_of(chance, pattern)
      faults.broken.push(Broken { phone: phone_named(lab, phone), habit, from })
    }
    :bug(bug) => {
      if not lab.jobs.any(job => job.name == bug.test) { fail unknown("test", bug.test) }
      if bug.model is some(model) and not lab.phones.any(phone => phone.model == model) {
        fail unknown("phone of model", model)
      }

      faults.bugs.push(Bug { name: bug.test, model: bug.model, chance: bug.chance })
    }
    :unplugged(PhoneSpell { phone, from, until }) => {
      faults.unplugged.push((phone_named(lab, phone), spell(from, until)))
    }
    :crashed(HostSpell { host, from, until }) => {
      faults.crashed.push((host_named(lab, host), spell(from, until)))
    }
    :cut_off(HostSpell { host, from, until }) => {
      faults.cut_off.push((host_named(lab, host), spell(from, until)))
    }
  }
}

fn habit_of(chance: Percent?, pattern: Pattern?) -> Habit {
  letters = pattern else return :chance(chance else 100)
  if chance is not none {
    fail Invalid { message: "give a pattern or a chance, not both" }
  }

  :pattern(letters)
}

fn phone_named(lab: Lab, name: Str) -> Size {
  lab.phones.find_where(phone => phone.name == name) else fail unknown("phone", name)
}

fn host_named(lab: Lab, name: Str) -> Size {
  lab.hosts.find_where(host => host == name) else fail unknown("host", name)
}

fn unknown(kind: Str, name: Str) -> Invalid { Invalid { message: "there is no {kind} {name}" } }

fn spell(from: Tick, until: Tick?) -> Spell {
  if until is some(end) and end <= from {
    fail Invalid { message: "until must be later than from" }
  }

  Spell { from, until }
}
