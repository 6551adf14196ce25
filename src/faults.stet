// What's really wrong with the phones, the build and the hosts. Only the simulation sees this.
import ./lab { HostId, PhoneId, Tick }
import ./network { Percent }

// From one tick until just before another, or for good.
pub data Spell { from: Tick = 0, until: Tick? = none }

// A letter for each run or known good test that ends on a phone, going round and round.
pub type Pattern = Text
  where not it.is_empty() and it.bytes.all(letter => letter is 'F' | 'P'),
    "must be one or more of the letters F and P"

pub type Habit = chance(Percent) | pattern(Pattern)

// The phone fails some or all of what runs on it, including the known good test.
pub data Broken { phone: PhoneId, habit: Habit = :chance(100), from: Tick = 0 }

// The build fails this share of a test's runs: on any phones, or just where one is of this model.
pub data Bug { name: Text, model: Text? = none, chance: Percent = 100 }

pub data Faults {
  broken: List<Broken> = [],
  bugs: List<Bug> = [],
  unplugged: List<(PhoneId, Spell)> = [],
  crashed: List<(HostId, Spell)> = [],
  cut_off: List<(HostId, Spell)> = [],  // The host keeps running, but its messages are all lost.
}

fn Spell.covers(self, now: Tick) -> Bool {
  @from <= now and (if @until is some(end) { now < end } else { true })
}

fn is_affected(spells: [(Size, Spell)], id: Size, now: Tick) -> Bool {
  spells.any(((victim, spell)) => victim == id and spell.covers(now))
}

pub fn Faults.is_unplugged(self, phone: PhoneId, now: Tick) -> Bool {
  is_affected(@unplugged, phone, now)
}

pub fn Faults.is_crashed(self, host: HostId, now: Tick) -> Bool { is_affected(@crashed, host, now) }
pub fn Faults.is_cut_off(self, host: HostId, now: Tick) -> Bool { is_affected(@cut_off, host, now) }

// Whether the phone will be plugged in again. One of its spells may end in the middle of another.
pub fn Faults.is_due_back(self, phone: PhoneId, now: Tick) -> Bool {
  @unplugged.any(((victim, spell)) => {
    victim == phone and spell.until is some(end) and end > now and not @is_unplugged(phone, end)
  })
}
