// What every node knows from the start: the hosts, the phones and the tests. The faults aren't
// here, since the nodes have to find those out.

pub type Tick = Size
pub type Ticks = Size where it >= 1

// Each id is a position in one of the Lab's lists.
pub type HostId = Size
pub type PhoneId = Size
pub type JobId = Size

pub type Outcome = passed | failed

pub data Phone { name: Text, model: Text }

// One combination to cover: a test, and the phones that it needs at the same time. Each entry of
// `needs` stands for one phone, and lists the models that may fill it.
pub data Job { name: Text, needs: List<List<Text>>, ticks: Ticks = 20, submitted_at: Tick = 0 }

pub type Blip = Int where it >= 0

pub data Timing {
  reset: Ticks = 5,
  check: Ticks = 5,     // How long the known good test takes.
  silence: Ticks = 30,  // How long the rack waits for a word from a host before it gives up on it.
  blip: Blip = 0,       // How long an idle phone may be unplugged, and still need no reset.
}

pub type Strikes = Int where it >= 1
pub type Rounds = Int where it >= 2
pub type Round = Int where it >= 1

// A suspect with at least this many strikes gets this many known good tests in a row.
pub data Probation { strikes: Strikes, rounds: Rounds }

pub data Lab {
  hosts: List<Text>,
  phones: List<Phone>,
  jobs: List<Job>,
  timing: Timing = Timing {},
  probation: Probation? = none,
}

// Whether these phones are all that the job needs: a different one for each need, in order, of a
// model that the need lists.
pub fn Lab.is_full_set(self, job: JobId, phones: [PhoneId]) -> Bool {
  job < @jobs.size and phones.size == @jobs[job].needs.size and every at in 0..phones.size {
    phones[at] < @phones.size
      and @jobs[job].needs[at].has(@phones[phones[at]].model)
      and not phones[..at].has(phones[at])
  }
}

pub fn Lab.models_of(self, phones: [PhoneId]) -> List<Text> {
  phones.map(phone => @phones[phone].model)
}

// Whether a probation goes on after this round. A single known good test has no round.
pub fn Lab.has_round_after(self, round: Round?) -> Bool {
  round is some(number) and @probation is some(probation) and number < probation.rounds
}
