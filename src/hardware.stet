// The simulated phones, and the wiring that connects them to hosts. It does as it's told, and
// enforces none of the nodes' rules, so that a slip in those would show in the timeline.
import random
import ./faults { Faults }
import ./lab { JobId, Lab, Outcome, PhoneId, Tick }
import ./network { happens }
import ./pool { Lease, Order, Signal }

pub type Happening =
  | signal(PhoneId, Signal)
  | started(Lease)
  | finished(Lease, Outcome)
  | aborted(Lease)  // The run stopped partway, and left its phones in an unknown state.

type Chore = reset(ends_at: Int) | check(ends_at: Int)
data Device { is_plugged_in: Bool = true, chore: Chore? = none }
data Circuit { lease: Lease, run_ends_at: Int? = none }

pub type Hardware {
  lab: Lab,
  faults: Faults,
  rng: random.Rng,
  devices: List<Device>,
  circuits: Map<JobId, Circuit> = Map(),
  // Each pattern's place, by its position in `faults.broken`.
  next_letters: Map<Size, Size> = Map(),
}

pub fn Hardware.new(take lab: Lab, take faults: Faults, take rng: random.Rng) -> Hardware {
  Hardware { devices: lab.phones.map(_ => Device {}), lab, faults, rng }
}

pub fn Hardware.obey(edit self, order: Order, now: Tick) -> Happening? {
  match order {
    :connect(lease) => @circuits[lease.job] = Circuit { lease }
    :disconnect(lease, _) => {
      circuit = @circuits.swap_remove(lease.job) else panic("a lease is connected until it ends")
      if circuit.run_ends_at is not none { return :aborted(lease) }
    }
    :reset(phone) => @begin(phone, :reset(now + @lab.timing.reset))
    :check(phone, _) => @begin(phone, :check(now + @lab.timing.check))
    :withdraw(_) => {}
  }

  none
}

fn Hardware.begin(edit self, phone: PhoneId, chore: Chore) {
  if @devices[phone].is_plugged_in { @devices[phone].chore = chore }
}

// A host starts a run. Nothing happens if the lease is no longer connected.
pub fn Hardware.start(edit self, lease: Lease, now: Tick) -> Happening? {
  edit circuit = @circuits.get(lease.job) else return none
  if circuit.lease != lease { return none }
  circuit.run_ends_at = now + @lab.jobs[lease.job].ticks
  :started(lease)
}

// What happens by itself at this tick. It has to be called at every tick.
pub fn Hardware.advance(edit self, now: Tick) -> List<Happening> {
  var signals = List<Happening>(), endings = List<Happening>()
  for phone in 0..@devices.size {
    if @advance_phone(phone, now) is some(signal) { signals.push(:signal(phone, signal)) }
  }

  for job in @circuits.keys() {
    if @advance_run(job, now) is some(ending) { endings.push(ending) }
  }

  endings + signals
}

fn Hardware.advance_phone(edit self, phone: PhoneId, now: Tick) -> Signal? {
  is_plugged_in = not @faults.is_unplugged(phone, now)
  if is_plugged_in != @devices[phone].is_plugged_in {
    @devices[phone] = Device { is_plugged_in }
    return if is_plugged_in { :plugged_in } else { :unplugged }
  }

  signal: Signal = match try @devices[phone].chore {
    :reset(ends_at) if ends_at == now => :reset_done
    :check(ends_at) if ends_at == now => :checked(outcome_of(@misbehave([phone], now)))
    else => return none
  }

  @devices[phone].chore = none
  signal
}

fn Hardware.advance_run(edit self, job: JobId, now: Tick) -> Happening? {
  ends_at = try @circuits[job].run_ends_at
  is_cut_short = @faults.is_crashed(@circuits[job].lease.host, now)
    or @circuits[job].lease.phones.any(phone => not @devices[phone].is_plugged_in)
  if not is_cut_short and now < ends_at { return none }

  @circuits[job].run_ends_at = none
  lease = copy @circuits[job].lease
  if is_cut_short { return :aborted(lease) }
  has_failed = @misbehave(lease.phones, now) or @hits_bug(lease)
  :finished(lease, outcome_of(has_failed))
}

// Whether one of these phones fails the run or known good test that's ending on them.
fn Hardware.misbehave(edit self, phones: [PhoneId], now: Tick) -> Bool {
  @take_letters(phones, now).has('F') or phones.any(phone => @is_unlucky(phone, now))
}

// The next letter of every pattern on these phones.
fn Hardware.take_letters(edit self, phones: [PhoneId], now: Tick) -> List<u8> {
  var letters = List<u8>()
  for at, fault in @faults.broken {
    :pattern(pattern) = fault.habit else continue
    if not phones.has(fault.phone) or now < fault.from { continue }
    edit next = @next_letters.get_or_insert(at, 0)
    letters.push(pattern[next])
    next = (next + 1) % pattern.size
  }

  letters
}

fn Hardware.is_unlucky(edit self, phone: PhoneId, now: Tick) -> Bool {
  @faults.broken.any(fault => {
    :chance(chance) = fault.habit else return false
    fault.phone == phone and fault.from <= now and happens(edit @rng, chance)
  })
}

fn Hardware.hits_bug(edit self, lease: Lease) -> Bool {
  @faults.bugs.any(bug => {
    bug.name == @lab.jobs[lease.job].name
      and (bug.model is none or lease.phones.any(phone => bug.model == @lab.phones[phone].model))
      and happens(edit @rng, bug.chance)
  })
}

fn outcome_of(has_failed: Bool) -> Outcome {
  if has_failed { :failed } else { :passed }
}
