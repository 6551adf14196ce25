import ./agenda { Agenda }
import ./casebook { Verdict }
import ./faults { Broken, Bug, Spell }
import ./lab { Job, PhoneId, Probation }
import ./messages { Snapshot }
import ./random_scenarios { any_broken_scenario, any_flaky_scenario, any_loose_scenario }
import ./samples { lab_of }

const storm = Weather { loss: 40, repeats: 30, max_delay: 6 }

// Plays a story in fair weather and in storms, all of which have to end the same way.
fn story(lab: Lab, faults: Faults = Faults {}) -> History {
  weather = each(Weather {}, storm)
  history = play(Scenario { lab, faults, weather, deadline: 2000 }, each(1..=4))
  expect history.ended_at < 2000
  history
}

fn History.verdicts(self, lab: Lab) -> List<Verdict> {
  List<Verdict>.filled_by(lab.jobs.size, job => @casebook.verdict_on(lab, job))
}

fn History.phones_used(self) -> List<List<PhoneId>> { @casebook.runs[0].map(run => run.phones) }

test "every job runs once, and one that no phone fits is untested" {
  lab = lab_of("fold pixel pixel", [
    "fold", "fold|pixel", "pixel pixel", "fold pixel", "fold fold", "moto",
  ])
  history = story(lab)
  expect history.verdicts(lab) == [:passed, :passed, :passed, :passed, :untested, :untested]
  expect history.casebook.fact_count == 4
}

test "a broken phone is withdrawn, and the job passes on another" {
  lab = lab_of("pixel pixel", ["pixel"])
  history = story(lab, Faults { broken: [Broken { phone: 0 }] })
  expect history.verdicts(lab) == [:passed] and history.states == [:withdrawn, :ready]
}

test "a job is untested if its only phone is broken" {
  lab = lab_of("fold pixel", ["fold pixel"])
  history = story(lab, Faults { broken: [Broken { phone: 0 }] })
  expect history.verdicts(lab) == [:untested] and history.states == [:withdrawn, :ready]
}

test "a bad build fails on two phones, and costs the rack neither" {
  lab = lab_of("pixel pixel", ["pixel"])
  history = story(lab, Faults { bugs: [Bug { name: "t0" }] })
  expect history.verdicts(lab) == [:app_failure] and history.phones_used() == [[0], [1]]
  expect history.states == [:ready, :ready]
}

test "a pair is retried on two other phones, in whichever order its needs are listed" {
  lab = lab_of("pixel pixel pixel fold", [each("pixel pixel|fold", "pixel|fold pixel")])
  history = story(lab, Faults { bugs: [Bug { name: "t0" }] })
  expect history.phones_used().map(phones => phones.sorted()) == [[0, 1], [2, 3]]
}

test "a bug on the rare model isn't hidden by a pass on its substitute" {
  faults = Faults { bugs: [Bug { name: "t0", model: "fold" }] }
  lab = lab_of("fold pixel", ["fold|pixel"])
  history = story(lab, faults)
  expect history.verdicts(lab) == [:app_failure] and history.phones_used() == [[0], [1], [0]]
}

test "the model that failed is tried again, though a later failure's phone is gone" {
  lab = lab_of("fold moto pixel", ["fold|moto|pixel"])
  faults = Faults {
    bugs: [Bug { name: "t0", model: "fold" }],
    broken: [Broken { phone: 1 }],
    unplugged: [(1, Spell { from: 50 })],
  }

  history = play(Scenario { lab, faults, deadline: 500 }, 1)
  expect history.verdicts(lab) == [:app_failure] and history.phones_used() == [[0], [1], [2], [0]]
}

test "the model that failed is tried again, though its partner is gone" {
  lab = lab_of("fold se pixel iphone", ["fold|pixel se|iphone"])
  faults = Faults {
    bugs: [Bug { name: "t0", model: "fold" }],
    unplugged: [(1, Spell { from: 40 })],
  }

  history = play(Scenario { lab, faults, deadline: 500 }, 1)
  expect history.verdicts(lab) == [:app_failure]
    and history.phones_used() == [[0, 1], [2, 3], [0, 3]]
}

test "a job that has passed waits for no unplugged twin, but tries one that's back in time" {
  is_rack_busy = each(false, true)
  var lab = lab_of("fold fold pixel moto", ["fold|pixel", "moto"])
  if is_rack_busy { lab.jobs[1].ticks = 200 }
  faults = Faults { broken: [Broken { phone: 0 }], unplugged: [(1, Spell { until: 190 })] }
  history = play(Scenario { lab, faults, deadline: 500 }, 1)
  expect history.verdicts(lab) == [:passed, :passed] and not history.is_out_of_time
  expect history.phones_used() == if is_rack_busy { [[0], [2], [1]] } else { [[0], [2]] }
}

test "a job waits for a phone that comes back" {
  faults = Faults { unplugged: [(0, Spell { from: 10, until: 300 })] }
  lab = lab_of("fold pixel", ["fold pixel"])
  history = story(lab, faults)
  expect history.verdicts(lab) == [:passed] and history.ended_at > 300
}

test "another host takes over from one that's lost" {
  lost = [(Size(0), Spell { from: 15 })]
  faults = each(Faults { crashed: lost }, Faults { cut_off: lost })
  lab = lab_of("pixel pixel", ["pixel", "pixel", "pixel", "pixel"])
  history = story(lab, faults)
  expect history.verdicts(lab).all(verdict => verdict is :passed)
}

test "when a phone vanishes, waiting jobs are reshuffled around the one that lost its place" {
  // The first three jobs keep all the phones busy. Job 3 waits for b, and job 4 for a.
  var lab = lab_of("a b c", ["a", "b", "c", "b|c", "a|b"])
  for job in 0..3 { lab.jobs[job].ticks = 100 }
  lab.jobs[3].submitted_at = 10
  lab.jobs[4].submitted_at = 20
  history = play(
    Scenario { lab, faults: Faults { unplugged: [(0, Spell { from: 50 })] }, deadline: 500 },
    1,
  )
  shifts = history.timeline.filter_map(((at, event)) => {
    if event is :note(:shifted(shift)) { (at, shift.job, shift.to) } else { none }
  })

  expect shifts == [(52, 3, [2])]
  expect history.verdicts(lab) == [:untested, :passed, :passed, :passed, :passed]
}

test "a waiting pair isn't shifted back and forth until the deadline" {
  // The pixel and the moto come free in turn, each just after a later job has asked for it.
  var lab = lab_of("fold pixel moto", ["fold pixel|moto", "pixel", "moto"])
  lab.jobs[0].submitted_at = 5
  lab.jobs[1].ticks = 10
  for at in 1..=30 {
    model = if at % 2 == 1 { "pixel" } else { "moto" }
    lab.jobs.push(Job { name: "later", needs: [[model]], submitted_at: 10 * at })
  }

  expect play(Scenario { lab, deadline: 100 }, 1).verdicts(lab)[0] == :passed
}

test "if no message gets through, all is untested at the deadline" {
  lab = lab_of("a", ["a"])
  history = play(Scenario { lab, weather: Weather { loss: 100 }, deadline: 99 }, 1)
  expect history.verdicts(lab) == [:untested] and history.ended_at == 99
}

test "messages to and from a host that's cut off count as lost" {
  faults = Faults { cut_off: [(1, Spell { from: 5, until: 15 })] }
  expect play(Scenario { lab: lab_of("a", ["a"]), faults, deadline: 99 }, 1).messages_lost == 20
}

test "a run whose result is lost has still taken its letter" {
  faults = Faults {
    broken: [Broken { phone: 0, habit: :pattern("FP") }],
    cut_off: [(0, Spell { from: 10 })],
  }

  lab = lab_of("a", ["a"])
  history = play(Scenario { lab, faults, deadline: 500 }, 1)
  expect history.casebook.losses[0].size == 1 and history.verdicts(lab) == [:passed]
}

fn History.first_tick_of(self, is_wanted: fn(Event) -> Bool) -> Tick? {
  @timeline.first_where(((_, event)) => is_wanted(event)).map(((at, _)) => at)
}

test "a phone on probation can be booked, and is lent after its last round" {
  var lab = lab_of("a b", ["a|b", "a"])
  lab.probation = Probation { strikes: 1, rounds: 8 }
  lab.jobs[1].submitted_at = 35
  faults = Faults { bugs: [Bug { name: "t0" }] }
  history = play(Scenario { lab, faults, deadline: 500 }, 1)
  expect history.first_tick_of(event => event == :order(:check(0, 1))) == 30
  expect history.first_tick_of(event => event is :note(:booked(booking)) and booking.job == 1) == 36
  expect history.first_tick_of(event => event is :order(:connect(lease)) and lease.job == 1) == 70
}

test "once every job is an app failure, nobody waits for a suspect that's due back" {
  lab = Lab { ..lab_of("a a a", ["a"]), probation: Probation { strikes: 1, rounds: 8 } }
  faults = Faults { bugs: [Bug { name: "t0" }], unplugged: [(0, Spell { from: 40, until: 400 })] }
  history = play(Scenario { lab, faults, deadline: 500 }, 1)
  expect history.verdicts(lab) == [:app_failure]
    and history.states[0] == :away(:interrupted(:on_probation))
}

// What the rack does with its only phone, and when, if that's unplugged for these spells. The job
// is lent it at 3 and runs from 4 to 24, and a failure's reset runs from 25 to 30.
fn orders_despite_blips(spells: [(Tick, Tick)], broken: [Broken] = []) -> Text {
  var lab = Lab { ..lab_of("a", ["a"]), probation: Probation { strikes: 1, rounds: 2 } }
  lab.timing.blip = 3
  unplugged = spells.map(((from, until)) => (Size(0), Spell { from, until }))
  history = play(Scenario { lab, faults: Faults { broken, unplugged }, deadline: 500 }, 1)
  orders = history.timeline.filter_map(((at, event)) => match event {
    :order(:connect(_)) => "lend {at}"
    :order(:reset(_)) => "reset {at}"
    :order(:check(_, round)) => "round {try round} {at}"
    :order(:withdraw(_)) => "withdraw {at}"
    else => none
  })

  orders.join(", ")
}

test "a phone that's lent is reset after a blip, even before or after the run itself" {
  expect orders_despite_blips([(10, 12)]) == "lend 3, reset 12, lend 17"
  expect orders_despite_blips([(4, 6)]) == "lend 3, reset 6, lend 11"
  expect orders_despite_blips([(25, 27)]) == "lend 3, reset 27, lend 32"
}

test "a blip doesn't cut short the reset that a long absence called for" {
  expect orders_despite_blips([(0, 3)]) == "lend 5"  // The host has to hear, and answer.
  expect orders_despite_blips([(0, 4)]) == "reset 4, lend 9"
  expect orders_despite_blips([(0, 3), (2, 4)]) == "reset 4, lend 9"
  expect orders_despite_blips([(0, 4), (5, 6)]) == "reset 4, reset 6, lend 11"
}

test "a blip lets no suspect off, and brings no withdrawn phone back" {
  broken = [Broken { phone: 0, habit: :pattern("FPF") }]
  expect orders_despite_blips([(26, 28)], broken)
    == "lend 3, reset 25, reset 28, round 1 33, round 2 38, withdraw 43"
  expect orders_despite_blips([(36, 38)], broken)
    == "lend 3, reset 25, round 1 30, round 2 35, reset 38, round 1 43, withdraw 48"

  var lab = lab_of("a b", ["a", "b"])
  lab.timing.blip = 3
  lab.jobs[1].submitted_at = 60
  faults = Faults { broken: [Broken { phone: 0 }], unplugged: [(0, Spell { from: 50, until: 52 })] }
  expect play(Scenario { lab, faults, deadline: 500 }, 1).states == [:withdrawn, :ready]
}

test "an agenda has every job's next run and sets no work aside, however much news it misses" {
  set_time_limit(120s)
  seed = each(0..600)
  var rng = random.new(seed)
  Scenario { lab, faults, weather, .. } = match seed % 3 {
    0 => any_broken_scenario(edit rng)
    1 => any_flaky_scenario(edit rng)
    else => any_loose_scenario(edit rng)
  }

  var world = World {
    rack: Rack(lab),
    hosts: List<Host?>.filled_by(lab.hosts.size, _ => none),
    hardware: Hardware(lab, faults, random.stream(seed, 0)),
    to_rack: Network<Request>.new(weather, random.stream(seed, 1)),
    to_hosts: Network<Update>.new(weather, random.stream(seed, 2)),
    casebook: Casebook(lab),
  }

  var agenda = Agenda(lab), facts_read = 0
  gap = 1 + rng.below(1 + rng.below(30))
  for now in 0..250 {
    world.now = now
    world.step(lab, faults)
    if now % gap != 0 { continue }
    states = world.rack.pool.states
    board = world.rack.board
    snapshot = Snapshot { taken_at: now, live_hosts: [], states, board, leases: Map() }
    agenda.review(lab, world.casebook, snapshot, world.rack.pool.journal[facts_read..])
    facts_read = world.casebook.fact_count
    for job in 0..lab.jobs.size {
      slots = retry.runnable_slots(lab, states, world.casebook, job)
      expect agenda.next_kinds[job].map(kind => copy agenda.slots_of(kind)) == slots
      if slots is not none or board.bookings.has(job) { expect agenda.open_jobs.has(job) }
    }
  }
}
