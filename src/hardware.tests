import ./faults { Broken, Bug, Pattern, Spell }
import ./samples { lab_of }

const lease = Lease { job: 0, host: 0, phones: [0, 1], granted_at: 0 }

fn hardware_with(faults: Faults) -> Hardware {
  Hardware(lab_of("fold pixel moto", ["fold pixel"]), faults, random.new(1))
}

// All that happens in the next 30 ticks, and when.
fn Hardware.watch(edit self) -> List<(Int, Happening)> {
  var seen = List<(Int, Happening)>()
  for now in 1..=30 {
    for happening in @advance(now) { seen.push((now, happening)) }
  }

  seen
}

fn run_with(faults: Faults) -> List<(Int, Happening)> {
  var hardware = hardware_with(faults)
  expect hardware.obey(:connect(lease), 0) is none and hardware.start(lease, 0) == :started(lease)
  hardware.watch()
}

test "a run fails for a bug or a broken phone that it meets" {
  faults = each(
    Faults { bugs: [Bug { name: "t0" }] },
    Faults { bugs: [Bug { name: "t0", model: "pixel" }] },
    Faults { broken: [Broken { phone: 1, from: 20 }] },
  )
  expect run_with(faults) == [(20, :finished(lease, :failed))]
}

test "a run passes if the faults are elsewhere" {
  bugs = [Bug { name: "t1" }, Bug { name: "t0", model: "moto" }, Bug { name: "t0", chance: 0 }]
  broken = [Broken { phone: 2 }, Broken { phone: 1, from: 21 }]
  expect run_with(Faults { bugs, broken }) == [(20, :finished(lease, :passed))]
}

test "a run stops when its host crashes or a phone is unplugged" {
  expect run_with(Faults { crashed: [(0, Spell { from: 20 })] }) == [(20, :aborted(lease))]
  expect run_with(Faults { unplugged: [(1, Spell { from: 3, until: 7 })] })
    == [(3, :aborted(lease)), (3, :signal(1, :unplugged)), (7, :signal(1, :plugged_in))]
}

test "a host can't start or carry on once its lease is disconnected" {
  var hardware = hardware_with(Faults {})
  _ = hardware.obey(:connect(lease), 0)
  expect hardware.start(Lease { ..lease, granted_at: 5 }, 0) is none
  _ = hardware.start(lease, 0)
  expect hardware.obey(:disconnect(lease, :interrupted), 0) == :aborted(lease)
  expect hardware.start(lease, 0) is none and hardware.watch().is_empty()
}

test "the known good test fails only on a broken phone, and has no result on one that vanishes" {
  var hardware = hardware_with(Faults {
    bugs: [Bug { name: "t0" }],
    broken: [Broken { phone: 1 }],
    unplugged: [(2, Spell { from: 5 })],
  })

  for phone in 0..3 { _ = hardware.obey(:check(phone, none), 0) }
  expect hardware.watch().map(((_, happening)) => happening)
    == [:signal(0, :checked(:passed)), :signal(1, :checked(:failed)), :signal(2, :unplugged)]
}

// Begins a run (r) or phone 0's known good test (c) every 30 ticks, and spells out how they end.
fn outcomes_of(steps: Str, faults: Faults) -> Text {
  var hardware = hardware_with(faults), letters = ""
  for at, step in steps.bytes {
    start = 30 * at
    _ = hardware.obey(if step == 'r' { :connect(lease) } else { :check(0, none) }, start)
    if step == 'r' { _ = hardware.start(lease, start) }
    for now in start + 1..=start + 30 {
      for happening in hardware.advance(now) {
        if happening is :finished(_, outcome) | :signal(_, :checked(outcome)) {
          letters.add(if outcome is :failed { "F" } else { "P" })
        }
      }
    }
  }

  letters
}

fn flaky(phone: PhoneId, pattern: Pattern, from: Tick = 0) -> Broken {
  Broken { phone, habit: :pattern(pattern), from }
}

test "runs and known good tests take a pattern's letters in turn, once it has begun" {
  expect outcomes_of("rcrrccr", Faults { broken: [flaky(0, "FPP"), flaky(2, "F")] }) == "FPPFPPF"
  expect outcomes_of("rrrr", Faults { broken: [flaky(0, "FP", from: 50)] }) == "PFPF"
  expect outcomes_of("rrrr", Faults { broken: [flaky(0, "FP", from: 51)] }) == "PPFP"
}

test "a run takes a letter from every pattern on its phones, even if it fails anyway" {
  expect outcomes_of("rrrr", Faults { broken: [flaky(0, "FPPP"), flaky(each(0, 1), "FPF")] })
    == "FPFF"
  expect outcomes_of("rcc", Faults { broken: [Broken { phone: 1 }, flaky(0, "PF")] }) == "FFP"
  expect outcomes_of("rcc", Faults { broken: [flaky(0, "PF")], bugs: [Bug { name: "t0" }] })
    == "FFP"
}

test "a run or known good test that's interrupted takes no letter" {
  (steps, from) = each(("rrr", 20), ("ccc", 5))
  unplugged = [(Size(0), Spell { from, until: 25 })]
  expect outcomes_of(steps, Faults { broken: [flaky(0, "FP")], unplugged }) == "FP"
}
