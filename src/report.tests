import random
import ./faults { Broken, Bug, Faults, Spell }
import ./lab { Probation }
import ./network { Weather }
import ./samples { lab_of }
import ./simulation { Scenario, play }

fn report_on(lab: Lab, faults: Faults, deadline: Size = 1000) -> Text {
  write(lab, play(Scenario { lab, faults, deadline }, 1))
}

test "app failures, device faults and untested combinations are kept apart" {
  lab = lab_of("fold pixel pixel moto flip", ["pixel|nokia", "pixel", "fold moto", "nokia", "flip"])
  faults = Faults {
    bugs: [Bug { name: "t1" }],
    broken: [Broken { phone: 0 }],
    unplugged: [(4, Spell { from: 10 })],
  }

  expect report_on(lab, faults) == """
    Passed (1)
      t0 [pixel or nokia]: passed on p2 (pixel)

    App failures (1)
      t1 [pixel]:
        failed on p1 (pixel); known good test: p1 passed
        failed on p2 (pixel); known good test: p2 passed

    Device faults (2)
      p0 (fold): withdrawn, after it failed the known good test
      p4 (flip): unplugged

    Untested (3)
      t2 [fold + moto]:
        failed on p0 (fold) + p3 (moto); known good test: p0 failed, p3 passed
        p0 is withdrawn
      t3 [nokia]: the rack doesn't have the phones for it
      t4 [flip]: p4 is unplugged

    Finished at tick 60. The network lost 0 of 242 messages.
    FAILED: 1 of 5 combinations passed.

    """
}

test "a failure on a phone that left before its known good test is inconclusive" {
  faults = Faults { broken: [Broken { phone: 0 }], unplugged: [(0, Spell { from: 28 })] }
  expect report_on(lab_of("pixel pixel", ["pixel"]), faults) == """
    Device faults (1)
      p0 (pixel): unplugged, with its known good test still to run

    Inconclusive (1)
      t0 [pixel]:
        failed on p0 (pixel); known good test: p0 not run
        passed on p1 (pixel)

    Finished at tick 49. The network lost 0 of 198 messages.
    INCOMPLETE: 0 of 1 combinations passed.

    """
}

test "a run that the deadline cuts short isn't a pass" {
  expect report_on(lab_of("pixel", ["pixel"]), Faults {}, deadline: 20) == """
    Untested (1)
      t0 [pixel]: time ran out

    Ran out of time at tick 20. The network lost 0 of 82 messages.
    INCOMPLETE: 0 of 1 combinations passed.

    """
}

test "time doesn't run out in a wait for a phone that can't return" {
  spell = (Size(0), Spell { from: 50, until: 2000 })
  faults = each(
    Faults { broken: [Broken { phone: 0 }], unplugged: [spell] },
    Faults { unplugged: [(0, Spell { from: 10 }), spell] },
  )

  lab = lab_of("pixel", ["pixel"])
  expect report_on(lab, faults).contains("\nFinished at tick")
}

test "an untested job blames the hosts just when none has been heard for too long" {
  var rng = random.new(each(0..1000))
  var lab = lab_of("pixel", ["pixel"]), faults = Faults {}
  lab.jobs[0].ticks = 100
  lab.timing.silence = rng.between(1, 10)
  for host in 0..lab.hosts.size {
    for _ in 0..rng.between(1, 2) {
      from = rng.below(1 + rng.below(20))
      spell = Spell {
        from,
        until: if rng.below(2) == 0 { none } else { from + rng.between(1, 20) },
      }

      edit spells = if rng.below(2) == 0 { faults.crashed } else { faults.cut_off }
      spells.push((host, spell))
    }
  }

  // A host that's up and in touch speaks at every tick, and is heard at the next or never.
  weather = Weather { loss: if rng.below(10) == 0 { 100 } else { 0 } }
  deadline = rng.below(30)
  var heard_at = 0
  for tick in 0..deadline {
    for host in 0..lab.hosts.size {
      is_lost =
        weather.loss == 100 or faults.is_crashed(host, tick) or faults.is_cut_off(host, tick)
      if not is_lost { heard_at = tick + 1 }
    }
  }

  is_silent = deadline - heard_at > lab.timing.silence
  printed = write(lab, play(Scenario { lab, faults, weather, deadline }, 1))
  expect printed.lines()[1]
    == "  t0 [pixel]: " + (if is_silent { "no host is answering" } else { "time ran out" })
}

test "a probation that's unfinished counts as not run" {
  lab = Lab { ..lab_of("pixel", ["pixel"]), probation: Probation { strikes: 1, rounds: 8 } }
  faults = Faults { bugs: [Bug { name: "t0" }], unplugged: [(0, Spell { from: 60 })] }
  unfinished = "Inconclusive (1)\n  t0 [pixel]: failed on p0 (pixel); known good test: p0 not run\n"
  expect report_on(lab, faults, deadline: 59).starts_with(unfinished)
  expect report_on(lab, faults)
    .contains("unplugged, with its known good test still to run\n\n{unfinished}")
}
