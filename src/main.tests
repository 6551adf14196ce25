// These tests run the real main on a simulated machine.
import random
import server/scenarios { CommandResult, run_command, start_command }
import ./audit_report { audit_report }
import ./random_scenarios {
  any_flaky_scenario, any_harsh_scenario, any_loose_scenario, any_scenario, file_for,
}

const bank: [u8] = embed "../scenarios/bank.json"
const chain: [u8] = embed "../scenarios/chain.json"
const flaky: [u8] = embed "../scenarios/flaky.json"
const no_ipad = `{"hosts": ["ada"], "phones": [], "tests": [{"name": "a", "needs": [["iPad"]]}]}`

fn with_tool(scene: fn()) {
  scenarios.run(main, autostart: false, () => {
    scenarios.write_file("bank.json", bank)
    scenarios.write_file("chain.json", chain)
    scenarios.write_file("no-ipad.json", no_ipad)
    scenarios.write_file("bad.json", no_ipad.replace(`"ada"`, ""))
    scene()
  })
}

test "the exit code tells a pass, a bad build and missing coverage apart" with scenarios {
  with_tool(() => {
    expect run_command("chain.json").exit_code == 0
    expect run_command("bank.json").exit_code == 1
    expect run_command("no-ipad.json").exit_code == 3
  })
}

test "the printed report and the exit code match what the hardware did" with scenarios {
  set_time_limit(120s)
  with_tool(() => {
    var exit_codes = Set<Int>()
    for seed in 0..110 {
      var rng = random.new(seed)
      scenario = if seed >= 90 {
        any_loose_scenario(edit rng)
      } else if seed >= 60 {
        any_flaky_scenario(edit rng)
      } else if seed % 2 == 0 {
        any_scenario(edit rng)
      } else {
        any_harsh_scenario(edit rng)
      }

      scenarios.write_file("random.json", file_for(scenario))
      CommandResult { exit_code, stdout, stderr } = run_command("random.json --seed {seed}")
      expect stderr == ""
      _ = audit_report(scenario.lab, simulation.play(scenario, seed), stdout, exit_code)
      exit_codes.add(exit_code)
    }

    expect exit_codes.keys().sorted() == [0, 1, 3]
  })
}

test "a scenario that can't be read gets no report" with scenarios {
  with_tool(() => {
    expect run_command("x")
      == CommandResult { exit_code: 2, stderr: "phone-rack: \"x\": no such file or folder\n" }
    expect run_command("bad.json")
      == CommandResult { exit_code: 2, stderr: "phone-rack: \"hosts\": can't be empty\n" }
    expect run_command("bank.json --seed many").exit_code == 2
  })
}

test "the trace shows a chain of substitutes, and is followed by the same report" with scenarios {
  with_tool(() => {
    traced = run_command("chain.json --trace").stdout
    expect traced.lines().filter(line => line.starts_with("   21  ")) == [
      "   21  login [Fold or Pixel] shifts from fold to pixel",
      "   21  balance [Pixel or Moto] shifts from pixel to moto",
      "   21  bo books fold for split screen [Fold]",
    ]
    expect traced.ends_with("\n\n" + run_command("chain.json").stdout)
  })
}

test "the seed decides the run" with scenarios {
  with_tool(() => {
    first = run_command("bank.json --trace")
    expect run_command("bank.json --trace --seed 1") == first
    expect run_command("bank.json --trace --seed 2") != first
  })
}

test "a reader that goes away ends the tool with 141" with scenarios {
  with_tool(() => {
    process = start_command("chain.json")
    process.close_output()
    expect process.wait_for_exit(1m) == 141
  })
}

fn expect_report(scenario: Str, exit_code: u8, stdout: Str) {
  with_tool(() => {
    scenarios.write_file("s.json", scenario)
    expect run_command("s.json") == CommandResult { exit_code, stdout }
  })
}

fn expect_trace(scenario: Str, exit_code: u8, stdout: Str) {
  with_tool(() => {
    scenarios.write_file("s.json", scenario)
    expect run_command("s.json --trace") == CommandResult { exit_code, stdout }
  })
}

test "a run that's lost with its host is repeated on the same model" with scenarios {
  scenario = `
    {
      "hosts": ["ada", "bo"],
      "phones": [{"name": "fold", "model": "Fold"}, {"name": "px", "model": "Pixel"}],
      "tests": [{"name": "login", "needs": [["Fold", "Pixel"]]}],
      "faults": [
        {"kind": "bug", "test": "login", "model": "Fold"},
        {"kind": "cut_off", "host": "ada", "from": 10, "until": 60}
      ]
    }
    `

  expect_report(scenario, 1, """
    App failures (1)
      login [Fold or Pixel]:
        failed on fold (Fold); known good test: fold passed
        passed on px (Pixel)
        failed on fold (Fold); known good test: fold passed

    Finished at tick 126. The network lost 81 of 486 messages.
    FAILED: 0 of 1 combinations passed.

    """)
}

test "after a lost run, a test waits for a busy twin, though a substitute is idle" with scenarios {
  scenario = `
    {
      "hosts": ["ada"],
      "phones": [
        {"name": "f1", "model": "Fold"},
        {"name": "f2", "model": "Fold"},
        {"name": "px", "model": "Pixel"}
      ],
      "tests": [
        {"name": "soak", "needs": [["Fold"]], "ticks": 60},
        {"name": "login", "needs": [["Fold", "Pixel"]]}
      ],
      "faults": [{"kind": "unplugged", "phone": "f2", "from": 10}]
    }
    `

  expect_report(scenario, 0, """
    Passed (2)
      soak [Fold]: passed on f1 (Fold)
      login [Fold or Pixel]: passed on f1 (Fold)

    Device faults (1)
      f2 (Fold): unplugged

    Finished at tick 87. The network lost 0 of 175 messages.
    PASSED: 2 of 2 combinations passed.

    """)
}

test "a pass on a substitute names the model that gave no result" with scenarios {
  scenario = `
    {
      "hosts": ["ada"],
      "phones": [{"name": "fold", "model": "Fold"}, {"name": "px", "model": "Pixel"}],
      "tests": [{"name": "login", "needs": [["Fold", "Pixel"]]}],
      "faults": [
        {"kind": "bug", "test": "login", "model": "Fold"},
        {"kind": "unplugged", "phone": "fold", "from": 25}
      ]
    }
    `

  expect_report(scenario, 0, """
    Passed (1)
      login [Fold or Pixel]:
        passed on px (Pixel)
        no result on Fold

    Device faults (1)
      fold (Fold): unplugged

    Finished at tick 49. The network lost 0 of 99 messages.
    PASSED: 1 of 1 combinations passed.

    """)
}

test "a pair's lost models are named in the order of its needs" with scenarios {
  scenario = `
    {
      "hosts": ["ada"],
      "phones": [
        {"name": "fold", "model": "Fold"},
        {"name": "px", "model": "Pixel"},
        {"name": "ip", "model": "iPhone"}
      ],
      "tests": [{"name": "pay", "needs": [["Fold", "Pixel"], ["iPhone"]]}],
      "faults": [{"kind": "unplugged", "phone": "fold", "from": 10}]
    }
    `

  expect_report(scenario, 0, """
    Passed (1)
      pay [Fold or Pixel + iPhone]:
        passed on px (Pixel) + ip (iPhone)
        no result on Fold + iPhone

    Device faults (1)
      fold (Fold): unplugged

    Finished at tick 37. The network lost 0 of 75 messages.
    PASSED: 1 of 1 combinations passed.

    """)
}

test "places are left empty for a pair, which then makes the deadline" with scenarios {
  scenario = `
    {
      "hosts": ["ada"],
      "phones": [{"name": "px1", "model": "Pixel"}, {"name": "px2", "model": "Pixel"}],
      "tests": [
        {"name": "s0", "needs": [["Pixel"]], "ticks": 10},
        {"name": "s1", "needs": [["Pixel"]], "ticks": 20},
        {"name": "s2", "needs": [["Pixel"]], "ticks": 20},
        {"name": "s3", "needs": [["Pixel"]], "ticks": 20},
        {"name": "s4", "needs": [["Pixel"]], "ticks": 20},
        {"name": "s5", "needs": [["Pixel"]], "ticks": 20},
        {"name": "s6", "needs": [["Pixel"]], "ticks": 20},
        {"name": "s7", "needs": [["Pixel"]], "ticks": 20},
        {"name": "pay", "needs": [["Pixel"], ["Pixel"]], "submitted_at": 5}
      ],
      "deadline": 80
    }
    `

  expect_report(scenario, 3, """
    Passed (5)
      s0 [Pixel]: passed on px1 (Pixel)
      s1 [Pixel]: passed on px2 (Pixel)
      s2 [Pixel]: passed on px1 (Pixel)
      s3 [Pixel]: passed on px2 (Pixel)
      pay [Pixel + Pixel]: passed on px1 (Pixel) + px2 (Pixel)

    Untested (4)
      s4 [Pixel]: time ran out
      s5 [Pixel]: time ran out
      s6 [Pixel]: time ran out
      s7 [Pixel]: time ran out

    Ran out of time at tick 80. The network lost 0 of 161 messages.
    INCOMPLETE: 5 of 9 combinations passed.

    """)
}

test "no place is left empty for a pair that the phones in service can't run" with scenarios {
  scenario = `
    {
      "hosts": ["ada"],
      "phones": [{"name": "px1", "model": "Pixel"}, {"name": "px2", "model": "Pixel"}],
      "tests": [
        {"name": "s0", "needs": [["Pixel"]], "ticks": 10},
        {"name": "s1", "needs": [["Pixel"]], "ticks": 20},
        {"name": "s2", "needs": [["Pixel"]], "ticks": 20},
        {"name": "pay", "needs": [["Pixel"], ["Pixel"]], "submitted_at": 5}
      ],
      "faults": [{"kind": "unplugged", "phone": "px2"}]
    }
    `

  expect_report(scenario, 3, """
    Passed (3)
      s0 [Pixel]: passed on px1 (Pixel)
      s1 [Pixel]: passed on px1 (Pixel)
      s2 [Pixel]: passed on px1 (Pixel)

    Device faults (1)
      px2 (Pixel): unplugged

    Untested (1)
      pay [Pixel + Pixel]: px2 is unplugged

    Finished at tick 59. The network lost 0 of 119 messages.
    INCOMPLETE: 3 of 4 combinations passed.

    """)
}

test "a pair's bug is found, though single tests would last past the deadline" with scenarios {
  singles = List<Text>.filled_by(40, at => {
    "\{\"name\": \"s{at}\", \"needs\": [[\"Pixel\"]], \"ticks\": {10 + at % 5 * 7}}"
  })

  scenario = `
    {
      "hosts": ["ada", "bo"],
      "phones": [{"name": "px1", "model": "Pixel"}, {"name": "px2", "model": "Pixel"}],
      "tests": [SINGLES, {"name": "pay", "needs": [["Pixel"], ["Pixel"]], "submitted_at": 5}],
      "faults": [{"kind": "bug", "test": "pay"}],
      "deadline": 300
    }
    `

  expect_bug_found_in("pay [Pixel + Pixel]", scenario.replace("SINGLES", singles.join(", ")))
}

test "a dead host isn't reported as a short deadline" with scenarios {
  scenario = `
    {
      "hosts": ["ada"],
      "phones": [{"name": "fold", "model": "Fold"}, {"name": "px", "model": "Pixel"}],
      "tests": [
        {"name": "login", "needs": [["Fold", "Pixel"]]},
        {"name": "tablet", "needs": [["iPad"]]}
      ],
      "faults": [{"kind": "crashed", "host": "ada", "from": 10}],
      "deadline": 100
    }
    `

  expect_report(scenario, 3, """
    Untested (2)
      login [Fold or Pixel]: no host is answering
      tablet [iPad]: the rack doesn't have the phones for it

    Ran out of time at tick 100. The network lost 0 of 50 messages.
    INCOMPLETE: 0 of 2 combinations passed.

    """)
}

test "a failure on a bad phone doesn't answer a lost run" with scenarios {
  scenario = `
    {
      "hosts": ["ada"],
      "phones": [
        {"name": "f1", "model": "Fold"},
        {"name": "f2", "model": "Fold"},
        {"name": "px", "model": "Pixel"}
      ],
      "tests": [{"name": "login", "needs": [["Fold", "Pixel"]]}],
      "faults": [
        {"kind": "unplugged", "phone": "f1", "from": 10},
        {"kind": "broken", "phone": "f2"}
      ]
    }
    `

  expect_report(scenario, 0, """
    Passed (1)
      login [Fold or Pixel]:
        failed on f2 (Fold); known good test: f2 failed
        passed on px (Pixel)
        no result on Fold

    Device faults (2)
      f1 (Fold): unplugged
      f2 (Fold): withdrawn, after it failed the known good test

    Finished at tick 58. The network lost 0 of 117 messages.
    PASSED: 1 of 1 combinations passed.

    """)
}

test "a fault with both a pattern and a chance is refused" with scenarios {
  scenario = `
    {
      "hosts": ["ada"],
      "phones": [{"name": "px", "model": "Pixel"}],
      "tests": [{"name": "login", "needs": [["Pixel"]]}],
      "faults": [{"kind": "broken", "phone": "px", "pattern": "FP", "chance": 100}]
    }
    `

  with_tool(() => {
    scenarios.write_file("s.json", scenario)
    stderr = "phone-rack: faults[0]: give a pattern or a chance, not both\n"
    expect run_command("s.json") == CommandResult { exit_code: 2, stderr }
  })
}

test "a flaky phone is withdrawn at the first round that it fails" with scenarios {
  scenario = `
    {
      "hosts": ["ada"],
      "phones": [
        {"name": "px1", "model": "Pixel"},
        {"name": "px2", "model": "Pixel"},
        {"name": "ip", "model": "iPhone"}
      ],
      "tests": [{"name": "pay", "needs": [["Pixel"], ["iPhone"]]}],
      "faults": [{"kind": "broken", "phone": "px1", "pattern": "FPPF"}],
      "probation": {"strikes": 1, "rounds": 4}
    }
    `

  expect_report(scenario, 0, """
    Passed (1)
      pay [Pixel + iPhone]:
        failed on px1 (Pixel) + ip (iPhone); known good test: px1 failed round 3 of 4, ip passed 4 rounds
        passed on px2 (Pixel) + ip (iPhone)

    Device faults (1)
      px1 (Pixel): withdrawn, after it failed the known good test

    Finished at tick 72. The network lost 0 of 145 messages.
    PASSED: 1 of 1 combinations passed.

    """)
}

test "a probation that's cut short begins again" with scenarios {
  scenario = `
    {
      "hosts": ["ada"],
      "phones": [{"name": "fold", "model": "Fold"}],
      "tests": [{"name": "split", "needs": [["Fold"]]}],
      "faults": [
        {"kind": "bug", "test": "split"},
        {"kind": "unplugged", "phone": "fold", "from": 70, "until": 80}
      ],
      "probation": {"strikes": 2, "rounds": 4}
    }
    `

  expect_report(scenario, 1, """
    App failures (1)
      split [Fold]:
        failed on fold (Fold); known good test: fold passed
        failed on fold (Fold); known good test: fold passed 4 rounds

    Finished at tick 105. The network lost 0 of 211 messages.
    FAILED: 0 of 1 combinations passed.

    """)
}

test "a test that fails elsewhere too is no strike against a phone" with scenarios {
  scenario = `
    {
      "hosts": ["ada"],
      "phones": [{"name": "px1", "model": "Pixel"}, {"name": "px2", "model": "Pixel"}],
      "tests": [{"name": "login", "needs": [["Pixel"]]}],
      "faults": [{"kind": "bug", "test": "login"}],
      "probation": {"strikes": 1, "rounds": 4}
    }
    `

  expect_report(scenario, 1, """
    App failures (1)
      login [Pixel]:
        failed on px1 (Pixel); known good test: px1 passed 4 rounds
        failed on px2 (Pixel); known good test: px2 passed

    Finished at tick 59. The network lost 0 of 119 messages.
    FAILED: 0 of 1 combinations passed.

    """)
}

test "an earlier failure is cleared when its phone is withdrawn" with scenarios {
  expect_report(flaky.utf8_lossy(), 0, """
    Passed (2)
      login [Pixel]:
        failed on px1 (Pixel); known good test: px1 passed; withdrawn later: px1
        passed on px2 (Pixel)
      balance [Pixel]:
        failed on px1 (Pixel); known good test: px1 failed round 2 of 4
        passed on px2 (Pixel)

    Device faults (1)
      px1 (Pixel): withdrawn, after it failed the known good test

    Finished at tick 107. The network lost 0 of 215 messages.
    PASSED: 2 of 2 combinations passed.

    """)
}

test "a pass on a substitute doesn't clear a failure in doubt" with scenarios {
  scenario = `
    {
      "hosts": ["ada"],
      "phones": [{"name": "fold", "model": "Fold"}, {"name": "px", "model": "Pixel"}],
      "tests": [{"name": "login", "needs": [["Fold", "Pixel"]]}],
      "faults": [{"kind": "broken", "phone": "fold", "pattern": "FP"}],
      "probation": {"strikes": 2, "rounds": 4}
    }
    `

  expect_report(scenario, 3, """
    Device faults (1)
      fold (Fold): withdrawn, after it failed the known good test

    Inconclusive (1)
      login [Fold or Pixel]:
        failed on fold (Fold); known good test: fold passed; withdrawn later: fold
        passed on px (Pixel)
        failed on fold (Fold); known good test: fold failed round 2 of 4

    Finished at tick 88. The network lost 0 of 177 messages.
    INCOMPLETE: 0 of 1 combinations passed.

    """)
}

test "an app failure is taken back, and the test runs again" with scenarios {
  scenario = `
    {
      "hosts": ["ada"],
      "phones": [{"name": "f1", "model": "Fold"}, {"name": "f2", "model": "Fold"}],
      "tests": [
        {"name": "split", "needs": [["Fold"]]},
        {"name": "unfold", "needs": [["Fold"]], "submitted_at": 70}
      ],
      "faults": [
        {"kind": "broken", "phone": "f1", "pattern": "FP"},
        {"kind": "unplugged", "phone": "f2", "until": 80}
      ],
      "probation": {"strikes": 3, "rounds": 4}
    }
    `

  expect_report(scenario, 0, """
    Passed (2)
      split [Fold]:
        failed on f1 (Fold); known good test: f1 passed; withdrawn later: f1
        failed on f1 (Fold); known good test: f1 passed; withdrawn later: f1
        passed on f2 (Fold)
      unfold [Fold]:
        failed on f1 (Fold); known good test: f1 failed round 2 of 4
        passed on f2 (Fold)

    Device faults (1)
      f1 (Fold): withdrawn, after it failed the known good test

    Finished at tick 139. The network lost 0 of 279 messages.
    PASSED: 2 of 2 combinations passed.

    """)
}

test "an idle phone that's back after a blip isn't reset" with scenarios {
  scenario = `
    {
      "hosts": ["ada"],
      "phones": [{"name": "fold", "model": "Fold"}],
      "tests": [{"name": "split", "needs": [["Fold"]], "submitted_at": 15}],
      "faults": [{"kind": "unplugged", "phone": "fold", "from": 10, "until": 12}],
      "timing": {"reset": 60, "blip": 3},
      "deadline": 80
    }
    `

  expect_trace(scenario, 0, """
        0  ada boots
       10  fold is unplugged
       12  fold is plugged in
       16  ada books fold for split [Fold]
       16  rack lends fold to ada
       17  ada starts split on fold
       37  split on fold has passed
       38  rack records split on fold

    Passed (1)
      split [Fold]: passed on fold (Fold)

    Finished at tick 38. The network lost 0 of 77 messages.
    PASSED: 1 of 1 combinations passed.

    """)
}

test "an absence of just blip ticks is a blip" with scenarios {
  scenario = `
    {
      "hosts": ["ada"],
      "phones": [{"name": "fold", "model": "Fold"}],
      "tests": [{"name": "split", "needs": [["Fold"]], "submitted_at": 11}],
      "faults": [{"kind": "unplugged", "phone": "fold", "from": 10, "until": 13}],
      "timing": {"reset": 60, "blip": 3}
    }
    `

  expect_report(scenario, 0, """
    Passed (1)
      split [Fold]: passed on fold (Fold)

    Finished at tick 37. The network lost 0 of 75 messages.
    PASSED: 1 of 1 combinations passed.

    """)
}

test "an absence of one tick more costs a reset" with scenarios {
  scenario = `
    {
      "hosts": ["ada"],
      "phones": [{"name": "fold", "model": "Fold"}],
      "tests": [{"name": "split", "needs": [["Fold"]], "submitted_at": 11}],
      "faults": [{"kind": "unplugged", "phone": "fold", "from": 10, "until": 14}],
      "timing": {"reset": 60, "blip": 3}
    }
    `

  expect_report(scenario, 0, """
    Passed (1)
      split [Fold]: passed on fold (Fold)

    Finished at tick 96. The network lost 0 of 193 messages.
    PASSED: 1 of 1 combinations passed.

    """)
}

test "faults that touch make one absence" with scenarios {
  scenario = `
    {
      "hosts": ["ada"],
      "phones": [{"name": "fold", "model": "Fold"}],
      "tests": [{"name": "split", "needs": [["Fold"]], "submitted_at": 20}],
      "faults": [
        {"kind": "unplugged", "phone": "fold", "from": 10, "until": 12},
        {"kind": "unplugged", "phone": "fold", "from": 12, "until": 14}
      ],
      "timing": {"reset": 60, "blip": 3}
    }
    `

  expect_report(scenario, 0, """
    Passed (1)
      split [Fold]: passed on fold (Fold)

    Finished at tick 96. The network lost 0 of 193 messages.
    PASSED: 1 of 1 combinations passed.

    """)
}

test "absences that are close together are each judged alone" with scenarios {
  scenario = `
    {
      "hosts": ["ada"],
      "phones": [{"name": "fold", "model": "Fold"}],
      "tests": [
        {"name": "login", "needs": [["Fold"]]},
        {"name": "split", "needs": [["Fold"]], "submitted_at": 50}
      ],
      "faults": [
        {"kind": "unplugged", "phone": "fold", "from": 30, "until": 33},
        {"kind": "unplugged", "phone": "fold", "from": 34, "until": 37}
      ],
      "timing": {"reset": 60, "blip": 3}
    }
    `

  expect_report(scenario, 0, """
    Passed (2)
      login [Fold]: passed on fold (Fold)
      split [Fold]: passed on fold (Fold)

    Finished at tick 73. The network lost 0 of 147 messages.
    PASSED: 2 of 2 combinations passed.

    """)
}

test "a waiting test loses its place in a blip" with scenarios {
  scenario = `
    {
      "hosts": ["ada"],
      "phones": [{"name": "px", "model": "Pixel"}, {"name": "fold", "model": "Fold"}],
      "tests": [
        {"name": "soak", "needs": [["Pixel"]], "ticks": 30},
        {"name": "pay", "needs": [["Pixel"], ["Fold"]], "submitted_at": 5}
      ],
      "faults": [{"kind": "unplugged", "phone": "fold", "from": 10, "until": 12}],
      "timing": {"reset": 60, "blip": 3}
    }
    `

  expect_trace(scenario, 0, """
        0  ada boots
        3  ada books px for soak [Pixel]
        3  rack lends px to ada
        4  ada starts soak on px
        6  ada books px + fold for pay [Pixel + Fold]
       10  fold is unplugged
       10  pay [Pixel + Fold] loses its place
       12  fold is plugged in
       14  ada books px + fold for pay [Pixel + Fold]
       34  soak on px has passed
       35  rack records soak on px
       35  rack lends px + fold to ada
       36  ada starts pay on px + fold
       56  pay on px + fold has passed
       57  rack records pay on px + fold

    Passed (2)
      soak [Pixel]: passed on px (Pixel)
      pay [Pixel + Fold]: passed on px (Pixel) + fold (Fold)

    Finished at tick 57. The network lost 0 of 115 messages.
    PASSED: 2 of 2 combinations passed.

    """)
}

test "with a blip of 0, the shortest absence costs a reset" with scenarios {
  scenario = `
    {
      "hosts": ["ada"],
      "phones": [{"name": "fold", "model": "Fold"}],
      "tests": [{"name": "split", "needs": [["Fold"]], "submitted_at": 15}],
      "faults": [{"kind": "unplugged", "phone": "fold", "from": 10, "until": 11}],
      "timing": {"reset": 60, "blip": 0},
      "deadline": 80
    }
    `

  expect_report(scenario, 3, """
    Untested (1)
      split [Fold]: time ran out

    Ran out of time at tick 80. The network lost 0 of 161 messages.
    INCOMPLETE: 0 of 1 combinations passed.

    """)
}

test "a negative blip is refused" with scenarios {
  scenario = `
    {
      "hosts": ["ada"],
      "phones": [{"name": "fold", "model": "Fold"}],
      "tests": [{"name": "split", "needs": [["Fold"]], "submitted_at": 15}],
      "faults": [],
      "timing": {"reset": 60, "blip": -1}
    }
    `

  with_tool(() => {
    scenarios.write_file("s.json", scenario)
    expect run_command("s.json")
      == CommandResult { exit_code: 2, stderr: "phone-rack: \"timing.blip\": must be at least 0\n" }
  })
}

test "a failure on a broken phone is retried on a twin, even a busy one" with scenarios {
  scenario = `
    {
      "hosts": ["ada"],
      "phones": [
        {"name": "fold1", "model": "Fold"},
        {"name": "fold2", "model": "Fold"},
        {"name": "px1", "model": "Pixel"},
        {"name": "px2", "model": "Pixel"}
      ],
      "tests": [
        {"name": "login", "needs": [["Fold", "Pixel"]]},
        {"name": "split", "needs": [["Fold"]], "submitted_at": 20},
        {"name": "unfold", "needs": [["Fold"]], "submitted_at": 20},
        {"name": "rotate", "needs": [["Fold"]], "submitted_at": 20}
      ],
      "faults": [
        {"kind": "bug", "test": "login", "model": "Fold"},
        {"kind": "broken", "phone": "fold1"}
      ]
    }
    `

  expect_report(scenario, 1, """
    Passed (3)
      split [Fold]: passed on fold2 (Fold)
      unfold [Fold]: passed on fold2 (Fold)
      rotate [Fold]: passed on fold2 (Fold)

    App failures (1)
      login [Fold or Pixel]:
        failed on fold1 (Fold); known good test: fold1 failed
        failed on fold2 (Fold); known good test: fold2 passed
        passed on px1 (Pixel)
        failed on fold2 (Fold); known good test: fold2 passed

    Device faults (1)
      fold1 (Fold): withdrawn, after it failed the known good test

    Finished at tick 167. The network lost 0 of 335 messages.
    FAILED: 3 of 4 combinations passed.

    """)
}

test "a broken partner doesn't hide a bug on the good phone's model" with scenarios {
  scenario = `
    {
      "hosts": ["ada"],
      "phones": [
        {"name": "fold", "model": "Fold"},
        {"name": "px", "model": "Pixel"},
        {"name": "ip1", "model": "iPhone"},
        {"name": "ip2", "model": "iPhone"}
      ],
      "tests": [{"name": "pay", "needs": [["Fold", "Pixel"], ["iPhone"]]}],
      "faults": [
        {"kind": "bug", "test": "pay", "model": "Fold"},
        {"kind": "broken", "phone": "ip1"}
      ]
    }
    `

  expect_report(scenario, 1, """
    App failures (1)
      pay [Fold or Pixel + iPhone]:
        failed on fold (Fold) + ip1 (iPhone); known good test: fold passed, ip1 failed
        passed on px (Pixel) + ip2 (iPhone)
        failed on fold (Fold) + ip2 (iPhone); known good test: fold passed, ip2 passed
        failed on fold (Fold) + ip2 (iPhone); known good test: fold passed, ip2 passed

    Device faults (1)
      ip1 (iPhone): withdrawn, after it failed the known good test

    Finished at tick 115. The network lost 0 of 231 messages.
    FAILED: 0 of 1 combinations passed.

    """)
}

test "if a broken partner's model is gone, the other is still tried again" with scenarios {
  scenario = `
    {
      "hosts": ["ada"],
      "phones": [
        {"name": "fold", "model": "Fold"},
        {"name": "px", "model": "Pixel"},
        {"name": "ip", "model": "iPhone"},
        {"name": "se", "model": "SE"}
      ],
      "tests": [{"name": "pay", "needs": [["Fold", "Pixel"], ["iPhone", "SE"]]}],
      "faults": [{"kind": "broken", "phone": "ip"}]
    }
    `

  expect_report(scenario, 0, """
    Passed (1)
      pay [Fold or Pixel + iPhone or SE]:
        failed on fold (Fold) + ip (iPhone); known good test: fold passed, ip failed
        passed on px (Pixel) + se (SE)
        passed on fold (Fold) + se (SE)
        no result on Fold + iPhone

    Device faults (1)
      ip (iPhone): withdrawn, after it failed the known good test

    Finished at tick 73. The network lost 0 of 147 messages.
    PASSED: 1 of 1 combinations passed.

    """)
}

test "a pass on a substitute names the model of a broken phone" with scenarios {
  scenario = `
    {
      "hosts": ["ada"],
      "phones": [{"name": "fold", "model": "Fold"}, {"name": "px", "model": "Pixel"}],
      "tests": [{"name": "login", "needs": [["Fold", "Pixel"]]}],
      "faults": [{"kind": "broken", "phone": "fold"}]
    }
    `

  expect_report(scenario, 0, """
    Passed (1)
      login [Fold or Pixel]:
        failed on fold (Fold); known good test: fold failed
        passed on px (Pixel)
        no result on Fold

    Device faults (1)
      fold (Fold): withdrawn, after it failed the known good test

    Finished at tick 49. The network lost 0 of 99 messages.
    PASSED: 1 of 1 combinations passed.

    """)
}

test "a pass names the model whose retry the deadline cut short" with scenarios {
  scenario = `
    {
      "hosts": ["ada"],
      "phones": [
        {"name": "f1", "model": "Fold"},
        {"name": "f2", "model": "Fold"},
        {"name": "px", "model": "Pixel"}
      ],
      "tests": [{"name": "login", "needs": [["Fold", "Pixel"]]}],
      "faults": [
        {"kind": "bug", "test": "login", "model": "Fold"},
        {"kind": "broken", "phone": "f1"},
        {"kind": "unplugged", "phone": "f2", "from": 0, "until": 30}
      ],
      "timing": {"check": 30},
      "deadline": 65
    }
    `

  expect_report(scenario, 0, """
    Passed (1)
      login [Fold or Pixel]:
        failed on f1 (Fold); known good test: f1 failed
        passed on px (Pixel)
        no result on Fold

    Device faults (1)
      f1 (Fold): withdrawn, after it failed the known good test

    Ran out of time at tick 65. The network lost 0 of 131 messages.
    PASSED: 1 of 1 combinations passed.

    """)
}

// That many copies of an entry of `tests`.
fn queue_of(count: Size, entry: Str) -> Text { List<Text>.filled(count, entry).join(", ") }

fn expect_bug_found_in(heading: Str, scenario: Str) {
  with_tool(() => {
    scenarios.write_file("s.json", scenario)
    ran = run_command("s.json")
    expect ran.exit_code == 1 and ran.stdout.contains("App failures (1)\n  {heading}:\n")
  })
}

test "later tests don't starve a pair while pairs queue for other phones" with scenarios {
  scenario = `
    {
      "hosts": ["ada"],
      "phones": [
        {"name": "fold", "model": "Fold"},
        {"name": "ip", "model": "iPhone"},
        {"name": "px1", "model": "Pixel"},
        {"name": "px2", "model": "Pixel"}
      ],
      "tests": [
        {"name": "approve", "needs": [["Pixel"], ["Pixel"]], "submitted_at": 5},
        {"name": "warm up", "needs": [["Pixel"]], "ticks": 10},
        PAYMENTS,
        LOGINS
      ],
      "faults": [{"kind": "bug", "test": "approve"}],
      "deadline": 300
    }
    `

  payments = queue_of(20, `{"name": "pay", "needs": [["Fold"], ["iPhone"]]}`)
  logins = queue_of(40, `{"name": "login", "needs": [["Pixel"]]}`)
  filled = scenario.replace("PAYMENTS", payments).replace("LOGINS", logins)
  expect_bug_found_in("approve [Pixel + Pixel]", filled)
}

test "a queue of pairs for the only Fold doesn't idle every Pixel" with scenarios {
  scenario = `
    {
      "hosts": ["ada"],
      "phones": [
        {"name": "fold", "model": "Fold"},
        {"name": "px1", "model": "Pixel"},
        {"name": "px2", "model": "Pixel"},
        {"name": "px3", "model": "Pixel"}
      ],
      "tests": [PAYMENTS, {"name": "login", "needs": [["Pixel"]], "submitted_at": 5}],
      "faults": [{"kind": "bug", "test": "login"}],
      "deadline": 150
    }
    `

  payments = queue_of(20, `{"name": "pay", "needs": [["Fold"], ["Pixel"]]}`)
  expect_bug_found_in("login [Pixel]", scenario.replace("PAYMENTS", payments))
}

test "a steady stream of later tests doesn't keep a booked test from starting" with scenarios {
  scenario = `
    {
      "hosts": ["ada"],
      "phones": [
        {"name": "fold", "model": "Fold"},
        {"name": "px1", "model": "Pixel"},
        {"name": "px2", "model": "Pixel"}
      ],
      "tests": [{"name": "pay", "needs": NEEDS, "submitted_at": 35}, LOGINS],
      "faults": [{"kind": "bug", "test": "pay"}],
      "deadline": 300
    }
    `

  (needs, heading) = each((`[["Fold"], ["Pixel"]]`, "Fold + Pixel"), (`[["Pixel"]]`, "Pixel"))
  login = `{"name": "login", "needs": [["Pixel"]], "ticks": 17, "submitted_at": TICK}`
  logins = List<Text>.filled_by(40, at => login.replace("TICK", "{10 * (at + 1)}")).join(", ")
  expect_bug_found_in("pay [{heading}]", scenario.replace("NEEDS", needs).replace("LOGINS", logins))
}
