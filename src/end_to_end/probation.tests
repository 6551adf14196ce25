// What the command prints when probation is on.
import server/scenarios
import ../main { exits_with, run_on }

const flaky: [u8] = embed "../../scenarios/flaky.json"

test "a flaky phone is withdrawn at the first round that it fails" with scenarios {
  scenario = `
    {
      "hosts": ["ada"],
      "phones": [
        {"name": "px1", "model": "Pixel"},
        {"name": "px2", "model": "Pixel"},
        {"name": "ip", "model": "iPhone"}
      ],
      "tests": [{"name": "pay", "needs": [["Pixel"], ["iPhone"]]}],
      "faults": [{"kind": "broken", "phone": "px1", "pattern": "FPPF"}],
      "probation": {"strikes": 1, "rounds": 4}
    }
    `

  expect run_on(scenario) == exits_with(0, """
    Passed (1)
      pay [Pixel + iPhone]:
        failed on px1 (Pixel) + ip (iPhone); known good test: px1 failed round 3 of 4, ip passed 4 rounds
        passed on px2 (Pixel) + ip (iPhone)

    Device faults (1)
      px1 (Pixel): withdrawn, after it failed the known good test

    Finished at tick 72. The network lost 0 of 145 messages.
    PASSED: 1 of 1 combinations passed.

    """)
}

test "a probation that's cut short begins again" with scenarios {
  scenario = `
    {
      "hosts": ["ada"],
      "phones": [{"name": "fold", "model": "Fold"}],
      "tests": [{"name": "split", "needs": [["Fold"]]}],
      "faults": [
        {"kind": "bug", "test": "split"},
        {"kind": "unplugged", "phone": "fold", "from": 70, "until": 80}
      ],
      "probation": {"strikes": 2, "rounds": 4}
    }
    `

  expect run_on(scenario) == exits_with(1, """
    App failures (1)
      split [Fold]:
        failed on fold (Fold); known good test: fold passed
        failed on fold (Fold); known good test: fold passed 4 rounds

    Finished at tick 105. The network lost 0 of 211 messages.
    FAILED: 0 of 1 combinations passed.

    """)
}

test "a test that fails elsewhere too is no strike against a phone" with scenarios {
  scenario = `
    {
      "hosts": ["ada"],
      "phones": [{"name": "px1", "model": "Pixel"}, {"name": "px2", "model": "Pixel"}],
      "tests": [{"name": "login", "needs": [["Pixel"]]}],
      "faults": [{"kind": "bug", "test": "login"}],
      "probation": {"strikes": 1, "rounds": 4}
    }
    `

  expect run_on(scenario) == exits_with(1, """
    App failures (1)
      login [Pixel]:
        failed on px1 (Pixel); known good test: px1 passed 4 rounds
        failed on px2 (Pixel); known good test: px2 passed

    Finished at tick 59. The network lost 0 of 119 messages.
    FAILED: 0 of 1 combinations passed.

    """)
}

test "an earlier failure is cleared when its phone is withdrawn" with scenarios {
  expect run_on(flaky.utf8_lossy()) == exits_with(0, """
    Passed (2)
      login [Pixel]:
        failed on px1 (Pixel); known good test: px1 passed; withdrawn later: px1
        passed on px2 (Pixel)
      balance [Pixel]:
        failed on px1 (Pixel); known good test: px1 failed round 2 of 4
        passed on px2 (Pixel)

    Device faults (1)
      px1 (Pixel): withdrawn, after it failed the known good test

    Finished at tick 107. The network lost 0 of 215 messages.
    PASSED: 2 of 2 combinations passed.

    """)
}

test "a pass on a substitute doesn't clear a failure in doubt" with scenarios {
  scenario = `
    {
      "hosts": ["ada"],
      "phones": [{"name": "fold", "model": "Fold"}, {"name": "px", "model": "Pixel"}],
      "tests": [{"name": "login", "needs": [["Fold", "Pixel"]]}],
      "faults": [{"kind": "broken", "phone": "fold", "pattern": "FP"}],
      "probation": {"strikes": 2, "rounds": 4}
    }
    `

  expect run_on(scenario) == exits_with(3, """
    Device faults (1)
      fold (Fold): withdrawn, after it failed the known good test

    Inconclusive (1)
      login [Fold or Pixel]:
        failed on fold (Fold); known good test: fold passed; withdrawn later: fold
        passed on px (Pixel)
        failed on fold (Fold); known good test: fold failed round 2 of 4

    Finished at tick 88. The network lost 0 of 177 messages.
    INCOMPLETE: 0 of 1 combinations passed.

    """)
}

test "an app failure is taken back, and the test runs again" with scenarios {
  scenario = `
    {
      "hosts": ["ada"],
      "phones": [{"name": "f1", "model": "Fold"}, {"name": "f2", "model": "Fold"}],
      "tests": [
        {"name": "split", "needs": [["Fold"]]},
        {"name": "unfold", "needs": [["Fold"]], "submitted_at": 70}
      ],
      "faults": [
        {"kind": "broken", "phone": "f1", "pattern": "FP"},
        {"kind": "unplugged", "phone": "f2", "until": 80}
      ],
      "probation": {"strikes": 3, "rounds": 4}
    }
    `

  expect run_on(scenario) == exits_with(0, """
    Passed (2)
      split [Fold]:
        failed on f1 (Fold); known good test: f1 passed; withdrawn later: f1
        failed on f1 (Fold); known good test: f1 passed; withdrawn later: f1
        passed on f2 (Fold)
      unfold [Fold]:
        failed on f1 (Fold); known good test: f1 failed round 2 of 4
        passed on f2 (Fold)

    Device faults (1)
      f1 (Fold): withdrawn, after it failed the known good test

    Finished at tick 139. The network lost 0 of 279 messages.
    PASSED: 2 of 2 combinations passed.

    """)
}
