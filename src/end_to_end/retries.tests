// What the command prints when a test fails on a broken phone, and is retried.
import server/scenarios
import ../main { exits_with, run_on }

test "a failure on a broken phone is retried on a twin, even a busy one" with scenarios {
  scenario = `
    {
      "hosts": ["ada"],
      "phones": [
        {"name": "fold1", "model": "Fold"},
        {"name": "fold2", "model": "Fold"},
        {"name": "px1", "model": "Pixel"},
        {"name": "px2", "model": "Pixel"}
      ],
      "tests": [
        {"name": "login", "needs": [["Fold", "Pixel"]]},
        {"name": "split", "needs": [["Fold"]], "submitted_at": 20},
        {"name": "unfold", "needs": [["Fold"]], "submitted_at": 20},
        {"name": "rotate", "needs": [["Fold"]], "submitted_at": 20}
      ],
      "faults": [
        {"kind": "bug", "test": "login", "model": "Fold"},
        {"kind": "broken", "phone": "fold1"}
      ]
    }
    `

  expect run_on(scenario) == exits_with(1, """
    Passed (3)
      split [Fold]: passed on fold2 (Fold)
      unfold [Fold]: passed on fold2 (Fold)
      rotate [Fold]: passed on fold2 (Fold)

    App failures (1)
      login [Fold or Pixel]:
        failed on fold1 (Fold); known good test: fold1 failed
        failed on fold2 (Fold); known good test: fold2 passed
        passed on px1 (Pixel)
        failed on fold2 (Fold); known good test: fold2 passed

    Device faults (1)
      fold1 (Fold): withdrawn, after it failed the known good test

    Finished at tick 167. The network lost 0 of 335 messages.
    FAILED: 3 of 4 combinations passed.

    """)
}

test "a broken partner doesn't hide a bug on the good phone's model" with scenarios {
  scenario = `
    {
      "hosts": ["ada"],
      "phones": [
        {"name": "fold", "model": "Fold"},
        {"name": "px", "model": "Pixel"},
        {"name": "ip1", "model": "iPhone"},
        {"name": "ip2", "model": "iPhone"}
      ],
      "tests": [{"name": "pay", "needs": [["Fold", "Pixel"], ["iPhone"]]}],
      "faults": [
        {"kind": "bug", "test": "pay", "model": "Fold"},
        {"kind": "broken", "phone": "ip1"}
      ]
    }
    `

  expect run_on(scenario) == exits_with(1, """
    App failures (1)
      pay [Fold or Pixel + iPhone]:
        failed on fold (Fold) + ip1 (iPhone); known good test: fold passed, ip1 failed
        passed on px (Pixel) + ip2 (iPhone)
        failed on fold (Fold) + ip2 (iPhone); known good test: fold passed, ip2 passed
        failed on fold (Fold) + ip2 (iPhone); known good test: fold passed, ip2 passed

    Device faults (1)
      ip1 (iPhone): withdrawn, after it failed the known good test

    Finished at tick 115. The network lost 0 of 231 messages.
    FAILED: 0 of 1 combinations passed.

    """)
}

test "if a broken partner's model is gone, the other is still tried again" with scenarios {
  scenario = `
    {
      "hosts": ["ada"],
      "phones": [
        {"name": "fold", "model": "Fold"},
        {"name": "px", "model": "Pixel"},
        {"name": "ip", "model": "iPhone"},
        {"name": "se", "model": "SE"}
      ],
      "tests": [{"name": "pay", "needs": [["Fold", "Pixel"], ["iPhone", "SE"]]}],
      "faults": [{"kind": "broken", "phone": "ip"}]
    }
    `

  expect run_on(scenario) == exits_with(0, """
    Passed (1)
      pay [Fold or Pixel + iPhone or SE]:
        failed on fold (Fold) + ip (iPhone); known good test: fold passed, ip failed
        passed on px (Pixel) + se (SE)
        passed on fold (Fold) + se (SE)
        no result on Fold + iPhone

    Device faults (1)
      ip (iPhone): withdrawn, after it failed the known good test

    Finished at tick 73. The network lost 0 of 147 messages.
    PASSED: 1 of 1 combinations passed.

    """)
}

test "a pass on a substitute names the model of a broken phone" with scenarios {
  scenario = `
    {
      "hosts": ["ada"],
      "phones": [{"name": "fold", "model": "Fold"}, {"name": "px", "model": "Pixel"}],
      "tests": [{"name": "login", "needs": [["Fold", "Pixel"]]}],
      "faults": [{"kind": "broken", "phone": "fold"}]
    }
    `

  expect run_on(scenario) == exits_with(0, """
    Passed (1)
      login [Fold or Pixel]:
        failed on fold (Fold); known good test: fold failed
        passed on px (Pixel)
        no result on Fold

    Device faults (1)
      fold (Fold): withdrawn, after it failed the known good test

    Finished at tick 49. The network lost 0 of 99 messages.
    PASSED: 1 of 1 combinations passed.

    """)
}

test "a pass names the model whose retry the deadline cut short" with scenarios {
  scenario = `
    {
      "hosts": ["ada"],
      "phones": [
        {"name": "f1", "model": "Fold"},
        {"name": "f2", "model": "Fold"},
        {"name": "px", "model": "Pixel"}
      ],
      "tests": [{"name": "login", "needs": [["Fold", "Pixel"]]}],
      "faults": [
        {"kind": "bug", "test": "login", "model": "Fold"},
        {"kind": "broken", "phone": "f1"},
        {"kind": "unplugged", "phone": "f2", "from": 0, "until": 30}
      ],
      "timing": {"check": 30},
      "deadline": 65
    }
    `

  expect run_on(scenario) == exits_with(0, """
    Passed (1)
      login [Fold or Pixel]:
        failed on f1 (Fold); known good test: f1 failed
        passed on px (Pixel)
        no result on Fold

    Device faults (1)
      f1 (Fold): withdrawn, after it failed the known good test

    Ran out of time at tick 65. The network lost 0 of 131 messages.
    PASSED: 1 of 1 combinations passed.

    """)
}

test "a failure that the known good test doesn't explain leaves a pass inconclusive"
    with scenarios {
  scenario = `
    {
      "hosts": ["ada"],
      "phones": [{"name": "px1", "model": "Pixel"}, {"name": "px2", "model": "Pixel"}],
      "tests": [{"name": "login", "needs": [["Pixel"]]}],
      "faults": [{"kind": "broken", "phone": "px1", "pattern": "FP"}]
    }
    `

  expect run_on(scenario) == exits_with(3, """
    Inconclusive (1)
      login [Pixel]:
        failed on px1 (Pixel); known good test: px1 passed
        passed on px2 (Pixel)

    Finished at tick 49. The network lost 0 of 99 messages.
    INCOMPLETE: 0 of 1 combinations passed.

    """)
}

test "a suspect that vanishes before its known good test leaves a pass inconclusive"
    with scenarios {
  scenario = `
    {
      "hosts": ["ada"],
      "phones": [{"name": "px1", "model": "Pixel"}, {"name": "px2", "model": "Pixel"}],
      "tests": [{"name": "login", "needs": [["Pixel"]]}],
      "faults": [
        {"kind": "broken", "phone": "px1"},
        {"kind": "unplugged", "phone": "px1", "from": 28}
      ]
    }
    `

  expect run_on(scenario) == exits_with(3, """
    Device faults (1)
      px1 (Pixel): unplugged, with its known good test still to run

    Inconclusive (1)
      login [Pixel]:
        failed on px1 (Pixel); known good test: px1 not run
        passed on px2 (Pixel)

    Finished at tick 49. The network lost 0 of 99 messages.
    INCOMPLETE: 0 of 1 combinations passed.

    """)
}

test "a pass names the models of both a failure and its lost retry" with scenarios {
  scenario = `
    {
      "hosts": ["ada"],
      "phones": [
        {"name": "fold", "model": "Fold"},
        {"name": "flip", "model": "Flip"},
        {"name": "px", "model": "Pixel"}
      ],
      "tests": [{"name": "login", "needs": [["Fold", "Flip", "Pixel"]]}],
      "faults": [
        {"kind": "broken", "phone": "fold"},
        {"kind": "unplugged", "phone": "flip", "from": 40, "until": 500}
      ]
    }
    `

  expect run_on(scenario) == exits_with(0, """
    Passed (1)
      login [Fold or Flip or Pixel]:
        failed on fold (Fold); known good test: fold failed
        passed on px (Pixel)
        no result on Fold
        no result on Flip

    Device faults (2)
      fold (Fold): withdrawn, after it failed the known good test
      flip (Flip): unplugged

    Finished at tick 64. The network lost 0 of 129 messages.
    PASSED: 1 of 1 combinations passed.

    """)
}
