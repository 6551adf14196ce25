// What the command prints when a run is lost with its host or one of its phones.
import server/scenarios
import ../main { exits_with, run_on }

test "a run that's lost with its host is repeated on the same model" with scenarios {
  scenario = `
    {
      "hosts": ["ada", "bo"],
      "phones": [{"name": "fold", "model": "Fold"}, {"name": "px", "model": "Pixel"}],
      "tests": [{"name": "login", "needs": [["Fold", "Pixel"]]}],
      "faults": [
        {"kind": "bug", "test": "login", "model": "Fold"},
        {"kind": "cut_off", "host": "ada", "from": 10, "until": 60}
      ]
    }
    `

  expect run_on(scenario) == exits_with(1, """
    App failures (1)
      login [Fold or Pixel]:
        failed on fold (Fold); known good test: fold passed
        passed on px (Pixel)
        failed on fold (Fold); known good test: fold passed

    Finished at tick 126. The network lost 81 of 486 messages.
    FAILED: 0 of 1 combinations passed.

    """)
}

test "after a lost run, a test waits for a busy twin, though a substitute is idle" with scenarios {
  scenario = `
    {
      "hosts": ["ada"],
      "phones": [
        {"name": "f1", "model": "Fold"},
        {"name": "f2", "model": "Fold"},
        {"name": "px", "model": "Pixel"}
      ],
      "tests": [
        {"name": "soak", "needs": [["Fold"]], "ticks": 60},
        {"name": "login", "needs": [["Fold", "Pixel"]]}
      ],
      "faults": [{"kind": "unplugged", "phone": "f2", "from": 10}]
    }
    `

  expect run_on(scenario) == exits_with(0, """
    Passed (2)
      soak [Fold]: passed on f1 (Fold)
      login [Fold or Pixel]: passed on f1 (Fold)

    Device faults (1)
      f2 (Fold): unplugged

    Finished at tick 87. The network lost 0 of 175 messages.
    PASSED: 2 of 2 combinations passed.

    """)
}

test "a pass on a substitute names the model that gave no result" with scenarios {
  scenario = `
    {
      "hosts": ["ada"],
      "phones": [{"name": "fold", "model": "Fold"}, {"name": "px", "model": "Pixel"}],
      "tests": [{"name": "login", "needs": [["Fold", "Pixel"]]}],
      "faults": [
        {"kind": "bug", "test": "login", "model": "Fold"},
        {"kind": "unplugged", "phone": "fold", "from": 25}
      ]
    }
    `

  expect run_on(scenario) == exits_with(0, """
    Passed (1)
      login [Fold or Pixel]:
        passed on px (Pixel)
        no result on Fold

    Device faults (1)
      fold (Fold): unplugged

    Finished at tick 49. The network lost 0 of 99 messages.
    PASSED: 1 of 1 combinations passed.

    """)
}

test "a pair's lost models are named in the order of its needs" with scenarios {
  scenario = `
    {
      "hosts": ["ada"],
      "phones": [
        {"name": "fold", "model": "Fold"},
        {"name": "px", "model": "Pixel"},
        {"name": "ip", "model": "iPhone"}
      ],
      "tests": [{"name": "pay", "needs": [["Fold", "Pixel"], ["iPhone"]]}],
      "faults": [{"kind": "unplugged", "phone": "fold", "from": 10}]
    }
    `

  expect run_on(scenario) == exits_with(0, """
    Passed (1)
      pay [Fold or Pixel + iPhone]:
        passed on px (Pixel) + ip (iPhone)
        no result on Fold + iPhone

    Device faults (1)
      fold (Fold): unplugged

    Finished at tick 37. The network lost 0 of 75 messages.
    PASSED: 1 of 1 combinations passed.

    """)
}

test "a failure on a bad phone doesn't answer a lost run" with scenarios {
  scenario = `
    {
      "hosts": ["ada"],
      "phones": [
        {"name": "f1", "model": "Fold"},
        {"name": "f2", "model": "Fold"},
        {"name": "px", "model": "Pixel"}
      ],
      "tests": [{"name": "login", "needs": [["Fold", "Pixel"]]}],
      "faults": [
        {"kind": "unplugged", "phone": "f1", "from": 10},
        {"kind": "broken", "phone": "f2"}
      ]
    }
    `

  expect run_on(scenario) == exits_with(0, """
    Passed (1)
      login [Fold or Pixel]:
        failed on f2 (Fold); known good test: f2 failed
        passed on px (Pixel)
        no result on Fold

    Device faults (2)
      f1 (Fold): unplugged
      f2 (Fold): withdrawn, after it failed the known good test

    Finished at tick 58. The network lost 0 of 117 messages.
    PASSED: 1 of 1 combinations passed.

    """)
}

test "a dead host isn't reported as a short deadline" with scenarios {
  scenario = `
    {
      "hosts": ["ada"],
      "phones": [{"name": "fold", "model": "Fold"}, {"name": "px", "model": "Pixel"}],
      "tests": [
        {"name": "login", "needs": [["Fold", "Pixel"]]},
        {"name": "tablet", "needs": [["iPad"]]}
      ],
      "faults": [{"kind": "crashed", "host": "ada", "from": 10}],
      "deadline": 100
    }
    `

  expect run_on(scenario) == exits_with(3, """
    Untested (2)
      login [Fold or Pixel]: no host is answering
      tablet [iPad]: the rack doesn't have the phones for it

    Ran out of time at tick 100. The network lost 0 of 50 messages.
    INCOMPLETE: 0 of 2 combinations passed.

    """)
}

test "a host that reboots loses its run, and the phone is reset" with scenarios {
  scenario = `
    {
      "hosts": ["ada"],
      "phones": [{"name": "fold", "model": "Fold"}],
      "tests": [{"name": "split", "needs": [["Fold"]]}],
      "faults": [{"kind": "crashed", "host": "ada", "from": 10, "until": 12}]
    }
    `

  expect run_on(scenario, "--trace") == exits_with(0, """
        0  ada boots
        3  ada books fold for split [Fold]
        3  rack lends fold to ada
        4  ada starts split on fold
       10  ada crashes
       10  split on fold is interrupted
       12  ada boots
       13  rack gives up on ada
       13  rack takes fold back from ada
       13  rack resets fold
       15  ada books fold for split [Fold]
       18  fold has been reset
       18  rack lends fold to ada
       19  ada starts split on fold
       39  split on fold has passed
       40  rack records split on fold

    Passed (1)
      split [Fold]: passed on fold (Fold)

    Finished at tick 40. The network lost 0 of 79 messages.
    PASSED: 1 of 1 combinations passed.

    """)
}
