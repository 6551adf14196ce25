// What the command prints when a phone is unplugged for about `blip` ticks.
import server/scenarios
import ../main { exits_with, run_on }

test "an idle phone that's back after a blip isn't reset" with scenarios {
  scenario = `
    {
      "hosts": ["ada"],
      "phones": [{"name": "fold", "model": "Fold"}],
      "tests": [{"name": "split", "needs": [["Fold"]], "submitted_at": 15}],
      "faults": [{"kind": "unplugged", "phone": "fold", "from": 10, "until": 12}],
      "timing": {"reset": 60, "blip": 3},
      "deadline": 80
    }
    `

  expect run_on(scenario, "--trace") == exits_with(0, """
        0  ada boots
       10  fold is unplugged
       12  fold is plugged in
       16  ada books fold for split [Fold]
       16  rack lends fold to ada
       17  ada starts split on fold
       37  split on fold has passed
       38  rack records split on fold

    Passed (1)
      split [Fold]: passed on fold (Fold)

    Finished at tick 38. The network lost 0 of 77 messages.
    PASSED: 1 of 1 combinations passed.

    """)
}

test "an absence of just blip ticks is a blip" with scenarios {
  scenario = `
    {
      "hosts": ["ada"],
      "phones": [{"name": "fold", "model": "Fold"}],
      "tests": [{"name": "split", "needs": [["Fold"]], "submitted_at": 11}],
      "faults": [{"kind": "unplugged", "phone": "fold", "from": 10, "until": 13}],
      "timing": {"reset": 60, "blip": 3}
    }
    `

  expect run_on(scenario) == exits_with(0, """
    Passed (1)
      split [Fold]: passed on fold (Fold)

    Finished at tick 37. The network lost 0 of 75 messages.
    PASSED: 1 of 1 combinations passed.

    """)
}

test "an absence of one tick more costs a reset" with scenarios {
  scenario = `
    {
      "hosts": ["ada"],
      "phones": [{"name": "fold", "model": "Fold"}],
      "tests": [{"name": "split", "needs": [["Fold"]], "submitted_at": 11}],
      "faults": [{"kind": "unplugged", "phone": "fold", "from": 10, "until": 14}],
      "timing": {"reset": 60, "blip": 3}
    }
    `

  expect run_on(scenario) == exits_with(0, """
    Passed (1)
      split [Fold]: passed on fold (Fold)

    Finished at tick 96. The network lost 0 of 193 messages.
    PASSED: 1 of 1 combinations passed.

    """)
}

test "with a blip of 0, the shortest absence costs a reset" with scenarios {
  scenario = `
    {
      "hosts": ["ada"],
      "phones": [{"name": "fold", "model": "Fold"}],
      "tests": [{"name": "split", "needs": [["Fold"]], "submitted_at": 15}],
      "faults": [{"kind": "unplugged", "phone": "fold", "from": 10, "until": 11}],
      "timing": {"reset": 60, "blip": 0},
      "deadline": 80
    }
    `

  expect run_on(scenario) == exits_with(3, """
    Untested (1)
      split [Fold]: time ran out

    Ran out of time at tick 80. The network lost 0 of 161 messages.
    INCOMPLETE: 0 of 1 combinations passed.

    """)
}

test "faults that touch make one absence" with scenarios {
  scenario = `
    {
      "hosts": ["ada"],
      "phones": [{"name": "fold", "model": "Fold"}],
      "tests": [{"name": "split", "needs": [["Fold"]], "submitted_at": 20}],
      "faults": [
        {"kind": "unplugged", "phone": "fold", "from": 10, "until": 12},
        {"kind": "unplugged", "phone": "fold", "from": 12, "until": 14}
      ],
      "timing": {"reset": 60, "blip": 3}
    }
    `

  expect run_on(scenario) == exits_with(0, """
    Passed (1)
      split [Fold]: passed on fold (Fold)

    Finished at tick 96. The network lost 0 of 193 messages.
    PASSED: 1 of 1 combinations passed.

    """)
}

test "absences that are close together are each judged alone" with scenarios {
  scenario = `
    {
      "hosts": ["ada"],
      "phones": [{"name": "fold", "model": "Fold"}],
      "tests": [
        {"name": "login", "needs": [["Fold"]]},
        {"name": "split", "needs": [["Fold"]], "submitted_at": 50}
      ],
      "faults": [
        {"kind": "unplugged", "phone": "fold", "from": 30, "until": 33},
        {"kind": "unplugged", "phone": "fold", "from": 34, "until": 37}
      ],
      "timing": {"reset": 60, "blip": 3}
    }
    `

  expect run_on(scenario) == exits_with(0, """
    Passed (2)
      login [Fold]: passed on fold (Fold)
      split [Fold]: passed on fold (Fold)

    Finished at tick 73. The network lost 0 of 147 messages.
    PASSED: 2 of 2 combinations passed.

    """)
}

test "a waiting test loses its place in a blip" with scenarios {
  scenario = `
    {
      "hosts": ["ada"],
      "phones": [{"name": "px", "model": "Pixel"}, {"name": "fold", "model": "Fold"}],
      "tests": [
        {"name": "soak", "needs": [["Pixel"]], "ticks": 30},
        {"name": "pay", "needs": [["Pixel"], ["Fold"]], "submitted_at": 5}
      ],
      "faults": [{"kind": "unplugged", "phone": "fold", "from": 10, "until": 12}],
      "timing": {"reset": 60, "blip": 3}
    }
    `

  expect run_on(scenario, "--trace") == exits_with(0, """
        0  ada boots
        3  ada books px for soak [Pixel]
        3  rack lends px to ada
        4  ada starts soak on px
        6  ada books px + fold for pay [Pixel + Fold]
       10  fold is unplugged
       10  pay [Pixel + Fold] loses its place
       12  fold is plugged in
       14  ada books px + fold for pay [Pixel + Fold]
       34  soak on px has passed
       35  rack records soak on px
       35  rack lends px + fold to ada
       36  ada starts pay on px + fold
       56  pay on px + fold has passed
       57  rack records pay on px + fold

    Passed (2)
      soak [Pixel]: passed on px (Pixel)
      pay [Pixel + Fold]: passed on px (Pixel) + fold (Fold)

    Finished at tick 57. The network lost 0 of 115 messages.
    PASSED: 2 of 2 combinations passed.

    """)
}

test "a lent phone is reset after a blip, but not until it's back" with scenarios {
  scenario = `
    {
      "hosts": ["ada"],
      "phones": [{"name": "fold", "model": "Fold"}],
      "tests": [{"name": "split", "needs": [["Fold"]]}],
      "faults": [{"kind": "unplugged", "phone": "fold", "from": 10, "until": 12}],
      "timing": {"blip": 3}
    }
    `

  expect run_on(scenario, "--trace") == exits_with(0, """
        0  ada boots
        3  ada books fold for split [Fold]
        3  rack lends fold to ada
        4  ada starts split on fold
       10  split on fold is interrupted
       10  fold is unplugged
       10  rack takes fold back from ada
       12  fold is plugged in
       12  rack resets fold
       14  ada books fold for split [Fold]
       17  fold has been reset
       17  rack lends fold to ada
       18  ada starts split on fold
       38  split on fold has passed
       39  rack records split on fold

    Passed (1)
      split [Fold]: passed on fold (Fold)

    Finished at tick 39. The network lost 0 of 79 messages.
    PASSED: 1 of 1 combinations passed.

    """)
}
