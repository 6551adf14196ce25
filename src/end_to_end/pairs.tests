// What the command prints when a test that needs two phones competes with a queue of others.
import server/scenarios
import ../main { exits_with, run_on }

// That many copies of an entry of `tests`.
fn queue_of(count: Size, entry: Str) -> Text { List<Text>.filled(count, entry).join(", ") }

fn expect_bug_found_in(heading: Str, scenario: Str) {
  ran = run_on(scenario)
  expect ran.exit_code == 1 and ran.stdout.contains("App failures (1)\n  {heading}:\n")
}

test "places are left empty for a pair, which then makes the deadline" with scenarios {
  scenario = `
    {
      "hosts": ["ada"],
      "phones": [{"name": "px1", "model": "Pixel"}, {"name": "px2", "model": "Pixel"}],
      "tests": [
        {"name": "s0", "needs": [["Pixel"]], "ticks": 10},
        {"name": "s1", "needs": [["Pixel"]], "ticks": 20},
        {"name": "s2", "needs": [["Pixel"]], "ticks": 20},
        {"name": "s3", "needs": [["Pixel"]], "ticks": 20},
        {"name": "s4", "needs": [["Pixel"]], "ticks": 20},
        {"name": "s5", "needs": [["Pixel"]], "ticks": 20},
        {"name": "s6", "needs": [["Pixel"]], "ticks": 20},
        {"name": "s7", "needs": [["Pixel"]], "ticks": 20},
        {"name": "pay", "needs": [["Pixel"], ["Pixel"]], "submitted_at": 5}
      ],
      "deadline": 80
    }
    `

  expect run_on(scenario) == exits_with(3, """
    Passed (5)
      s0 [Pixel]: passed on px1 (Pixel)
      s1 [Pixel]: passed on px2 (Pixel)
      s2 [Pixel]: passed on px1 (Pixel)
      s3 [Pixel]: passed on px2 (Pixel)
      pay [Pixel + Pixel]: passed on px1 (Pixel) + px2 (Pixel)

    Untested (4)
      s4 [Pixel]: time ran out
      s5 [Pixel]: time ran out
      s6 [Pixel]: time ran out
      s7 [Pixel]: time ran out

    Ran out of time at tick 80. The network lost 0 of 161 messages.
    INCOMPLETE: 5 of 9 combinations passed.

    """)
}

test "no place is left empty for a pair that the phones in service can't run" with scenarios {
  scenario = `
    {
      "hosts": ["ada"],
      "phones": [{"name": "px1", "model": "Pixel"}, {"name": "px2", "model": "Pixel"}],
      "tests": [
        {"name": "s0", "needs": [["Pixel"]], "ticks": 10},
        {"name": "s1", "needs": [["Pixel"]], "ticks": 20},
        {"name": "s2", "needs": [["Pixel"]], "ticks": 20},
        {"name": "pay", "needs": [["Pixel"], ["Pixel"]], "submitted_at": 5}
      ],
      "faults": [{"kind": "unplugged", "phone": "px2"}]
    }
    `

  expect run_on(scenario) == exits_with(3, """
    Passed (3)
      s0 [Pixel]: passed on px1 (Pixel)
      s1 [Pixel]: passed on px1 (Pixel)
      s2 [Pixel]: passed on px1 (Pixel)

    Device faults (1)
      px2 (Pixel): unplugged

    Untested (1)
      pay [Pixel + Pixel]: px2 is unplugged

    Finished at tick 59. The network lost 0 of 119 messages.
    INCOMPLETE: 3 of 4 combinations passed.

    """)
}

test "a pair's bug is found, though single tests would last past the deadline" with scenarios {
  singles = List<Text>.filled_by(40, at => {
    "\{\"name\": \"s{at}\", \"needs\": [[\"Pixel\"]], \"ticks\": {10 + at % 5 * 7}}"
  })

  scenario = `
    {
      "hosts": ["ada", "bo"],
      "phones": [{"name": "px1", "model": "Pixel"}, {"name": "px2", "model": "Pixel"}],
      "tests": [SINGLES, {"name": "pay", "needs": [["Pixel"], ["Pixel"]], "submitted_at": 5}],
      "faults": [{"kind": "bug", "test": "pay"}],
      "deadline": 300
    }
    `

  expect_bug_found_in("pay [Pixel + Pixel]", scenario.replace("SINGLES", singles.join(", ")))
}

test "later tests don't starve a pair while pairs queue for other phones" with scenarios {
  scenario = `
    {
      "hosts": ["ada"],
      "phones": [
        {"name": "fold", "model": "Fold"},
        {"name": "ip", "model": "iPhone"},
        {"name": "px1", "model": "Pixel"},
        {"name": "px2", "model": "Pixel"}
      ],
      "tests": [
        {"name": "approve", "needs": [["Pixel"], ["Pixel"]], "submitted_at": 5},
        {"name": "warm up", "needs": [["Pixel"]], "ticks": 10},
        PAYMENTS,
        LOGINS
      ],
      "faults": [{"kind": "bug", "test": "approve"}],
      "deadline": 300
    }
    `

  payments = queue_of(20, `{"name": "pay", "needs": [["Fold"], ["iPhone"]]}`)
  logins = queue_of(40, `{"name": "login", "needs": [["Pixel"]]}`)
  filled = scenario.replace("PAYMENTS", payments).replace("LOGINS", logins)
  expect_bug_found_in("approve [Pixel + Pixel]", filled)
}

test "a queue of pairs for the only Fold doesn't idle every Pixel" with scenarios {
  scenario = `
    {
      "hosts": ["ada"],
      "phones": [
        {"name": "fold", "model": "Fold"},
        {"name": "px1", "model": "Pixel"},
        {"name": "px2", "model": "Pixel"},
        {"name": "px3", "model": "Pixel"}
      ],
      "tests": [PAYMENTS, {"name": "login", "needs": [["Pixel"]], "submitted_at": 5}],
      "faults": [{"kind": "bug", "test": "login"}],
      "deadline": 150
    }
    `

  payments = queue_of(20, `{"name": "pay", "needs": [["Fold"], ["Pixel"]]}`)
  expect_bug_found_in("login [Pixel]", scenario.replace("PAYMENTS", payments))
}

test "a steady stream of later tests doesn't keep a booked test from starting" with scenarios {
  scenario = `
    {
      "hosts": ["ada"],
      "phones": [
        {"name": "fold", "model": "Fold"},
        {"name": "px1", "model": "Pixel"},
        {"name": "px2", "model": "Pixel"}
      ],
      "tests": [{"name": "pay", "needs": NEEDS, "submitted_at": 35}, LOGINS],
      "faults": [{"kind": "bug", "test": "pay"}],
      "deadline": 300
    }
    `

  (needs, heading) = each((`[["Fold"], ["Pixel"]]`, "Fold + Pixel"), (`[["Pixel"]]`, "Pixel"))
  login = `{"name": "login", "needs": [["Pixel"]], "ticks": 17, "submitted_at": TICK}`
  logins = List<Text>.filled_by(40, at => login.replace("TICK", "{10 * (at + 1)}")).join(", ")
  expect_bug_found_in("pay [{heading}]", scenario.replace("NEEDS", needs).replace("LOGINS", logins))
}
