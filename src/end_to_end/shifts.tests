// What the command prints when waiting tests move to other phones.
import server/scenarios
import ../main { exits_with, run_on }

test "two waiting tests shift along a chain to free the only Fold" with scenarios {
  scenario = `
    {
      "hosts": ["ada"],
      "phones": [
        {"name": "fold", "model": "Fold"},
        {"name": "px", "model": "Pixel"},
        {"name": "moto", "model": "Moto"}
      ],
      "tests": [
        {"name": "soak", "needs": [["Fold"], ["Pixel"], ["Moto"]], "ticks": 30},
        {"name": "login", "needs": [["Fold", "Pixel"]], "submitted_at": 10, "ticks": 10},
        {"name": "balance", "needs": [["Pixel", "Moto"]], "submitted_at": 15, "ticks": 15},
        {"name": "split", "needs": [["Fold"]], "submitted_at": 20}
      ],
      "faults": []
    }
    `

  expect run_on(scenario, "--trace") == exits_with(0, """
        0  ada boots
        3  ada books fold + px + moto for soak [Fold + Pixel + Moto]
        3  rack lends fold + px + moto to ada
        4  ada starts soak on fold + px + moto
       11  ada books fold for login [Fold or Pixel]
       16  ada books px for balance [Pixel or Moto]
       21  login [Fold or Pixel] shifts from fold to px
       21  balance [Pixel or Moto] shifts from px to moto
       21  ada books fold for split [Fold]
       34  soak on fold + px + moto has passed
       35  rack records soak on fold + px + moto
       35  rack lends px to ada
       35  rack lends moto to ada
       35  rack lends fold to ada
       36  ada starts login on px
       36  ada starts balance on moto
       36  ada starts split on fold
       46  login on px has passed
       47  rack records login on px
       51  balance on moto has passed
       52  rack records balance on moto
       56  split on fold has passed
       57  rack records split on fold

    Passed (4)
      soak [Fold + Pixel + Moto]: passed on fold (Fold) + px (Pixel) + moto (Moto)
      login [Fold or Pixel]: passed on px (Pixel)
      balance [Pixel or Moto]: passed on moto (Moto)
      split [Fold]: passed on fold (Fold)

    Finished at tick 57. The network lost 0 of 115 messages.
    PASSED: 4 of 4 combinations passed.

    """)
}

test "a waiting test moves to a phone that comes free before its own" with scenarios {
  scenario = `
    {
      "hosts": ["ada"],
      "phones": [{"name": "px1", "model": "Pixel"}, {"name": "px2", "model": "Pixel"}],
      "tests": [
        {"name": "soak", "needs": [["Pixel"]], "ticks": 60},
        {"name": "login", "needs": [["Pixel"]], "submitted_at": 5},
        {"name": "balance", "needs": [["Pixel"]], "submitted_at": 10}
      ],
      "faults": []
    }
    `

  expect run_on(scenario, "--trace") == exits_with(0, """
        0  ada boots
        3  ada books px1 for soak [Pixel]
        3  rack lends px1 to ada
        4  ada starts soak on px1
        6  ada books px2 for login [Pixel]
        6  rack lends px2 to ada
        7  ada starts login on px2
       11  ada books px1 for balance [Pixel]
       27  login on px2 has passed
       28  rack records login on px2
       30  balance [Pixel] shifts from px1 to px2
       30  rack lends px2 to ada
       31  ada starts balance on px2
       51  balance on px2 has passed
       52  rack records balance on px2
       64  soak on px1 has passed
       65  rack records soak on px1

    Passed (3)
      soak [Pixel]: passed on px1 (Pixel)
      login [Pixel]: passed on px2 (Pixel)
      balance [Pixel]: passed on px2 (Pixel)

    Finished at tick 65. The network lost 0 of 131 messages.
    PASSED: 3 of 3 combinations passed.

    """)
}
