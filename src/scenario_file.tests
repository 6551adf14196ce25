const sample = """
  \{
    "hosts": ["ada", "bo"],
    "phones": [\{"name": "p0", "model": "fold"}, \{"name": "p1", "model": "pixel"}],
    "tests": [\{"name": "pay", "needs": [["fold", "pixel"], ["pixel"]], "ticks": 7, "submitted_at": 2}],
    "faults": [
      \{"kind": "broken", "phone": "p1", "chance": 50, "from": 3},
      \{"kind": "bug", "test": "pay", "model": "fold"},
      \{"kind": "unplugged", "phone": "p0", "from": 4, "until": 9},
      \{"kind": "crashed", "host": "bo", "from": 5},
      \{"kind": "cut_off", "host": "ada", "until": 6},
      \{"kind": "broken", "phone": "p0", "pattern": "FPPF"},
      \{"kind": "broken", "phone": "p0"}
    ],
    "network": \{"loss": 10, "repeats": 20, "max_delay": 3},
    "timing": \{"reset": 2, "blip": 8},
    "probation": \{"strikes": 1, "rounds": 2},
    "deadline": 500
  }
  """

test "every part of a scenario is read" {
  expect read(sample) == Scenario {
    lab: Lab {
      hosts: ["ada", "bo"],
      phones: [Phone { name: "p0", model: "fold" }, Phone { name: "p1", model: "pixel" }],
      jobs: [Job { name: "pay", needs: [["fold", "pixel"], ["pixel"]], ticks: 7, submitted_at: 2 }],
      timing: Timing { reset: 2, blip: 8 },
      probation: Probation { strikes: 1, rounds: 2 },
    },
    faults: Faults {
      broken: [
        Broken { phone: 1, habit: :chance(50), from: 3 },
        Broken { phone: 0, habit: :pattern("FPPF") },
        Broken { phone: 0, habit: :chance(100) },
      ],
      bugs: [Bug { name: "pay", model: "fold" }],
      unplugged: [(0, Spell { from: 4, until: 9 })],
      crashed: [(1, Spell { from: 5 })],
      cut_off: [(0, Spell { until: 6 })],
    },
    weather: Weather { loss: 10, repeats: 20, max_delay: 3 },
    deadline: 500,
  }
}

fn complaint_after(was: Str, now: Str) -> Text {
  _ = read(sample.replace(was, now)) catch e { return e.message }
  "none"
}

test complaint_after {
  `"bo"]`, `"ada"]`                                  => "two hosts are named ada"
  `"name": "p1"`, `"name": "p0"`                     => "two phones are named p0"
  `"phone": "p1"`, `"phone": "p7"`                   => "faults[0]: there is no phone p7"
  `"test": "pay"`, `"test": "pat"`                   => "faults[1]: there is no test pat"
  `"pay", "model": "fold"`, `"pay", "model": "flip"` => "faults[1]: there is no phone of model flip"
  `"until": 9`, `"until": 4`                         => "faults[2]: until must be later than from"
  `"host": "bo"`, `"host": "cy"`                     => "faults[3]: there is no host cy"
  `["ada", "bo"]`, `[]`                              => `"hosts": can't be empty`
  `[["fold", "pixel"], ["pixel"]]`, `[]`             => `"tests[0].needs": can't be empty`
  `["pixel"]]`, `[]]`                                => `"tests[0].needs[1]": can't be empty`
  `"name": "pay"`, `"name": "pay\npassed"`           => `"tests[0].name": must be printable, and not blank`
  `"ticks": 7`, `"ticks": 0`                         => `"tests[0].ticks": must be at least 1`
  `"loss": 10`, `"loss": 101`                        => `"network.loss": must be 0 to 100`
  `"blip": 8`, `"blip": 0`                           => "none"
  `"blip": 8`, `"blip": -1`                          => `"timing.blip": must be at least 0`
  `"blip": 8`, `"blip": 2.5`                         => `"timing.blip": must be a whole number`
  `"blip": 8`, `"blip": "8"`                         => `"timing.blip": must be a whole number`
  `"blip": 8`, `"blip": true`                        => `"timing.blip": must be a whole number`
  `"blip": 8`, `"blip": null`                        => `"timing.blip": is null`
  `"FPPF"`, `""`                                     => `"faults[5].pattern": must be one or more of the letters F and P`
  `"FPPF"`, `"FPpF"`                                 => `"faults[5].pattern": must be one or more of the letters F and P`
  `"FPPF"`, `"FP", "chance": 100`                    => "faults[5]: give a pattern or a chance, not both"
  `"FPPF"`, `null`                                   => `"faults[5].pattern": is null`
  `"chance": 50`, `"chance": null`                   => `"faults[0].chance": is null`
  `"strikes": 1`, `"strikes": 0`                     => `"probation.strikes": must be at least 1`
  `"rounds": 2`, `"rounds": 1`                       => `"probation.rounds": must be at least 2`
  `"rounds": 2`, `"rounds": 2.5`                     => `"probation.rounds": must be a whole number`
  `"rounds": 2`, `"rounds": "2"`                     => `"probation.rounds": must be a whole number`
  `"strikes": 1, `, ""                               => `"probation.strikes": is needed`
  `, "rounds": 2`, ""                                => `"probation.rounds": is needed`
  `"rounds": 2`, `"rounds": 2, "days": 1`            => `"probation": line 16: the name at column 44 isn't allowed here`
  `{"strikes": 1, "rounds": 2}`, `null`              => `"probation": is null`
  `"faults"`, `"fualts"`                             => "line 5: fualts isn't allowed here. Did you mean faults?"
}

test "a scenario with no tests is refused" {
  expect read(`{"hosts": ["ada"], "phones": [], "tests": []}`) fails Invalid {
    message: `"tests": can't be empty`,
  }
}
