// These tests run the real main on a simulated machine. They cover the command line, and those in
// end_to_end/ use the helpers here to cover what it prints for each kind of scenario.
import random
import server/scenarios { CommandResult, run_command, start_command }
import ./audit_report { audit_report }
import ./random_scenarios {
  any_flaky_scenario, any_harsh_scenario, any_loose_scenario, any_scenario, file_for,
}

const bank: [u8] = embed "../scenarios/bank.json"
const chain: [u8] = embed "../scenarios/chain.json"
const small: [u8] = embed "../scenarios/small.json"
const readme: [u8] = embed "../README.md"
const no_ipad = `{"hosts": ["ada"], "phones": [], "tests": [{"name": "a", "needs": [["iPad"]]}]}`

fn with_tool(scene: fn()) {
  scenarios.run(main, autostart: false, () => {
    scenarios.write_file("bank.json", bank)
    scenarios.write_file("chain.json", chain)
    scenarios.write_file("no-ipad.json", no_ipad)
    scenarios.write_file("bad.json", no_ipad.replace(`"ada"`, ""))
    scene()
  })
}

pub fn run_on(scenario: Str, flags: Str = "") -> CommandResult {
  var ran: CommandResult? = none
  with_tool(() => {
    scenarios.write_file("s.json", scenario)
    ran = run_command("s.json {flags}")
  })

  ran else panic("the scene runs the command")
}

// A run that prints just this, and nothing on standard error.
pub fn exits_with(exit_code: u8, stdout: Str) -> CommandResult {
  CommandResult { exit_code, stdout }
}

fn expect_refusal(scenario: Str, message: Str) {
  expect run_on(scenario) == CommandResult { exit_code: 2, stderr: "phone-rack: {message}\n" }
}

test "README.md's first example runs as shown" with scenarios {
  scenario = small.utf8_lossy()
  ran = run_on(scenario)
  expect ran.exit_code == 1
  expect readme.contains("```json\n{scenario}```") and readme.contains("```text\n{ran.stdout}```")
}

test "the exit code tells a pass, a bad build and missing coverage apart" with scenarios {
  with_tool(() => {
    expect run_command("chain.json").exit_code == 0
    expect run_command("bank.json").exit_code == 1
    expect run_command("no-ipad.json").exit_code == 3
  })
}

test "the printed report and the exit code match what the hardware did" with scenarios {
  set_time_limit(120s)
  with_tool(() => {
    var exit_codes = Set<Int>()
    for seed in 0..110 {
      var rng = random.new(seed)
      scenario = if seed >= 90 {
        any_loose_scenario(edit rng)
      } else if seed >= 60 {
        any_flaky_scenario(edit rng)
      } else if seed % 2 == 0 {
        any_scenario(edit rng)
      } else {
        any_harsh_scenario(edit rng)
      }

      scenarios.write_file("random.json", file_for(scenario))
      CommandResult { exit_code, stdout, stderr } = run_command("random.json --seed {seed}")
      expect stderr == ""
      _ = audit_report(scenario.lab, simulation.play(scenario, seed), stdout, exit_code)
      exit_codes.add(exit_code)
    }

    expect exit_codes.keys().sorted() == [0, 1, 3]
  })
}

test "the trace shows a chain of substitutes, and is followed by the same report" with scenarios {
  with_tool(() => {
    traced = run_command("chain.json --trace").stdout
    expect traced.lines().filter(line => line.starts_with("   21  ")) == [
      "   21  login [Fold or Pixel] shifts from fold to pixel",
      "   21  balance [Pixel or Moto] shifts from pixel to moto",
      "   21  bo books fold for split screen [Fold]",
    ]
    expect traced.ends_with("\n\n" + run_command("chain.json").stdout)
  })
}

test "the seed decides the run" with scenarios {
  with_tool(() => {
    first = run_command("bank.json --trace")
    expect run_command("bank.json --trace --seed 1") == first
    expect run_command("bank.json --trace --seed 2") != first
  })
}

test "a reader that goes away ends the tool with 141" with scenarios {
  with_tool(() => {
    process = start_command("chain.json")
    process.close_output()
    expect process.wait_for_exit(1m) == 141
  })
}

test "a scenario that can't be read gets no report" with scenarios {
  with_tool(() => {
    expect run_command("x")
      == CommandResult { exit_code: 2, stderr: "phone-rack: \"x\": no such file or folder\n" }
    expect run_command("bad.json")
      == CommandResult { exit_code: 2, stderr: "phone-rack: \"hosts\": can't be empty\n" }
    expect run_command("bank.json --seed many").exit_code == 2
  })
}

test "a fault with both a pattern and a chance is refused" with scenarios {
  scenario = `
    {
      "hosts": ["ada"],
      "phones": [{"name": "px", "model": "Pixel"}],
      "tests": [{"name": "login", "needs": [["Pixel"]]}],
      "faults": [{"kind": "broken", "phone": "px", "pattern": "FP", "chance": 100}]
    }
    `

  expect_refusal(scenario, "faults[0]: give a pattern or a chance, not both")
}

test "a negative blip is refused" with scenarios {
  scenario = `
    {
      "hosts": ["ada"],
      "phones": [{"name": "fold", "model": "Fold"}],
      "tests": [{"name": "split", "needs": [["Fold"]], "submitted_at": 15}],
      "faults": [],
      "timing": {"reset": 60, "blip": -1}
    }
    `

  expect_refusal(scenario, `"timing.blip": must be at least 0`)
}

test "a fault on an unknown phone is refused" with scenarios {
  scenario = `
    {
      "hosts": ["ada"],
      "phones": [{"name": "px1", "model": "Pixel"}, {"name": "px2", "model": "Pixel"}],
      "tests": [{"name": "login", "needs": [["Pixel"]]}],
      "faults": [{"kind": "broken", "phone": "px3"}]
    }
    `

  expect_refusal(scenario, "faults[0]: there is no phone px3")
}
