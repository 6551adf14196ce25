// These tests run the real main on a simulated machine.
import random
import server/scenarios { CommandResult, run_command, start_command }
import ./audit_report { audit_report }
import ./random_scenarios { any_harsh_scenario, any_scenario, file_for }

const bank: [u8] = embed "../scenarios/bank.json"
const chain: [u8] = embed "../scenarios/chain.json"
const no_ipad = `{"hosts": ["ada"], "phones": [], "tests": [{"name": "a", "needs": [["iPad"]]}]}`

fn with_tool(scene: fn()) {
  scenarios.run(main, autostart: false, () => {
    scenarios.write_file("bank.json", bank)
    scenarios.write_file("chain.json", chain)
    scenarios.write_file("no-ipad.json", no_ipad)
    scenarios.write_file("bad.json", no_ipad.replace(`"ada"`, ""))
    scene()
  })
}

test "the exit code tells a pass, a bad build and missing coverage apart" with scenarios {
  with_tool(() => {
    expect run_command("chain.json").exit_code == 0
    expect run_command("bank.json").exit_code == 1
    expect run_command("no-ipad.json").exit_code == 3
  })
}

test "the printed report and the exit code match what the hardware did" with scenarios {
  set_time_limit(120s)
  with_tool(() => {
    var exit_codes = Set<Int>()
    for seed in 0..60 {
      var rng = random.new(seed)
      scenario = if seed % 2 == 0 { any_scenario(edit rng) } else { any_harsh_scenario(edit rng) }
      scenarios.write_file("random.json", file_for(scenario))
      CommandResult { exit_code, stdout, stderr } = run_command("random.json --seed {seed}")
      expect stderr == ""
      _ = audit_report(scenario.lab, simulation.play(scenario, seed), stdout, exit_code)
      exit_codes.add(exit_code)
    }

    expect exit_codes.keys().sorted() == [0, 1, 3]
  })
}

test "a scenario that can't be read gets no report" with scenarios {
  with_tool(() => {
    expect run_command("x")
      == CommandResult { exit_code: 2, stderr: "phone-rack: \"x\": no such file or folder\n" }
    expect run_command("bad.json")
      == CommandResult { exit_code: 2, stderr: "phone-rack: \"hosts\": can't be empty\n" }
    expect run_command("bank.json --seed many").exit_code == 2
  })
}

test "the trace shows a chain of substitutes, and is followed by the same report" with scenarios {
  with_tool(() => {
    traced = run_command("chain.json --trace").stdout
    expect traced.lines().filter(line => line.starts_with("   21  ")) == [
      "   21  login [Fold or Pixel] shifts from fold to pixel",
      "   21  balance [Pixel or Moto] shifts from pixel to moto",
      "   21  bo books fold for split screen [Fold]",
    ]
    expect traced.ends_with("\n\n" + run_command("chain.json").stdout)
  })
}

test "the seed decides the run" with scenarios {
  with_tool(() => {
    first = run_command("bank.json --trace")
    expect run_command("bank.json --trace --seed 1") == first
    expect run_command("bank.json --trace --seed 2") != first
  })
}

test "a reader that goes away ends the tool with 141" with scenarios {
  with_tool(() => {
    process = start_command("chain.json")
    process.close_output()
    expect process.wait_for_exit(1m) == 141
  })
}
