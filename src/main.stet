// phone-rack SCENARIO [--seed N] [--trace]
import cli
import io
import system
import ./report
import ./scenario_file
import ./simulation
import ./trace

// Simulates hosts that share a rack of phones, and reports on their tests.
data Options {
  scenario: cli.File,
  seed: Int = 1,  // decides the network's luck, and that of flaky phones and bugs
  trace: Bool,    // print each event before the report
}

Options is cli.Cli { scenario as "SCENARIO", seed as "--seed N" }

fn complain(message: Str) -> u8 { io.report(2, "phone-rack: {system.unquoted_line(message)}") }

fn main() -> u8 {
  // The verdicts decide the exit code, unless the report couldn't be printed.
  claim after simulation.play(played, _) returned history {
    report.is_exit_code_for(played.lab, history.casebook, result)
      or (result == 2 and io.with_stdout failed _)
  }

  // Only --help and the like can exit with 0 when nothing was played.
  claim result == 2 or simulation.play returned _ or cli.report called

  options = cli.read<Options>("phone-rack") catch e { return cli.report(e) }
  source = io.read(options.scenario.path()) catch e { return complain("{e}") }
  scenario = scenario_file.read(source) catch e { return complain(e.message) }
  history = simulation.play(scenario, options.seed)

  io.with_stdout(print => {
    if options.trace { print(trace.write(scenario.lab, history.timeline) + "\n") }
    print(report.write(scenario.lab, history))
  }) catch e {
    return complain("the report is incomplete: {e}")
  }

  report.conclusion_on(scenario.lab, history.casebook).exit_code
}
