// The command. It reads the files and prints the report, and is the only module that uses ports.
import cli
import io
import ./boards
import ./report
import ./sheet { Mistake }

// Checks a surfboard's measurements for bumps.
data Options {
  board: cli.File,  // the board's outline, bottom curve and cross sections
}

Options is cli.Cli { board as "BOARD" }

table Outcome  | exit_code: u8 {
  ready_to_cut | 0
  has_faults   | 1
  bad_input    | 2
  output_lost  | 3
}

data BadInput { message: Text }

fn load<T: Owned>(file: cli.File, parse: fn(Str) -> T fails Mistake) -> T {
  text = io.read_text(file.path()) catch e { fail BadInput { message: "{e.unquoted()}" } }
  parse(text) catch mistake {
    line = mistake.line.map(number => ":{number}") else ""
    fail BadInput { message: "{file.text()}{line}: {mistake.message}" }
  }
}

fn complain(outcome: Outcome, message: Str) -> Outcome {
  io.print_error("bumps: {message}")
  outcome
}

fn run(options: Options) -> Outcome {
  found = report.on_bumps(load(options.board, boards.parse))
  io.with_stdout(print => print(found.text)) catch e {
    return complain(:output_lost, "the report is incomplete: {e.unquoted()}")
  }

  if found.has_faults { :has_faults } else { :ready_to_cut }
}

fn main() -> u8 {
  options = cli.read<Options>("bumps") catch e { return cli.report(e) }
  outcome = run(options) catch e { complain(:bad_input, e.message) }
  outcome.exit_code
}
