// The command. It reads the files and prints the report, and is the only module that uses ports.
import cli
import io
import ./blanks
import ./boards
import ./fitting
import ./report
import ./sheet { Mistake }
import ./surface

// Checks a surfboard's measurements for bumps, and that the board fits inside a blank.
data Options {
  board: cli.File,   // the board's outline, bottom curve, foil and cross sections
  blank: cli.File?,  // the blank's dimensions, and how much foam to leave
}

Options is cli.Cli { board as "BOARD", blank as "BLANK" }

table Outcome | exit_code: u8 {
  no_faults   | 0
  has_faults  | 1
  bad_input   | 2
  output_lost | 3
}

data BadInput { message: Text }

fn load<T: Owned>(file: cli.File, parse: fn(Str) -> T fails Mistake) -> T {
  text = io.read_text(file.path()) catch e { fail BadInput { message: "{e.unquoted()}" } }
  parse(text) catch mistake {
    line = mistake.line.map(number => ":{number}") else ""
    fail BadInput { message: "{file.text()}{line}: {mistake.message}" }
  }
}

fn complain(outcome: Outcome, message: Str) -> Outcome {
  io.print_error("bumps: {message}")
  outcome
}

fn run(options: Options) -> Outcome {
  board = load(options.board, boards.parse)
  var reports: List<report.Report> = [report.on_bumps(board)]
  if report.on_sections(board) is some(faults) { reports.push(faults) }
  if options.blank is some(file) {
    blank = load(file, blanks.parse)
    reports.push(report.on_fit(fitting.fit(blank, surface.sample(board))))
  }

  io.with_stdout(print => print(reports.map(each => each.text).join("\n"))) catch e {
    return complain(:output_lost, "the report is incomplete: {e.unquoted()}")
  }

  if reports.any(each => each.has_faults) { :has_faults } else { :no_faults }
}

fn main() -> u8 {
  options = cli.read<Options>("bumps") catch e { return cli.report(e) }
  outcome = run(options) catch e { complain(:bad_input, e.message) }
  outcome.exit_code
}
