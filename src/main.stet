// valvecheck DIAGRAM
//
// Reads the files, prints the result and chooses the exit code. No other module uses a port.
import cli
import io
import system
import ./listing { list_equipment }
import ./mistakes { Refusal }
import ./tracing { read_diagram }

// Lists the equipment in a piping diagram.
data Options {
  diagram: cli.File,  // the typed piping diagram
}

Options is cli.Cli { diagram as "DIAGRAM" }

table Outcome | exit_code: u8 {
  clear       | 0
  bad_input   | 2
  output_lost | 3
}

fn complain(message: Str) { Log.line("{system.unquoted_line(message)}") }

// If the file can't be read or is refused, this says why and fails.
fn load<T: Owned>(file: cli.File, parse: fn(Str) -> T fails Refusal) -> T {
  text = io.read_text(file.path()) catch e {
    complain("valvecheck: {e.unquoted()}")
    fail Outcome.bad_input
  }

  parse(text) catch refusal {
    for mistake in refusal.mistakes { complain("{file.text()}:{mistake.place}: {mistake.message}") }
    fail Outcome.bad_input
  }
}

fn run(options: Options) -> Outcome {
  diagram = load(options.diagram, text => read_diagram(text))
  io.with_stdout(add => add(list_equipment(diagram.network))) catch e {
    complain("valvecheck: the output is incomplete: {e.unquoted()}")
    fail Outcome.output_lost
  }

  :clear
}

fn main() -> u8 {
  options = cli.read<Options>("valvecheck") catch e { return cli.report(e) }
  outcome = run(options) catch failure { failure }
  outcome.exit_code
}
