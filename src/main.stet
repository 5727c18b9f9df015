// valvecheck [--brief] DIAGRAM [PLAN]
//
// Reads the files, prints the result and chooses the exit code. No other module uses a port.
import cli
import io
import system
import ./checks { check_plan }
import ./diagram_reader { read_diagram }
import ./listing { list_equipment }
import ./mistakes { Refusal }
import ./picture
import ./plan_reader { read_plan }
import ./review

// Checks a plan of valve changes for unintended paths between tanks.
data Options {
  diagram: cli.File,  // the typed piping diagram
  plan: cli.File?,    // the steps to check. With none, the diagram's equipment is listed
  brief: Bool,        // leave the drawings out of the review
}

Options is cli.Cli { diagram as "DIAGRAM", plan as "PLAN" }

table Outcome | exit_code: u8 {
  clear       | 0
  problems    | 1
  bad_input   | 2
  output_lost | 3
}

fn complain(message: Str) { Log.line("{system.unquoted_line(message)}") }

// If the file can't be read or is refused, this says why and fails.
fn load<T: Owned>(file: cli.File, parse: fn(Str) -> T fails Refusal) -> T {
  text = io.read_text(file.path()) catch e {
    complain("valvecheck: {e.unquoted()}")
    fail Outcome.bad_input
  }

  parse(text) catch refusal {
    for mistake in refusal.mistakes { complain("{file.text()}:{mistake.place}: {mistake.message}") }
    fail Outcome.bad_input
  }
}

fn print(text: Str) {
  io.with_stdout(add => add(text)) catch e {
    complain("valvecheck: the output is incomplete: {e.unquoted()}")
    fail Outcome.output_lost
  }
}

fn run(options: Options) -> Outcome {
  // A plan is passed just when it was checked, and no check has a problem.
  claim if succeeds and options.plan is not none {
    any check_plan returned found {
      (result is :clear) == every check in found { not check.has_problem() }
    }
  }

  // What's checked is the plan that was read, on the diagram that was read.
  claim before check_plan(checked_network, checked_plan) {
    (any read_diagram returned drawn { identical(checked_network, drawn.network) })
      and any read_plan(_, named_network) returned typed {
        identical(named_network, checked_network) and identical(checked_plan, typed)
      }
  }

  diagram = load(options.diagram, text => read_diagram(text))
  network = diagram.network
  plan_file = options.plan else {
    print(list_equipment(network))
    return :clear
  }

  plan = load(plan_file, text => read_plan(text, network))
  checks = check_plan(network, plan)
  print(review.summary(network, plan, checks))
  if not options.brief { print("\n" + picture.key) }
  for number, check in checks {
    print("\n" + review.heading(network, plan, number))
    if not options.brief { print("\n{picture.draw(diagram, check)}\n") }
    print(review.findings(network, plan, check))
  }

  if checks.any(check => check.has_problem()) { :problems } else { :clear }
}

fn main() -> u8 {
  options = cli.read<Options>("valvecheck") catch e { return cli.report(e) }
  outcome = run(options) catch failure { failure }
  outcome.exit_code
}
