// The `plies` command. Only this module reads, writes or asks anything.
import cli
import io
import system
import ./report
import ./schedule { Schedule, Unreadable }

// Edits a turbine blade's ply schedule.
type Command =
  | show(file: cli.File)   // print the ply counts along the blade
  | check(file: cli.File)  // list broken rules and notes that are out of date

Command is cli.Cli

table Exit     | code: u8 {
  refused      | 1
  bad_input    | 2
  write_failed | 3
}

type Failure { exit: Exit, message: Text }

fn read_schedule(file: cli.File) -> Schedule {
  text = io.read_text(file.path()) catch e {
    fail Failure { exit: :bad_input, message: e.unquoted() }
  }

  schedule.parse(text) catch e {
    fail Failure { exit: :bad_input, message: "{file.text()}: {e}" }
  }
}

fn print(text: Str) {
  io.write_stdout(text) catch e {
    fail Failure { exit: :write_failed, message: "output was lost: {e}" }
  }
}

fn check(file: cli.File) {
  problems = report.problems(read_schedule(file))
  if problems.is_empty() { return print("No problems.\n") }
  print(problems.join("\n") + "\n")
  fail Failure { exit: :refused, message: "found {problems.size.with_noun("problem", "problems")}" }
}

fn run(command: Command) {
  match command {
    :show(file) => print(report.profile(read_schedule(file).layup))
    :check(file) => check(file)
  }
}

fn main() -> u8 {
  command = cli.read<Command>("plies") catch e { return cli.report(e) }
  run(command) catch failure {
    return io.report(failure.exit.code, "plies: {system.unquoted_line(failure.message)}")
  }

  0
}
