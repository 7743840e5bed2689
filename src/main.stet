// The `plies` command. Only this module reads, writes or asks anything.
import cli
import file_changes { Snapshot }
import io
import system
import unix { Stderr }
import ./changes
import ./join { find_pair }
import ./layup { Position, Span }
import ./plan { Request }
import ./proposal { propose, propose_join }
import ./report
import ./schedule { Schedule }

// All that's ever written to a file is a proposal's text, once it has been approved.
claim never uses files except [files.read, io.sync, io.sync_parent, Snapshot.replace_if_unchanged]

claim before Snapshot.replace_if_unchanged(_, _, bytes) {
  is_approved returned true
    and ((last propose returned proposal and bytes == proposal.text.bytes)
      or (last propose_join returned joined and bytes == joined.text.bytes))
}

// Edits a turbine blade's ply schedule.
type Command =
  | set(file: cli.File, SetOptions, Approval)  // change the ply count over a stretch
  | join(file: cli.File, id: Text, other_id: Text, Approval)  // join two plies into one
  | show(file: cli.File)  // print the ply counts along the blade
  | check(file: cli.File)  // list broken rules and notes that are out of date

// This is far more than any blade has, and stops a mistyped count from running for hours.
type Count = Int where 0 <= it <= 5000

data SetOptions {
  from: Position,  // where the stretch starts, in mm from the root
  to: Position,    // where it ends
  count: Count,    // how many plies it should have, in all directions together
} where from < to, "--from has to be less than --to"

data Approval {
  yes: Bool,      // save without asking
  dry_run: Bool,  // list the changes, and save nothing
}

Command is cli.Cli
SetOptions is cli.Cli { from as "--from MM", to as "--to MM" }
Approval is cli.Cli { yes as "-y --yes", dry_run as "-n --dry-run" }

table Exit     | code: u8 {
  refused      | 1
  bad_input    | 2
  write_failed | 3
}

type Failure { exit: Exit, message: Text }

fn bad_file(file: cli.File, reason: Str) -> Failure {
  Failure { exit: :bad_input, message: "{file.text()}: {reason}" }
}

// The snapshot lets a save notice that somebody else has changed the file since.
fn load(file: cli.File) -> (Snapshot, Schedule) {
  claim if succeeds {
    result.0.bytes is some(bytes)
      and bytes.utf8() is some(text)
      and identical(schedule.parse(text), result.1)
  }

  snapshot = file_changes.snapshot(file.path()) catch e {
    fail Failure { exit: :bad_input, message: e.unquoted() }
  }

  bytes = snapshot.bytes else fail bad_file(file, "no such file or folder")
  text = bytes.utf8() else fail bad_file(file, "it isn't UTF-8 text")
  parsed = schedule.parse(text) catch e { fail bad_file(file, "{e}") }
  (snapshot, parsed)
}

fn print(text: Str) {
  claim if succeeds { io.printed() == text.bytes }

  io.write_stdout(text) catch e {
    fail Failure { exit: :write_failed, message: "output was lost: {e}" }
  }
}

fn check(file: cli.File) {
  claim if succeeds { last load returned loaded and report.is_faultless(loaded.1) }
  claim if fails and load never failed and print never failed {
    fails Failure { exit: :refused, .. }
      and last load returned loaded
      and not report.is_faultless(loaded.1)
  }

  problems = report.problems(load(file).1)
  if problems.is_empty() { return print("No problems.\n") }
  print(problems.join("\n") + "\n")
  fail Failure { exit: :refused, message: "found {problems.size.with_noun("problem", "problems")}" }
}

fn is_yes(answer: [u8]) -> Bool {
  answer.trim().equals_no_case_ascii("y") or answer.trim().equals_no_case_ascii("yes")
}

fn is_approved(approval: Approval) -> Bool {
  claim if succeeds and result and not approval.yes {
    last io.read_stdin_line returned some(answer) and is_yes(answer)
  }

  if approval.yes { return true }
  _ = Stderr.write("Save these changes? [y/N] ")
  line = io.read_stdin_line(system.no_limit) catch e {
    fail Failure { exit: :bad_input, message: "the answer can't be read: {e}" }
  }

  line is some(answer) and is_yes(answer)
}

// A run that was cut short may have saved its edit without getting it onto the disk.
fn sync(file: cli.File) {
  {
    io.sync(file.path())
    io.sync_parent(file.path())
  } catch e {
    fail Failure { exit: :write_failed, message: "couldn't sync {e.unquoted()}" }
  }
}

fn save_if_approved(file: cli.File, snapshot: Snapshot, text: Str, approval: Approval) {
  if approval.dry_run { return io.print_error("Dry run, so nothing was saved.") }
  if snapshot.bytes == text.bytes {
    sync(file)
    return io.print_error("Nothing to change.")
  }

  if not is_approved(approval) {
    fail Failure { exit: :refused, message: "not approved, so nothing was saved" }
  }

  snapshot.replace_if_unchanged(file.path(), text) catch e {
    message = if e.reason is :changed {
      "{file.text()} changed after it was read, so nothing was saved"
    } else {
      "couldn't save {e.unquoted()}"
    }

    fail Failure { exit: :write_failed, message }
  }

  io.print_error("Saved.")
}

fn set(file: cli.File, options: SetOptions, approval: Approval) {
  claim if approval.dry_run { Snapshot.replace_if_unchanged never called }

  // What's proposed is the edit that was asked for, of the schedule that was read.
  claim before propose(before, request) {
    last load returned loaded
      and before == loaded.1
      and (request.stretch.start, request.stretch.end) == (options.from, options.to)
      and request.count == options.count
  }

  // A save looks for changes since that very reading.
  claim before Snapshot.replace_if_unchanged(seen, _, _) {
    last load returned loaded and identical(seen, loaded.0)
  }

  // Its list of changes, and nothing else, has been printed before it's approved or saved.
  claim before is_approved(given) {
    given == approval
      and last propose(before, request) returned proposal
      and io.printed() == changes.list(before, proposal.plan, request.stretch).bytes
  }

  claim before Snapshot.replace_if_unchanged(_, _, bytes) {
    last propose(before, request) returned proposal
      and bytes == proposal.text.bytes
      and io.printed() == changes.list(before, proposal.plan, request.stretch).bytes
  }

  (snapshot, before) = load(file)
  if options.to > before.layup.length {
    fail bad_file(file, "--to is past the tip, which is at {before.layup.length}")
  }

  stretch = Span { start: options.from, end: options.to }
  proposal = propose(before, Request { stretch, count: options.count }) catch refusal {
    fail Failure { exit: :refused, message: "refused: {refusal}" }
  }

  print(changes.list(before, proposal.plan, stretch))
  save_if_approved(file, snapshot, proposal.text, approval)
}

fn join_plies(file: cli.File, id: Str, other_id: Str, approval: Approval) {
  claim if approval.dry_run { Snapshot.replace_if_unchanged never called }

  // What's proposed is the join of the plies that were named, in the schedule that was read.
  claim before propose_join(before, pair) {
    last load returned loaded
      and before == loaded.1
      and join.is_named(pair, before.layup.plies, id, other_id)
  }

  claim before is_approved(given) {
    given == approval
      and last propose_join(before, _) returned proposal
      and io.printed() == changes.list(before, proposal.plan, none).bytes
  }

  claim before Snapshot.replace_if_unchanged(seen, _, bytes) {
    last load returned loaded
      and identical(seen, loaded.0)
      and last propose_join(before, _) returned proposal
      and bytes == proposal.text.bytes
      and io.printed() == changes.list(before, proposal.plan, none).bytes
  }

  (snapshot, before) = load(file)
  pair = find_pair(before.layup.plies, id, other_id) catch e { fail bad_file(file, "{e}") }
  proposal = propose_join(before, pair) catch refusal {
    fail Failure { exit: :refused, message: "refused: {refusal}" }
  }

  print(changes.list(before, proposal.plan, none))
  save_if_approved(file, snapshot, proposal.text, approval)
}

fn run(command: Command) {
  match command {
    :set(file, options, approval) => set(file, options, approval)
    :join(file, id, other_id, approval) => join_plies(file, id, other_id, approval)
    :show(file) => print(report.profile(load(file).1.layup))
    :check(file) => check(file)
  }
}

fn main() -> u8 {
  command = cli.read<Command>("plies") catch e { return cli.report(e) }
  run(command) catch failure {
    return io.report(failure.exit.code, "plies: {system.unquoted_line(failure.message)}")
  }

  0
}
