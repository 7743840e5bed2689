// Asking for approval, and saving an edit.
import server/scenarios {
  CommandResult, becomes_true, check_all_or_nothing, check_concurrent, run_command, start_command,
  write_file,
}
import ../main { blade_text, one_ply, with_blade }
import ../samples { example, sample_text }

const two_plies = "needs 1 at 0 deg over 0..9000; ply P1 UD/0 0..9000; ply P2 UD/0 4000..6000; note weight = 11.000 kg"
const add_ply = "set blade --from 4000 --to 6000 --count 2"

const listing = """
  Plies
    insert  P2  UD/0  4000..6000  above P1
  Ply count
    4000..6000  1 -> 2
  Notes
    weight  9.000 -> 11.000 kg
  Weight: 9.000 -> 11.000 kg

  """

test "set lists the changes, and saves them once they're approved" with scenarios {
  with_blade(sample_text(one_ply), () => {
    expect run_command(add_ply, input: each("y\n", " YES\r\n"))
      == CommandResult { stdout: listing, stderr: "Save these changes? [y/N] Saved.\n" }
    expect blade_text() == sample_text(two_plies)
    expect run_command(add_ply).stderr == "Nothing to change.\n"
  })
}

test "any other answer, or none, saves nothing" with scenarios {
  with_blade(sample_text(one_ply), () => {
    expect run_command(add_ply, input: each("", "\n", "n\n", "yes, but\n")) == CommandResult {
      exit_code: 1,
      stdout: listing,
      stderr: "Save these changes? [y/N] plies: not approved, so nothing was saved\n",
    }

    expect blade_text() == sample_text(one_ply)
  })
}

test "README.md's example lists its cuts, and leaves a sound file if it isn't approved"
    with scenarios {
  blade = example.utf8_lossy()
  with_blade(blade, () => {
    ran = run_command("set blade --from 13000 --to 17000 --count 6", input: "n\n")
    expect ran == CommandResult {
      exit_code: 1,
      stdout: """
        Plies
          shorten  P06  UD/0  0..13150      was 0..18000
          split    P11  UD/0  17000..18000  from P06
          shorten  P07  UD/0  0..13000      was 0..14100
        Ply count
          13000..13150  8 -> 7
          13150..14100  8 -> 6
          14100..17000  7 -> 6
        Notes
          weight  155.115 -> 149.918 kg
        Weight: 155.115 -> 149.918 kg

        """,
      stderr: "Save these changes? [y/N] plies: not approved, so nothing was saved\n",
    }

    expect blade_text() == blade
    expect run_command("check blade") == CommandResult { stdout: "No problems.\n" }
  })
}

test "--yes saves without asking, unless it's a dry run" with scenarios {
  with_blade(sample_text(one_ply), () => {
    expect run_command("{add_ply} --yes --dry-run")
      == CommandResult { stdout: listing, stderr: "Dry run, so nothing was saved.\n" }
    expect blade_text() == sample_text(one_ply)
    expect run_command("{add_ply} --yes") == CommandResult { stdout: listing, stderr: "Saved.\n" }
    expect blade_text() == sample_text(two_plies)
  })
}

test "stale notes are refreshed even if no ply changes" with scenarios {
  with_blade(sample_text(two_plies.replace("11.000", "?")), () => {
    expect run_command("{add_ply} -y").exit_code == 0
    expect blade_text() == sample_text(two_plies)
  })
}

test "a change made while the question is open isn't overwritten" with scenarios {
  with_blade(sample_text(one_ply), () => {
    process = start_command(add_ply, has_terminal: true)
    expect becomes_true(1s, () => process.terminal_output().contains("[y/N]"))
    write_file("blade", sample_text("{one_ply}; # mine"))
    process.type_text("y\r")
    expect process.wait_for_exit(1m) == 3
    expect blade_text() == sample_text("{one_ply}; # mine")
  })
}

test "two edits at once act as if one ran after the other" with scenarios {
  other = each("set blade --from 1000 --to 2000 --count 3 -y", "show blade")
  with_blade(sample_text(one_ply), () => check_concurrent("{add_ply} -y", other, busy: [
    "changed after it was read",
  ]))
}

test "whatever fails, the schedule is the old one or the new one" with scenarios {
  with_blade(sample_text(one_ply), () => check_all_or_nothing("{add_ply} -y"))
}

const spliced_ply = "ply P1 UD/0 0..5000; ply P2 UD/0 4800..9000; note weight = 9.200 kg"
const join_splice = "join blade P1 P2 -y"

test "repeating a join changes nothing more" with scenarios {
  with_blade(sample_text(spliced_ply), () => {
    for exit_code in [0, 2] {
      expect run_command(join_splice).exit_code == exit_code
      expect blade_text() == sample_text(
        "ply P1 UD/0 0..9000; # removed: ply P2 UD/0 4800..9000; note weight = 9.000 kg"
      )
    }
  })
}

test "a join and another edit at once act as if one ran after the other" with scenarios {
  other = each("set blade --from 1000 --to 2000 --count 3 -y", "join blade P2 P1 -y")
  with_blade(sample_text(spliced_ply), () => check_concurrent(join_splice, other, busy: [
    "changed after it was read",
  ]))
}

test "whatever fails, a join is saved completely or not at all" with scenarios {
  with_blade(sample_text(spliced_ply), () => check_all_or_nothing(join_splice))
}
