// These tests run the real main on a simulated machine.
import server/scenarios {
  CommandResult, becomes_true, check_all_or_nothing, check_concurrent, read_file, run_command,
  start_command, write_file,
}
import ./samples { sample_text }

// Runs a test's commands on a machine where the file `blade` holds a schedule with these
// statements.
fn with_blade(statements: Str, scene: fn()) {
  scenarios.run(main, autostart: false, files: [("blade", sample_text(statements))], scene)
}

test "show prints the counts between each two ply ends" with scenarios {
  with_blade("ply A UD/0 0..8000; ply B BX/45 2000..5000", () => {
    expect run_command("show blade") == CommandResult {
      stdout: """
        from     to  plies     mm  0 deg  45 deg
           0   2000      1  1.000      1       0
        2000   5000      2  1.500      1       1
        5000   8000      1  1.000      1       0
        8000  10000      0  0.000      0       0

        Weight: 9.200 kg

        """,
    }
  })
}

test "a schedule that can't be read exits with 2" with scenarios {
  with_blade("ply A UD/0 9..3", () => {
    expect run_command("show blade") == CommandResult {
      exit_code: 2,
      stderr: "plies: blade: line 7: expected a span that starts before it ends, but found `9..3`\n",
    }

    expect run_command("show other")
      == CommandResult { exit_code: 2, stderr: "plies: other: no such file or folder\n" }
  })
}

test "check lists every problem, and exits with 1" with scenarios {
  plies = "ply A UD/0 0..8000; ply B BX/45 0..7950"
  with_blade("needs 2 at 0 deg over 0..500; {plies}; note thickness at 0 = 2 mm", () => {
    expect run_command("check blade") == CommandResult {
      exit_code: 1,
      stdout: """
        position 0 needs 2 plies at 0 deg, but has 1
        the ends of B at 7950 and A at 8000 are less than 100 mm apart
        line 10: the thickness at 0 is 1.500 mm, not 2

        """,
      stderr: "plies: found 3 problems\n",
    }
  })
}

test "check passes a schedule that only just keeps its rules" with scenarios {
  plies = "ply A UD/0 0..8000; ply B BX/45 0..7900"
  with_blade("needs 1 at 0 deg over 0..8000; {plies}; note thickness at 0 = 1.5 mm", () => {
    expect run_command("check blade") == CommandResult { stdout: "No problems.\n" }
  })
}

const one_ply = "needs 1 at 0 deg over 0..9000; ply P1 UD/0 0..9000; note weight = 9.000 kg"
const two_plies = "needs 1 at 0 deg over 0..9000; ply P1 UD/0 0..9000; ply P2 UD/0 4000..6000; note weight = 11.000 kg"
const add_ply = "set blade --from 4000 --to 6000 --count 2"

const listing = """
  Plies
    insert  P2  UD/0  4000..6000  above P1
  Ply count
    4000..6000  1 -> 2
  Notes
    weight  9.000 -> 11.000 kg
  Weight: 9.000 -> 11.000 kg

  """

fn blade_is(statements: Str) -> Bool { read_file("blade") == sample_text(statements) }

test "set lists the changes, and saves them once they're approved" with scenarios {
  with_blade(one_ply, () => {
    expect run_command(add_ply, input: each("y\n", " YES\r\n"))
      == CommandResult { stdout: listing, stderr: "Save these changes? [y/N] Saved.\n" }
    expect blade_is(two_plies)
    expect run_command(add_ply).stderr == "Nothing to change.\n"
  })
}

test "any other answer, or none, saves nothing" with scenarios {
  with_blade(one_ply, () => {
    expect run_command(add_ply, input: each("", "\n", "n\n", "yes, but\n")) == CommandResult {
      exit_code: 1,
      stdout: listing,
      stderr: "Save these changes? [y/N] plies: not approved, so nothing was saved\n",
    }

    expect blade_is(one_ply)
  })
}

test "--yes saves without asking, unless it's a dry run" with scenarios {
  with_blade(one_ply, () => {
    expect run_command("{add_ply} --yes --dry-run")
      == CommandResult { stdout: listing, stderr: "Dry run, so nothing was saved.\n" }
    expect blade_is(one_ply)
    expect run_command("{add_ply} --yes") == CommandResult { stdout: listing, stderr: "Saved.\n" }
    expect blade_is(two_plies)
  })
}

test "stale notes are refreshed even if no ply changes" with scenarios {
  with_blade(two_plies.replace("11.000", "?"), () => {
    expect run_command("{add_ply} -y").exit_code == 0
    expect blade_is(two_plies)
  })
}

test "a refusal exits with 1, and a bad request with 2" with scenarios {
  with_blade(one_ply, () => {
    expect run_command("set blade --from 0 --to 500 --count 0 -y") == CommandResult {
      exit_code: 1,
      stderr: "plies: refused: the requirements and locked plies at 0 take a count of at least 1\n",
    }

    expect run_command("set blade --from 0 --to 10001 --count 2 -y") == CommandResult {
      exit_code: 2,
      stderr: "plies: blade: --to is past the tip, which is at 10000\n",
    }

    for options in ["--from 5 --to 5 --count 2", "--from 0 --to 5 --count -1", "--from 0 --to 5"] {
      expect run_command("set blade {options} -y").exit_code == 2
    }

    expect blade_is(one_ply)
  })
}

test "a requirement isn't lost behind a comment that ends with a carriage return" with scenarios {
  with_blade("# Loads\r{one_ply}", () => {
    expect run_command("set blade --from 0 --to 500 --count 0 -y") == CommandResult {
      exit_code: 2,
      stderr: "plies: blade: line 7: it has a line break that isn't LF or CR LF\n",
    }
  })
}

test "a change made while the question is open isn't overwritten" with scenarios {
  with_blade(one_ply, () => {
    process = start_command(add_ply, has_terminal: true)
    expect becomes_true(1s, () => process.terminal_output().contains("[y/N]"))
    write_file("blade", sample_text("{one_ply}; # mine"))
    process.type_text("y\r")
    expect process.wait_for_exit(1m) == 3
    expect blade_is("{one_ply}; # mine")
  })
}

test "two edits at once act as if one ran after the other" with scenarios {
  other = each("set blade --from 1000 --to 2000 --count 3 -y", "show blade")
  with_blade(one_ply, () => check_concurrent("{add_ply} -y", other, busy: [
    "changed after it was read",
  ]))
}

test "whatever fails, the schedule is the old one or the new one" with scenarios {
  with_blade(one_ply, () => check_all_or_nothing("{add_ply} -y"))
}
