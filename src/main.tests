// Runs the real main on a simulated machine. The tests here are of `show`, `check` and exit codes,
// and those in commands/ use the same helpers for edits.
import server/scenarios { CommandResult, read_file, run_command }
import ./samples { example, limited, long_blade, sample_text }

// Runs a test's commands on a machine where the file `blade` holds this text.
pub fn with_blade(text: Str, scene: fn()) {
  scenarios.run(main, autostart: false, files: [("blade", text)], scene)
}

pub fn blade_text() -> Text { read_file("blade") else panic("the file is still there") }

// Returns the list of changes of a `set` that has to be saved, and to change nothing if repeated.
pub fn set_count(from: Int, to: Int, count: Int) -> Text {
  command = "set blade --from {from} --to {to} --count {count} --yes"
  ran = run_command(command)
  expect (ran.exit_code, ran.stderr) == (0, "Saved.\n")
  expect run_command(command).stderr == "Nothing to change.\n"
  ran.stdout
}

pub const one_ply = "needs 1 at 0 deg over 0..9000; ply P1 UD/0 0..9000; note weight = 9.000 kg"

test "show prints the counts between each two ply ends" with scenarios {
  with_blade(sample_text("ply A UD/0 0..8000; ply B BX/45 2000..5000"), () => {
    expect run_command("show blade") == CommandResult {
      stdout: """
        from     to  plies     mm  0 deg  45 deg
           0   2000      1  1.000      1       0
        2000   5000      2  1.500      1       1
        5000   8000      1  1.000      1       0
        8000  10000      0  0.000      0       0

        Weight: 9.200 kg

        """,
    }
  })
}

test "check lists every problem, and exits with 1" with scenarios {
  plies = "ply A UD/0 0..8000; ply B BX/45 0..7950"
  blade = sample_text("needs 2 at 0 deg over 0..500; {plies}; note thickness at 0 = 2 mm")
  with_blade(blade, () => {
    expect run_command("check blade") == CommandResult {
      exit_code: 1,
      stdout: """
        position 0 needs 2 plies at 0 deg, but has 1
        the ends of B at 7950 and A at 8000 are less than 100 mm apart
        line 10: the thickness at 0 is 1.500 mm, not 2

        """,
      stderr: "plies: found 3 problems\n",
    }
  })
}

test "check lists short plies in stack order, between bunched ends and notes" with scenarios {
  plies = "ply P2 UD/0 5000..5499; ply P3 UD/0 0..300; ply P4 UD/0 350..850; "
    + "ply P5 UD/0 7000..7200 locked; note thickness at 100 = 1.000 mm"
  with_blade(limited(plies), () => {
    expect run_command("check blade") == CommandResult {
      exit_code: 1,
      stdout: """
        the ends of P3 at 300 and P4 at 350 are less than 100 mm apart
        ply P2 is 499 mm long, but the shortest allowed is 500 mm
        ply P3 is 300 mm long, but the shortest allowed is 500 mm
        line 12: the thickness at 100 is 2.000 mm, not 1.000

        """,
      stderr: "plies: found 4 problems\n",
    }
  })
}

test "check passes a schedule that only just keeps its rules" with scenarios {
  plies = "ply A UD/0 0..8000; ply B BX/45 0..7900"
  blade = sample_text("needs 1 at 0 deg over 0..8000; {plies}; note thickness at 0 = 1.5 mm")
  with_blade(blade, () => {
    expect run_command("check blade") == CommandResult { stdout: "No problems.\n" }
  })
}

test "a schedule that can't be read exits with 2" with scenarios {
  with_blade(sample_text("ply A UD/0 9..3"), () => {
    expect run_command("show blade") == CommandResult {
      exit_code: 2,
      stderr: "plies: blade: line 7: expected a span that starts before it ends, but found `9..3`\n",
    }

    expect run_command("show other")
      == CommandResult { exit_code: 2, stderr: "plies: other: no such file or folder\n" }
  })
}

test "a schedule with a fabric that isn't declared is left as it is" with scenarios {
  plies = "ply P1 UD/0 0..9000; ply P2 Carbon/0 0..8000"
  blade = long_blade(plies)
  complaint = "plies: blade: line 8: no `fabric` line declares `Carbon`\n"
  with_blade(blade, () => {
    expect run_command("set blade --from 2000 --to 4000 --count 3 --yes")
      == CommandResult { exit_code: 2, stderr: complaint }
    expect blade_text() == blade
  })
}

test "a requirement isn't lost behind a comment that ends with a carriage return" with scenarios {
  with_blade(sample_text("# Loads\r{one_ply}"), () => {
    expect run_command("set blade --from 0 --to 500 --count 0 -y") == CommandResult {
      exit_code: 2,
      stderr: "plies: blade: line 7: it has a line break that isn't LF or CR LF\n",
    }
  })
}

test "a refusal exits with 1, and a bad request with 2" with scenarios {
  with_blade(sample_text(one_ply), () => {
    expect run_command("set blade --from 0 --to 500 --count 0 -y") == CommandResult {
      exit_code: 1,
      stderr: "plies: refused: the requirements and locked plies at 0 take a count of at least 1\n",
    }

    expect run_command("set blade --from 0 --to 10001 --count 2 -y") == CommandResult {
      exit_code: 2,
      stderr: "plies: blade: --to is past the tip, which is at 10000\n",
    }

    for options in ["--from 5 --to 5 --count 2", "--from 0 --to 5 --count -1", "--from 0 --to 5"] {
      expect run_command("set blade {options} -y").exit_code == 2
    }

    expect blade_text() == sample_text(one_ply)
  })
}

test "a count has to leave room for the skins as well as the requirements" with scenarios {
  blade = example.utf8_lossy()
  refusal = "the requirements and locked plies at 3000 take a count of at least 8"
  with_blade(blade, () => {
    expect run_command("set blade --from 3000 --to 9000 --count 7 --yes")
      == CommandResult { exit_code: 1, stderr: "plies: refused: {refusal}\n" }
    expect blade_text() == blade
  })
}
