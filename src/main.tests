// These tests run the real main on a simulated machine.
import server/scenarios { CommandResult, run_command }
import ./samples { sample_text }

// Runs a test's commands on a machine where the file `blade` holds a schedule with these
// statements.
fn with_blade(statements: Str, scene: fn()) {
  scenarios.run(main, autostart: false, files: [("blade", sample_text(statements))], scene)
}

test "show prints the counts between each two ply ends" with scenarios {
  with_blade("ply A UD/0 0..8000; ply B BX/45 2000..5000", () => {
    expect run_command("show blade") == CommandResult {
      stdout: """
        from     to  plies     mm  0 deg  45 deg
           0   2000      1  1.000      1       0
        2000   5000      2  1.500      1       1
        5000   8000      1  1.000      1       0
        8000  10000      0  0.000      0       0

        Weight: 9.200 kg

        """,
    }
  })
}

test "a schedule that can't be read exits with 2" with scenarios {
  with_blade("ply A UD/0 9..3", () => {
    expect run_command("show blade") == CommandResult {
      exit_code: 2,
      stderr: "plies: blade: line 7: expected a span that starts before it ends, but found `9..3`\n",
    }

    expect run_command("show other")
      == CommandResult { exit_code: 2, stderr: "plies: other: no such file or folder\n" }
  })
}

test "check lists every problem, and exits with 1" with scenarios {
  plies = "ply A UD/0 0..8000; ply B BX/45 0..7950"
  with_blade("needs 2 at 0 deg over 0..500; {plies}; note thickness at 0 = 2 mm", () => {
    expect run_command("check blade") == CommandResult {
      exit_code: 1,
      stdout: """
        position 0 needs 2 plies at 0 deg, but has 1
        the ends of B at 7950 and A at 8000 are less than 100 mm apart
        line 10: the thickness at 0 is 1.500 mm, not 2

        """,
      stderr: "plies: found 3 problems\n",
    }
  })
}
