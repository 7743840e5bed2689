// What `join` lists, saves and refuses.
import server/scenarios { CommandResult, run_command }
import ../main { blade_text, with_blade }
import ../samples { example, light_ud, sample_text }

test "two joins mend the splices that lowering a count and putting it back left" with scenarios {
  whole = example.utf8_lossy()
  (p11, p12) = (
    "ply P11  BX/45    4850..11000  # split from P08\n",
    "ply P12  BX/-45   5000..6000  # split from P09\n",
  )
  spliced = whole
    .replace("0..11000\n", "0..5300\n{p11}")
    .replace("0..6000\n", "0..5150\n{p12}")
    .replace("84.948", "85.344")
    .replace("155.115", "155.511")
  with_blade(spliced, () => {
    first = run_command("join blade P08 P11 --yes")
    expect (first.exit_code, first.stderr) == (0, "Saved.\n")
    expect first.stdout == """
      Plies
        extend  P08  BX/45  0..11000     was 0..5300
        remove  P11  BX/45  4850..11000
      Ply count
        4850..5000  11 -> 10
        5000..5150  12 -> 11
        5150..5300  11 -> 10
      Notes
        weight over 0..12000  85.344 -> 85.047 kg
        weight                155.511 -> 155.214 kg
      Weight: 155.511 -> 155.214 kg

      """

    second = run_command("join blade P12 P09", input: "y\n")
    expect (second.exit_code, second.stderr) == (0, "Save these changes? [y/N] Saved.\n")
    expect second.stdout == """
      Plies
        extend  P09  BX/-45  0..6000     was 0..5150
        remove  P12  BX/-45  5000..6000
      Ply count
        5000..5150  11 -> 10
      Notes
        weight over 0..12000  85.047 -> 84.948 kg
        weight                155.214 -> 155.115 kg
      Weight: 155.214 -> 155.115 kg

      """

    expect blade_text() == whole
      .replace("0..11000\n", "0..11000\n# removed: {p11}")
      .replace("0..6000\n", "0..6000\n# removed: {p12}")
    expect run_command("show blade") == CommandResult {
      stdout: """
         from     to  plies     mm  -45 deg  0 deg  45 deg  90 deg
            0   6000     10  6.360        2      4       2       2
         6000  11000      9  5.800        1      4       2       2
        11000  14100      8  5.240        1      4       1       2
        14100  18000      7  4.360        1      3       1       2
        18000  24500      6  3.480        1      2       1       2
        24500  25000      5  2.920        0      2       1       2
        25000  27000      4  2.360        0      2       0       2
        27000  29000      3  1.480        0      1       0       2
        29000  30000      2  0.600        0      0       0       2
        
        Weight: 155.115 kg

        """,
    }
  })
}

// A schedule with one ply from root to tip, and then these statements.
fn above_one_ply(statements: Str) -> Text {
  sample_text("ply P1 UD/0 0..10000; {statements}", "UD/0 UD/45", fabrics: light_ud)
}

test "a dry run lists the gap that a join would fill" with scenarios {
  plies = "ply P2 UD/0 6000..9000; ply P3 UD/45 4000..8000; ply P4 UD/0 1000..3000; "
    + "note thickness at 3500 = 1.000 mm; note weight = ? kg"
  blade = above_one_ply(plies)
  with_blade(blade, () => {
    expect run_command("join blade {each("P2 P4 --dry-run", "P4 P2 -y -n")}") == CommandResult {
      stdout: """
        Plies
          extend  P2  UD/0  1000..9000  was 6000..9000
          remove  P4  UD/0  1000..3000
        Ply count
          3000..4000  1 -> 2
          4000..6000  2 -> 3
        Notes
          thickness at 3500  1.000 -> 2.000 mm
          weight             ? -> 11.000 kg
        Weight: 9.500 -> 11.000 kg

        """,
      stderr: "Dry run, so nothing was saved.\n",
    }

    expect blade_text() == blade
  })
}

test "a ply that doesn't grow has no row, and a join needs approval" with scenarios {
  blade = above_one_ply("ply P2 UD/45 1000..6000; ply P3 UD/45 2000..3000")
  with_blade(blade, () => {
    expect run_command("join blade P2 P3", input: each("n\n", "")) == CommandResult {
      exit_code: 1,
      stdout: """
        Plies
          remove  P3  UD/45  2000..3000
        Ply count
          2000..3000  3 -> 2
        Weight: 8.000 -> 7.500 kg

        """,
      stderr: "Save these changes? [y/N] plies: not approved, so nothing was saved\n",
    }

    expect blade_text() == blade
  })
}

test "a join that changes no count lists none" with scenarios {
  blade = above_one_ply("ply P2 UD/0 0..4000; ply P3 UD/0 4000..8000")
  with_blade(blade, () => {
    expect run_command("join blade P2 P3 -n").stdout == """
      Plies
        extend  P2  UD/0  0..8000     was 0..4000
        remove  P3  UD/0  4000..8000
      Weight: 9.000 -> 9.000 kg

      """
    expect blade_text() == blade
  })
}

const crossed = "ply P2 UD/0 0..4000; ply P3 UD/45 6000..7000; ply P4 UD/0 3800..8000"

test "a refused join exits with 1, and names the plies at fault" with scenarios {
  for (plies, pair, refusal) in [
    ("ply P2 UD/0 0..4000; ply P3 UD/45 3800..8000", "P2 P3", "P2 is UD/0, but P3 is UD/45"),
    (crossed, "P2 P4", "P3 is listed between them and overlaps P4, so it would end up on top"),
  ] {
    blade = above_one_ply(plies)
    with_blade(blade, () => {
      expect run_command("join blade {pair} --yes")
        == CommandResult { exit_code: 1, stderr: "plies: refused: {refusal}\n" }
      expect blade_text() == blade
    })
  }
}

test "a join with a bad identifier exits with 2, and names it" with scenarios {
  blade = above_one_ply(crossed)
  with_blade(blade, () => {
    expect run_command("join blade {each("P2 P9 --yes", "P9 P2 --yes")}")
      == CommandResult { exit_code: 2, stderr: "plies: blade: there's no ply `P9`\n" }
    expect run_command("join blade P2 P2 --yes") == CommandResult {
      exit_code: 2,
      stderr: "plies: blade: ply `P2` can't be joined to itself\n",
    }

    expect run_command("join blade {each("P2 --yes", "P1 P2 P4 --yes")}").exit_code == 2
    expect blade_text() == blade
  })
}
