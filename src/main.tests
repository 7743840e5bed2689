// These tests run the real main on a simulated machine.
import server/scenarios { CommandResult, read_file, run_command }
import ./samples { example, light_fabrics, limited, long_blade, sample_text }

// Runs a test's commands on a machine where the file `blade` holds this text.
pub fn with_blade(text: Str, scene: fn()) {
  scenarios.run(main, autostart: false, files: [("blade", text)], scene)
}

pub fn blade_text() -> Text { read_file("blade") else panic("the file is still there") }

// Returns the list of changes of a `set` that has to be saved, and to change nothing if repeated.
fn set_count(from: Int, to: Int, count: Int) -> Text {
  command = "set blade --from {from} --to {to} --count {count} --yes"
  ran = run_command(command)
  expect (ran.exit_code, ran.stderr) == (0, "Saved.\n")
  expect run_command(command).stderr == "Nothing to change.\n"
  ran.stdout
}

pub const one_ply = "needs 1 at 0 deg over 0..9000; ply P1 UD/0 0..9000; note weight = 9.000 kg"

test "show prints the counts between each two ply ends" with scenarios {
  with_blade(sample_text("ply A UD/0 0..8000; ply B BX/45 2000..5000"), () => {
    expect run_command("show blade") == CommandResult {
      stdout: """
        from     to  plies     mm  0 deg  45 deg
           0   2000      1  1.000      1       0
        2000   5000      2  1.500      1       1
        5000   8000      1  1.000      1       0
        8000  10000      0  0.000      0       0

        Weight: 9.200 kg

        """,
    }
  })
}

test "a schedule that can't be read exits with 2" with scenarios {
  with_blade(sample_text("ply A UD/0 9..3"), () => {
    expect run_command("show blade") == CommandResult {
      exit_code: 2,
      stderr: "plies: blade: line 7: expected a span that starts before it ends, but found `9..3`\n",
    }

    expect run_command("show other")
      == CommandResult { exit_code: 2, stderr: "plies: other: no such file or folder\n" }
  })
}

test "check lists every problem, and exits with 1" with scenarios {
  plies = "ply A UD/0 0..8000; ply B BX/45 0..7950"
  blade = sample_text("needs 2 at 0 deg over 0..500; {plies}; note thickness at 0 = 2 mm")
  with_blade(blade, () => {
    expect run_command("check blade") == CommandResult {
      exit_code: 1,
      stdout: """
        position 0 needs 2 plies at 0 deg, but has 1
        the ends of B at 7950 and A at 8000 are less than 100 mm apart
        line 10: the thickness at 0 is 1.500 mm, not 2

        """,
      stderr: "plies: found 3 problems\n",
    }
  })
}

test "check passes a schedule that only just keeps its rules" with scenarios {
  plies = "ply A UD/0 0..8000; ply B BX/45 0..7900"
  blade = sample_text("needs 1 at 0 deg over 0..8000; {plies}; note thickness at 0 = 1.5 mm")
  with_blade(blade, () => {
    expect run_command("check blade") == CommandResult { stdout: "No problems.\n" }
  })
}

test "a refusal exits with 1, and a bad request with 2" with scenarios {
  with_blade(sample_text(one_ply), () => {
    expect run_command("set blade --from 0 --to 500 --count 0 -y") == CommandResult {
      exit_code: 1,
      stderr: "plies: refused: the requirements and locked plies at 0 take a count of at least 1\n",
    }

    expect run_command("set blade --from 0 --to 10001 --count 2 -y") == CommandResult {
      exit_code: 2,
      stderr: "plies: blade: --to is past the tip, which is at 10000\n",
    }

    for options in ["--from 5 --to 5 --count 2", "--from 0 --to 5 --count -1", "--from 0 --to 5"] {
      expect run_command("set blade {options} -y").exit_code == 2
    }

    expect blade_text() == sample_text(one_ply)
  })
}

test "a requirement isn't lost behind a comment that ends with a carriage return" with scenarios {
  with_blade(sample_text("# Loads\r{one_ply}"), () => {
    expect run_command("set blade --from 0 --to 500 --count 0 -y") == CommandResult {
      exit_code: 2,
      stderr: "plies: blade: line 7: it has a line break that isn't LF or CR LF\n",
    }
  })
}

fn biaxial(statements: Str) -> Text {
  sample_text(statements, "UD/0 UD/0 BX/45 BX/-45", fabrics: light_fabrics)
}

fn ply_order() -> Text {
  schedule.parse(blade_text()).layup.plies.map(ply => copy ply.id).join(" ")
}

test "new plies go between skins that are of the pattern's fabric" with scenarios {
  plies = "ply S1 BX/45 0..10000 locked; ply P1 UD/0 0..8000; ply P2 UD/0 0..7000; "
    + "ply S2 BX/45 0..10000 locked"
  with_blade(biaxial(plies), () => {
    expect set_count(2000, 4000, 7) == """
      Plies
        insert  P3  BX/45   1800..4200  above P2
        insert  P4  BX/-45  1900..4100  above P3
        insert  P5  UD/0    2000..4000  above P4
      Ply count
        1800..1900  4 -> 5
        1900..2000  4 -> 6
        2000..4000  4 -> 7
        4000..4100  4 -> 6
        4100..4200  4 -> 5
      Weight: 12.500 -> 14.650 kg

      """
    expect ply_order() == "S1 P1 P2 P3 P4 P5 S2"
  })
}

test "a skin may have several plies, and they count toward the notes" with scenarios {
  plies = "ply S1 BX/45 0..10000 locked; ply S2 BX/-45 0..10000 locked; ply P1 UD/0 0..8000; "
    + "ply P2 UD/0 0..7000; ply P3 BX/45 0..6000; ply S3 BX/-45 0..10000 locked; "
    + "ply S4 BX/45 0..10000 locked; note thickness at 3000 = 4.500 mm; note weight = ? kg"
  with_blade(biaxial(plies), () => {
    expect set_count(2000, 4000, 9) == """
      Plies
        insert  S5  BX/-45  1900..4100  above P3
        insert  S6  UD/0    2000..4000  above S5
      Ply count
        1900..2000  7 -> 8
        2000..4000  7 -> 9
        4000..4100  7 -> 8
      Notes
        thickness at 3000  4.500 -> 6.000 mm
        weight             ? -> 20.550 kg
      Weight: 19.000 -> 20.550 kg

      """
    expect ply_order() == "S1 S2 P1 P2 P3 S5 S6 S3 S4"
  })
}

test "skins count toward a requirement, and don't sway which ply is cut" with scenarios {
  plies = "needs 2 at 0 deg over 0..5000; needs 2 at -45 deg over 0..5000; "
    + "ply S1 BX/-45 0..10000 locked; ply P1 UD/0 0..8000; ply P2 UD/0 0..7000; "
    + "ply P3 BX/45 0..6000; ply P4 BX/-45 0..5000; ply S2 BX/-45 0..10000 locked"
  with_blade(biaxial(plies), () => {
    expect set_count(2000, 4000, 5) == """
      Plies
        shorten  P4  BX/-45  0..2000     was 0..5000
        split    P5  BX/-45  4000..5000  from P4
      Ply count
        2000..4000  6 -> 5
      Weight: 15.250 -> 14.750 kg

      """
    expect ply_order() == "S1 P1 P2 P3 P4 P5 S2"
  })
}

test "the first plies between two skins start the pattern" with scenarios {
  plies = "ply S1 BX/45 0..10000 locked; ply S2 BX/45 0..10000 locked"
  with_blade(biaxial(plies), () => {
    expect set_count(2000, 4000, 4) == """
      Plies
        insert  S3  UD/0  1900..4100  above S1
        insert  S4  UD/0  2000..4000  above S3
      Ply count
        1900..2000  2 -> 3
        2000..4000  2 -> 4
        4000..4100  2 -> 3
      Weight: 5.000 -> 7.100 kg

      """
    expect ply_order() == "S1 S3 S4 S2"
  })
}

test "the first ply goes directly beneath the whole cover" with scenarios {
  plies = "fabric Core 20 mm 2000 g/m2; ply S1 BX/45 0..10000 locked; "
    + "ply C1 Core/0 1000..9000; ply S2 BX/-45 0..10000 locked; "
    + "ply S3 BX/45 0..10000 locked"
  with_blade(biaxial(plies), () => {
    expect set_count(2000, 4000, 5) == """
      Plies
        insert  S4  UD/0  2000..4000  above C1
      Ply count
        2000..4000  4 -> 5
      Weight: 15.500 -> 16.500 kg

      """
    expect ply_order() == "S1 C1 S4 S2 S3"
  })
}

test "a whole ply of a fabric that the cover lacks is no inner skin" with scenarios {
  plies = "ply P1 UD/0 0..10000 locked; ply P2 UD/0 0..7000; ply S1 BX/45 0..10000 locked"
  with_blade(biaxial(plies), () => {
    expect set_count(2000, 4000, 5) == """
      Plies
        insert  P3  BX/45   1900..4100  above P2
        insert  P4  BX/-45  2000..4000  above P3
      Ply count
        1900..2000  3 -> 4
        2000..4000  3 -> 5
        4000..4100  3 -> 4
      Weight: 11.000 -> 12.050 kg

      """
    expect ply_order() == "P1 P2 P3 P4 S1"
  })
}

test "a short locked ply is no cover" with scenarios {
  plies = "ply P1 UD/0 0..8000; ply P2 UD/0 0..7000; ply P3 BX/45 0..6000 locked"
  with_blade(biaxial(plies), () => {
    expect set_count(2000, 4000, 4) == """
      Plies
        insert  P4  BX/-45  2000..4000  above P3
      Ply count
        2000..4000  3 -> 4
      Weight: 9.000 -> 9.500 kg

      """
    expect ply_order() == "P1 P2 P3 P4"
  })
}

test "a direction that's short is made up between the skins" with scenarios {
  plies = "needs 3 at 45 deg over 2000..4000; ply S1 BX/45 0..10000 locked; "
    + "ply P1 UD/0 0..8000; ply P2 UD/0 0..7000; ply S2 BX/45 0..10000 locked"
  with_blade(biaxial(plies), () => {
    expect set_count(2000, 4000, 5) == """
      Plies
        insert  P3  BX/45  2000..4000  above P2
      Ply count
        2000..4000  4 -> 5
      Weight: 12.500 -> 13.000 kg

      """
    expect ply_order() == "S1 P1 P2 P3 S2"
  })
}

test "check lists short plies in stack order, between bunched ends and notes" with scenarios {
  plies = "ply P2 UD/0 5000..5499; ply P3 UD/0 0..300; ply P4 UD/0 350..850; "
    + "ply P5 UD/0 7000..7200 locked; note thickness at 100 = 1.000 mm"
  with_blade(limited(plies), () => {
    expect run_command("check blade") == CommandResult {
      exit_code: 1,
      stdout: """
        the ends of P3 at 300 and P4 at 350 are less than 100 mm apart
        ply P2 is 499 mm long, but the shortest allowed is 500 mm
        ply P3 is 300 mm long, but the shortest allowed is 500 mm
        line 12: the thickness at 100 is 2.000 mm, not 1.000

        """,
      stderr: "plies: found 4 problems\n",
    }
  })
}

test "a short ply with no length in the stretch refuses the edit" with scenarios {
  blade = limited("ply P2 UD/0 {each("7000..7300", "4000..4300", "1700..2000")}")
  refusal =
    "ply P2 is 300 mm long, but the shortest allowed is 500 mm, and it's outside the stretch"
  with_blade(blade, () => {
    expect run_command("set blade --from 2000 --to 4000 --count 2 --yes")
      == CommandResult { exit_code: 1, stderr: "plies: refused: {refusal}\n" }
    expect blade_text() == blade
  })
}

test "lowering a count that was raised leaves just the old plies" with scenarios {
  added = [
    "ply P11  BX/-45   6700..9300\n",
    "ply P12  UD/0     6850..9150\n",
    "ply P13  UD/0     7000..9000\n",
  ]
  blade = "shortest 500 mm\n" + example.utf8_lossy()
  raised = blade
    .replace("ply P09", added.join("") + "ply P09")
    .replace("84.948", "91.179")
    .replace("155.115", "161.346")
  with_blade(raised, () => {
    listed = set_count(7000, 9000, 9)
    expect blade_text()
      == blade.replace("ply P09", added.map(line => "# removed: {line}").join("") + "ply P09")
    expect listed == """
      Plies
        remove  P11  BX/-45  6700..9300
        remove  P12  UD/0    6850..9150
        remove  P13  UD/0    7000..9000
      Offcuts dropped
        P11  BX/-45  6700..7000  300 mm
        P11  BX/-45  9000..9300  300 mm
        P12  UD/0    6850..7000  150 mm
        P12  UD/0    9000..9150  150 mm
      Ply count
        6700..6850  10 -> 9
        6850..7000  11 -> 9
        7000..9000  12 -> 9
        9000..9150  11 -> 9
        9150..9300  10 -> 9
      Notes
        weight over 0..12000  91.179 -> 84.948 kg
        weight                161.346 -> 155.115 kg
      Weight: 161.346 -> 155.115 kg

      """
  })
}

test "the tip piece keeps the identifier if the root piece is dropped" with scenarios {
  blade = limited("ply P2 UD/0 1501..4500; note thickness at 1800 = 2.000 mm")
  with_blade(blade, () => {
    expect set_count(2000, 4000, 1) == """
      Plies
        shorten  P2  UD/0  4000..4500  was 1501..4500
      Offcuts dropped
        P2  UD/0  1501..2000  499 mm
      Ply count
        1501..4000  2 -> 1
      Notes
        thickness at 1800  2.000 -> 1.000 mm
      Weight: 6.500 -> 5.250 kg

      """
  })
}

test "an offcut that's needed grows away from the stretch" with scenarios {
  blade = limited("ply P2 UD/0 0..4300; ply P3 UD/0 0..4200; needs 2 at 0 deg over 4000..4200")
  with_blade(blade, () => {
    expect set_count(2000, 4000, 1) == """
      Plies
        shorten  P2  UD/0  0..2100     was 0..4300
        split    P4  UD/0  4000..4500  from P2
        shorten  P3  UD/0  0..2000     was 0..4200
      Offcuts dropped
        P3  UD/0  4000..4200  200 mm
      Ply count
        2000..2100  3 -> 2
        2100..4000  3 -> 1
        4000..4200  3 -> 2
        4300..4500  1 -> 2
      Weight: 9.250 -> 7.300 kg

      """
  })
}

test "new plies are lengthened at both ends, and then staggered" with scenarios {
  blade = limited("")
  with_blade(blade, () => {
    expect set_count(2000, 2201, 3) == """
      Plies
        insert  P2  UD/0  1751..2451  above P1
        insert  P3  UD/0  1851..2351  above P2
      Ply count
        1751..1851  1 -> 2
        1851..2351  1 -> 3
        2351..2451  1 -> 2
      Weight: 5.000 -> 5.600 kg

      """
  })
}

test "length that would pass the root goes toward the tip" with scenarios {
  blade = limited("ply P2 UD/0 550..800 locked")
  with_blade(blade, () => {
    expect set_count(100, 300, 2) == """
      Plies
        insert  P3  UD/0  0..650  above P1
      Ply count
        0..550    1 -> 2
        550..650  2 -> 3
      Weight: 5.125 -> 5.450 kg

      """
  })
}

test "a short ply is lengthened even if the stretch has its count" with scenarios {
  blade = limited("ply P2 UD/0 2000..2300")
  with_blade(blade, () => {
    expect set_count(2000, 2300, 2) == """
      Plies
        extend  P2  UD/0  1900..2400  was 2000..2300
      Ply count
        1900..2000  1 -> 2
        2000..2300  2 -> 2
        2300..2400  1 -> 2
      Weight: 5.150 -> 5.250 kg

      """
  })
}

const long_ply = "ply P1 UD/0 1000..29000"

test "a raise past two locked starts neither removes a ply nor cuts it" with scenarios {
  plies = "{long_ply}; ply P2 UD/0 2000..27000 locked; ply P3 UD/0 4000..26000 locked; "
    + "ply P4 UD/0 5000..20000"
  to = each(20000, 13000)
  with_blade(long_blade(plies), () => {
    expect set_count(1000, to, 4) == """
      Plies
        extend  P4  UD/0  700..20000  was 5000..20000
        insert  P5  UD/0  800..4100   above P4
        insert  P6  UD/0  900..2100   above P5
      Ply count
        700..800     0 -> 1
        800..900     0 -> 2
        900..1000    0 -> 3
        1000..2000   1 -> 4
        2000..2100   2 -> 5
        2100..4000   2 -> 4
        4000..4100   3 -> 5
        4100..5000   3 -> 4
        5000..{to}  4 -> 4
      Weight: 45.000 -> 49.400 kg

      """
  })
}

const one_locked = "{long_ply}; ply P2 UD/0 4000..26000 locked; ply P3 UD/0 5000..25000"

test "a raise past a locked start extends a ply, and doesn't splice it" with scenarios {
  with_blade(long_blade(one_locked), () => {
    expect set_count(1000, 15000, 3) == """
      Plies
        extend  P3  UD/0  800..25000  was 5000..25000
        insert  P4  UD/0  900..4100   above P3
      Ply count
        800..900     0 -> 1
        900..1000    0 -> 2
        1000..4000   1 -> 3
        4000..4100   2 -> 4
        4100..5000   2 -> 3
        5000..15000  3 -> 3
      Weight: 35.000 -> 38.700 kg

      """
  })
}

test "so does its mirror image, past a locked end" with scenarios {
  with_blade(long_blade(one_locked), () => {
    expect set_count(15000, 29000, 3) == """
      Plies
        extend  P3  UD/0  5000..29200   was 5000..25000
        insert  P4  UD/0  25900..29100  above P3
      Ply count
        15000..25000  3 -> 3
        25000..25900  2 -> 3
        25900..26000  2 -> 4
        26000..29000  1 -> 3
        29000..29100  0 -> 2
        29100..29200  0 -> 1
      Weight: 35.000 -> 38.700 kg

      """
  })
}

test "a new ply fills the slot beneath one that's extended past a locked start" with scenarios {
  plies = "{long_ply}; ply P2 BX/45 4000..26000 locked; ply P3 UD/0 5000..25000"
  with_blade(long_blade(plies, "UD/0 BX/45"), () => {
    expect set_count(1000, 15000, 3) == """
      Plies
        insert  P4  BX/45  800..4100   above P1
        extend  P3  UD/0   900..25000  was 5000..25000
      Ply count
        800..900     0 -> 1
        900..1000    0 -> 2
        1000..4000   1 -> 3
        4000..4100   2 -> 4
        4100..5000   2 -> 3
        5000..15000  3 -> 3
      Weight: 29.500 -> 32.375 kg

      """
  })
}

test "plies are extended from beneath a locked patch" with scenarios {
  plies = "ply P1 UD/0 3000..29000; ply P2 UD/0 7000..27000; ply P3 UD/0 15000..26000; "
    + "ply P4 UD/0 16000..19000; fabric Patch 1 mm 1000 g/m2; ply P5 Patch/0 6500..22000 locked"
  with_blade(long_blade(plies), () => {
    expect set_count(500, 20500, 5) == """
      Plies
        extend  P1  UD/0  100..29000  was 3000..29000
        extend  P2  UD/0  200..27000  was 7000..27000
        extend  P3  UD/0  300..26000  was 15000..26000
        extend  P4  UD/0  400..20500  was 16000..19000
        insert  P6  UD/0  500..6600   above P4
      Ply count
        100..200      0 -> 1
        200..300      0 -> 2
        300..400      0 -> 3
        400..500      0 -> 4
        500..3000     0 -> 5
        3000..6500    1 -> 5
        6500..6600    2 -> 6
        6600..7000    2 -> 5
        7000..15000   3 -> 5
        15000..16000  4 -> 5
        16000..19000  5 -> 5
        19000..20500  4 -> 5
      Weight: 37.750 -> 61.550 kg

      """
  })
}

test "a new ply goes above both pieces of a splice, so that they can be joined" with scenarios {
  with_blade(example.utf8_lossy(), () => {
    expect run_command("set blade --from 1000 --to 5000 --count 8 --yes").exit_code == 0
    expect set_count(1000, 5000, 11) == """
      Plies
        extend  P08  BX/45   0..5450     was 0..1150
        extend  P09  BX/-45  0..5300     was 0..1000
        insert  P13  UD/0    1000..5150  above P12
      Ply count
        1000..1150  9 -> 11
        1150..4850  8 -> 11
        4850..5000  9 -> 12
        5000..5150  10 -> 13
        5150..5300  10 -> 12
        5300..5450  10 -> 11
      Notes
        thickness at 3000     5.240 -> 7.240 mm
        weight over 0..12000  79.866 -> 89.900 kg
        weight                150.033 -> 160.067 kg
      Weight: 150.033 -> 160.067 kg

      """

    joined = run_command("join blade P09 P12 --yes")
    expect (joined.exit_code, joined.stderr) == (0, "Saved.\n")
    expect joined.stdout == """
      Plies
        extend  P09  BX/-45  0..6000     was 0..5300
        remove  P12  BX/-45  5000..6000
      Ply count
        5000..5150  13 -> 12
        5150..5300  12 -> 11
      Notes
        weight over 0..12000  89.900 -> 89.702 kg
        weight                160.067 -> 159.869 kg
      Weight: 160.067 -> 159.869 kg

      """
  })
}

test "a ply that's spliced to a locked one is run right across beside it" with scenarios {
  plies = "ply P1 UD/0 0..10000 locked; ply P2 UD/0 9800..25000"
  blade = long_blade(plies, "UD/0 BX/45")
  with_blade(blade, () => {
    ran = run_command("set blade --from 5000 --to 15000 --count 2 --dry-run")
    expect blade_text() == blade
    expect ran == CommandResult {
      stdout: """
        Plies
          extend  P2  UD/0   5000..25000  was 9800..25000
          insert  P3  BX/45  9900..15000  above P2
        Ply count
          5000..9800    1 -> 2
          9800..9900    2 -> 2
          9900..10000   2 -> 3
          10000..15000  1 -> 2
        Weight: 12.600 -> 16.275 kg

        """,
      stderr: "Dry run, so nothing was saved.\n",
    }
  })
}

test "a raise removes a layer's second piece, even past a locked patch" with scenarios {
  plies = "ply P1 UD/0 0..29000; ply P2 BX/45 0..8000; ply P3 BX/45 12000..14000; "
    + "ply P4 BX/90 9000..11000 locked"
  blade = long_blade(plies, "UD/0 BX/45")
  with_blade(blade, () => {
    expect set_count(5000, 15000, 3) == """
      Plies
        extend  P2  BX/45  0..15100      was 0..8000
        insert  P5  UD/0   10900..15000  above P2
        insert  P6  UD/0   5000..9100    above P5
        remove  P3  BX/45  12000..14000
      Ply count
        5000..8000    2 -> 3
        8000..9000    1 -> 3
        9000..9100    2 -> 4
        9100..10900   2 -> 3
        10900..11000  2 -> 4
        11000..12000  1 -> 3
        12000..14000  2 -> 3
        14000..15000  1 -> 3
        15000..15100  1 -> 2
      Weight: 17.500 -> 22.875 kg

      """
    added = "ply P5 UD/0 10900..15000\nply P6 UD/0 5000..9100\n"
    expect blade_text() == blade.replace("0..8000\n", "0..15100\n{added}# removed: ")
  })
}

test "new ends push their neighbors along, or run out to the root" with scenarios {
  plies = "ply P1 UD/0 0..7000; ply P2 UD/0 0..6170; ply P3 UD/0 0..6050"
  blade = long_blade(plies)
  with_blade(blade, () => {
    expect set_count(50, 6000, 5) == """
      Plies
        extend  P2  UD/0  0..6300   was 0..6170
        extend  P3  UD/0  0..6200   was 0..6050
        insert  P4  UD/0  0..6100   above P3
        insert  P5  UD/0  50..6000  above P4
      Ply count
        0..50       3 -> 4
        50..6000    3 -> 5
        6000..6050  3 -> 4
        6050..6100  2 -> 4
        6100..6170  2 -> 3
        6170..6200  1 -> 3
        6200..6300  1 -> 2
      Weight: 9.610 -> 15.775 kg

      """
    added = "ply P4 UD/0 0..6100\nply P5 UD/0 50..6000\n"
    expect blade_text() == blade.replace("6170", "6300").replace("6050", "6200") + added
  })
}

test "a raise just past a locked end is refused if its new ply has no room to grow" with scenarios {
  plies = "shortest 1000 mm; ply P1 UD/0 0..29000; ply P2 UD/0 0..10000 locked"
  blade = long_blade(plies)
  refusal = "lengthening plies to the shortest allowed would leave tapers that are too long; "
    + "try another stretch"
  with_blade(blade, () => {
    expect run_command("set blade --from 5000 --to 10200 --count 3 --yes")
      == CommandResult { exit_code: 1, stderr: "plies: refused: {refusal}\n" }
    expect blade_text() == blade
  })
}

test "a count has to leave room for the skins as well as the requirements" with scenarios {
  blade = example.utf8_lossy()
  refusal = "the requirements and locked plies at 3000 take a count of at least 8"
  with_blade(blade, () => {
    expect run_command("set blade --from 3000 --to 9000 --count 7 --yes")
      == CommandResult { exit_code: 1, stderr: "plies: refused: {refusal}\n" }
    expect blade_text() == blade
  })
}

test "a schedule with a fabric that isn't declared is left as it is" with scenarios {
  plies = "ply P1 UD/0 0..9000; ply P2 Carbon/0 0..8000"
  blade = long_blade(plies)
  complaint = "plies: blade: line 8: no `fabric` line declares `Carbon`\n"
  with_blade(blade, () => {
    expect run_command("set blade --from 2000 --to 4000 --count 3 --yes")
      == CommandResult { exit_code: 2, stderr: complaint }
    expect blade_text() == blade
  })
}
