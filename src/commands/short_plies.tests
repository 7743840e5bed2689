// What `set` does about the `shortest` line.
import server/scenarios { CommandResult, run_command }
import ../main { blade_text, set_count, with_blade }
import ../samples { example, limited, long_blade }

test "lowering a count that was raised leaves just the old plies" with scenarios {
  added = [
    "ply P11  BX/-45   6700..9300\n",
    "ply P12  UD/0     6850..9150\n",
    "ply P13  UD/0     7000..9000\n",
  ]
  blade = "shortest 500 mm\n" + example.utf8_lossy()
  raised = blade
    .replace("ply P09", added.join("") + "ply P09")
    .replace("84.948", "91.179")
    .replace("155.115", "161.346")
  with_blade(raised, () => {
    listed = set_count(7000, 9000, 9)
    expect blade_text()
      == blade.replace("ply P09", added.map(line => "# removed: {line}").join("") + "ply P09")
    expect listed == """
      Plies
        remove  P11  BX/-45  6700..9300
        remove  P12  UD/0    6850..9150
        remove  P13  UD/0    7000..9000
      Offcuts dropped
        P11  BX/-45  6700..7000  300 mm
        P11  BX/-45  9000..9300  300 mm
        P12  UD/0    6850..7000  150 mm
        P12  UD/0    9000..9150  150 mm
      Ply count
        6700..6850  10 -> 9
        6850..7000  11 -> 9
        7000..9000  12 -> 9
        9000..9150  11 -> 9
        9150..9300  10 -> 9
      Notes
        weight over 0..12000  91.179 -> 84.948 kg
        weight                161.346 -> 155.115 kg
      Weight: 161.346 -> 155.115 kg

      """
  })
}

test "the tip piece keeps the identifier if the root piece is dropped" with scenarios {
  blade = limited("ply P2 UD/0 1501..4500; note thickness at 1800 = 2.000 mm")
  with_blade(blade, () => {
    expect set_count(2000, 4000, 1) == """
      Plies
        shorten  P2  UD/0  4000..4500  was 1501..4500
      Offcuts dropped
        P2  UD/0  1501..2000  499 mm
      Ply count
        1501..4000  2 -> 1
      Notes
        thickness at 1800  2.000 -> 1.000 mm
      Weight: 6.500 -> 5.250 kg

      """
  })
}

test "an offcut that's needed grows away from the stretch" with scenarios {
  blade = limited("ply P2 UD/0 0..4300; ply P3 UD/0 0..4200; needs 2 at 0 deg over 4000..4200")
  with_blade(blade, () => {
    expect set_count(2000, 4000, 1) == """
      Plies
        shorten  P2  UD/0  0..2100     was 0..4300
        split    P4  UD/0  4000..4500  from P2
        shorten  P3  UD/0  0..2000     was 0..4200
      Offcuts dropped
        P3  UD/0  4000..4200  200 mm
      Ply count
        2000..2100  3 -> 2
        2100..4000  3 -> 1
        4000..4200  3 -> 2
        4300..4500  1 -> 2
      Weight: 9.250 -> 7.300 kg

      """
  })
}

test "new plies are lengthened at both ends, and then staggered" with scenarios {
  blade = limited("")
  with_blade(blade, () => {
    expect set_count(2000, 2201, 3) == """
      Plies
        insert  P2  UD/0  1751..2451  above P1
        insert  P3  UD/0  1851..2351  above P2
      Ply count
        1751..1851  1 -> 2
        1851..2351  1 -> 3
        2351..2451  1 -> 2
      Weight: 5.000 -> 5.600 kg

      """
  })
}

test "length that would pass the root goes toward the tip" with scenarios {
  blade = limited("ply P2 UD/0 550..800 locked")
  with_blade(blade, () => {
    expect set_count(100, 300, 2) == """
      Plies
        insert  P3  UD/0  0..650  above P1
      Ply count
        0..550    1 -> 2
        550..650  2 -> 3
      Weight: 5.125 -> 5.450 kg

      """
  })
}

test "a short ply is lengthened even if the stretch has its count" with scenarios {
  blade = limited("ply P2 UD/0 2000..2300")
  with_blade(blade, () => {
    expect set_count(2000, 2300, 2) == """
      Plies
        extend  P2  UD/0  1900..2400  was 2000..2300
      Ply count
        1900..2000  1 -> 2
        2000..2300  2 -> 2
        2300..2400  1 -> 2
      Weight: 5.150 -> 5.250 kg

      """
  })
}

test "a short ply with no length in the stretch refuses the edit" with scenarios {
  blade = limited("ply P2 UD/0 {each("7000..7300", "4000..4300", "1700..2000")}")
  refusal =
    "ply P2 is 300 mm long, but the shortest allowed is 500 mm, and it's outside the stretch"
  with_blade(blade, () => {
    expect run_command("set blade --from 2000 --to 4000 --count 2 --yes")
      == CommandResult { exit_code: 1, stderr: "plies: refused: {refusal}\n" }
    expect blade_text() == blade
  })
}

test "a raise just past a locked end is refused if its new ply has no room to grow" with scenarios {
  plies = "shortest 1000 mm; ply P1 UD/0 0..29000; ply P2 UD/0 0..10000 locked"
  blade = long_blade(plies)
  refusal = "lengthening plies to the shortest allowed would leave tapers that are too long; "
    + "try another stretch"
  with_blade(blade, () => {
    expect run_command("set blade --from 5000 --to 10200 --count 3 --yes")
      == CommandResult { exit_code: 1, stderr: "plies: refused: {refusal}\n" }
    expect blade_text() == blade
  })
}
