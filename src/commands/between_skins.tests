// What `set` does on a blade whose skins are of the pattern's fabric.
import server/scenarios
import ../main { blade_text, set_count, with_blade }
import ../samples { light_fabrics, sample_text }
import ../schedule

fn biaxial(statements: Str) -> Text {
  sample_text(statements, "UD/0 UD/0 BX/45 BX/-45", fabrics: light_fabrics)
}

fn ply_order() -> Text {
  schedule.parse(blade_text()).layup.plies.map(ply => copy ply.id).join(" ")
}

test "new plies go between skins that are of the pattern's fabric" with scenarios {
  plies = "ply S1 BX/45 0..10000 locked; ply P1 UD/0 0..8000; ply P2 UD/0 0..7000; "
    + "ply S2 BX/45 0..10000 locked"
  with_blade(biaxial(plies), () => {
    expect set_count(2000, 4000, 7) == """
      Plies
        insert  P3  BX/45   1800..4200  above P2
        insert  P4  BX/-45  1900..4100  above P3
        insert  P5  UD/0    2000..4000  above P4
      Ply count
        1800..1900  4 -> 5
        1900..2000  4 -> 6
        2000..4000  4 -> 7
        4000..4100  4 -> 6
        4100..4200  4 -> 5
      Weight: 12.500 -> 14.650 kg

      """
    expect ply_order() == "S1 P1 P2 P3 P4 P5 S2"
  })
}

test "a skin may have several plies, and they count toward the notes" with scenarios {
  plies = "ply S1 BX/45 0..10000 locked; ply S2 BX/-45 0..10000 locked; ply P1 UD/0 0..8000; "
    + "ply P2 UD/0 0..7000; ply P3 BX/45 0..6000; ply S3 BX/-45 0..10000 locked; "
    + "ply S4 BX/45 0..10000 locked; note thickness at 3000 = 4.500 mm; note weight = ? kg"
  with_blade(biaxial(plies), () => {
    expect set_count(2000, 4000, 9) == """
      Plies
        insert  S5  BX/-45  1900..4100  above P3
        insert  S6  UD/0    2000..4000  above S5
      Ply count
        1900..2000  7 -> 8
        2000..4000  7 -> 9
        4000..4100  7 -> 8
      Notes
        thickness at 3000  4.500 -> 6.000 mm
        weight             ? -> 20.550 kg
      Weight: 19.000 -> 20.550 kg

      """
    expect ply_order() == "S1 S2 P1 P2 P3 S5 S6 S3 S4"
  })
}

test "skins count toward a requirement, and don't sway which ply is cut" with scenarios {
  plies = "needs 2 at 0 deg over 0..5000; needs 2 at -45 deg over 0..5000; "
    + "ply S1 BX/-45 0..10000 locked; ply P1 UD/0 0..8000; ply P2 UD/0 0..7000; "
    + "ply P3 BX/45 0..6000; ply P4 BX/-45 0..5000; ply S2 BX/-45 0..10000 locked"
  with_blade(biaxial(plies), () => {
    expect set_count(2000, 4000, 5) == """
      Plies
        shorten  P4  BX/-45  0..2000     was 0..5000
        split    P5  BX/-45  4000..5000  from P4
      Ply count
        2000..4000  6 -> 5
      Weight: 15.250 -> 14.750 kg

      """
    expect ply_order() == "S1 P1 P2 P3 P4 P5 S2"
  })
}

test "the first plies between two skins start the pattern" with scenarios {
  plies = "ply S1 BX/45 0..10000 locked; ply S2 BX/45 0..10000 locked"
  with_blade(biaxial(plies), () => {
    expect set_count(2000, 4000, 4) == """
      Plies
        insert  S3  UD/0  1900..4100  above S1
        insert  S4  UD/0  2000..4000  above S3
      Ply count
        1900..2000  2 -> 3
        2000..4000  2 -> 4
        4000..4100  2 -> 3
      Weight: 5.000 -> 7.100 kg

      """
    expect ply_order() == "S1 S3 S4 S2"
  })
}

test "the first ply goes directly beneath the whole cover" with scenarios {
  plies = "fabric Core 20 mm 2000 g/m2; ply S1 BX/45 0..10000 locked; "
    + "ply C1 Core/0 1000..9000; ply S2 BX/-45 0..10000 locked; "
    + "ply S3 BX/45 0..10000 locked"
  with_blade(biaxial(plies), () => {
    expect set_count(2000, 4000, 5) == """
      Plies
        insert  S4  UD/0  2000..4000  above C1
      Ply count
        2000..4000  4 -> 5
      Weight: 15.500 -> 16.500 kg

      """
    expect ply_order() == "S1 C1 S4 S2 S3"
  })
}

test "a whole ply of a fabric that the cover lacks is no inner skin" with scenarios {
  plies = "ply P1 UD/0 0..10000 locked; ply P2 UD/0 0..7000; ply S1 BX/45 0..10000 locked"
  with_blade(biaxial(plies), () => {
    expect set_count(2000, 4000, 5) == """
      Plies
        insert  P3  BX/45   1900..4100  above P2
        insert  P4  BX/-45  2000..4000  above P3
      Ply count
        1900..2000  3 -> 4
        2000..4000  3 -> 5
        4000..4100  3 -> 4
      Weight: 11.000 -> 12.050 kg

      """
    expect ply_order() == "P1 P2 P3 P4 S1"
  })
}

test "a short locked ply is no cover" with scenarios {
  plies = "ply P1 UD/0 0..8000; ply P2 UD/0 0..7000; ply P3 BX/45 0..6000 locked"
  with_blade(biaxial(plies), () => {
    expect set_count(2000, 4000, 4) == """
      Plies
        insert  P4  BX/-45  2000..4000  above P3
      Ply count
        2000..4000  3 -> 4
      Weight: 9.000 -> 9.500 kg

      """
    expect ply_order() == "P1 P2 P3 P4"
  })
}

test "a direction that's short is made up between the skins" with scenarios {
  plies = "needs 3 at 45 deg over 2000..4000; ply S1 BX/45 0..10000 locked; "
    + "ply P1 UD/0 0..8000; ply P2 UD/0 0..7000; ply S2 BX/45 0..10000 locked"
  with_blade(biaxial(plies), () => {
    expect set_count(2000, 4000, 5) == """
      Plies
        insert  P3  BX/45  2000..4000  above P2
      Ply count
        2000..4000  4 -> 5
      Weight: 12.500 -> 13.000 kg

      """
    expect ply_order() == "S1 P1 P2 P3 S2"
  })
}
