// Which plies `set` extends and inserts when it raises a count.
import server/scenarios { CommandResult, run_command }
import ../main { blade_text, set_count, with_blade }
import ../samples { example, long_blade }

test "new ends push their neighbors along, or run out to the root" with scenarios {
  plies = "ply P1 UD/0 0..7000; ply P2 UD/0 0..6170; ply P3 UD/0 0..6050"
  blade = long_blade(plies)
  with_blade(blade, () => {
    expect set_count(50, 6000, 5) == """
      Plies
        extend  P2  UD/0  0..6300   was 0..6170
        extend  P3  UD/0  0..6200   was 0..6050
        insert  P4  UD/0  0..6100   above P3
        insert  P5  UD/0  50..6000  above P4
      Ply count
        0..50       3 -> 4
        50..6000    3 -> 5
        6000..6050  3 -> 4
        6050..6100  2 -> 4
        6100..6170  2 -> 3
        6170..6200  1 -> 3
        6200..6300  1 -> 2
      Weight: 9.610 -> 15.775 kg

      """
    added = "ply P4 UD/0 0..6100\nply P5 UD/0 50..6000\n"
    expect blade_text() == blade.replace("6170", "6300").replace("6050", "6200") + added
  })
}

const long_ply = "ply P1 UD/0 1000..29000"

test "a raise past two locked starts neither removes a ply nor cuts it" with scenarios {
  plies = "{long_ply}; ply P2 UD/0 2000..27000 locked; ply P3 UD/0 4000..26000 locked; "
    + "ply P4 UD/0 5000..20000"
  to = each(20000, 13000)
  with_blade(long_blade(plies), () => {
    expect set_count(1000, to, 4) == """
      Plies
        extend  P4  UD/0  700..20000  was 5000..20000
        insert  P5  UD/0  800..4100   above P4
        insert  P6  UD/0  900..2100   above P5
      Ply count
        700..800     0 -> 1
        800..900     0 -> 2
        900..1000    0 -> 3
        1000..2000   1 -> 4
        2000..2100   2 -> 5
        2100..4000   2 -> 4
        4000..4100   3 -> 5
        4100..5000   3 -> 4
        5000..{to}  4 -> 4
      Weight: 45.000 -> 49.400 kg

      """
  })
}

const one_locked = "{long_ply}; ply P2 UD/0 4000..26000 locked; ply P3 UD/0 5000..25000"

test "a raise past a locked start extends a ply, and doesn't splice it" with scenarios {
  with_blade(long_blade(one_locked), () => {
    expect set_count(1000, 15000, 3) == """
      Plies
        extend  P3  UD/0  800..25000  was 5000..25000
        insert  P4  UD/0  900..4100   above P3
      Ply count
        800..900     0 -> 1
        900..1000    0 -> 2
        1000..4000   1 -> 3
        4000..4100   2 -> 4
        4100..5000   2 -> 3
        5000..15000  3 -> 3
      Weight: 35.000 -> 38.700 kg

      """
  })
}

test "so does its mirror image, past a locked end" with scenarios {
  with_blade(long_blade(one_locked), () => {
    expect set_count(15000, 29000, 3) == """
      Plies
        extend  P3  UD/0  5000..29200   was 5000..25000
        insert  P4  UD/0  25900..29100  above P3
      Ply count
        15000..25000  3 -> 3
        25000..25900  2 -> 3
        25900..26000  2 -> 4
        26000..29000  1 -> 3
        29000..29100  0 -> 2
        29100..29200  0 -> 1
      Weight: 35.000 -> 38.700 kg

      """
  })
}

test "a new ply fills the slot beneath one that's extended past a locked start" with scenarios {
  plies = "{long_ply}; ply P2 BX/45 4000..26000 locked; ply P3 UD/0 5000..25000"
  with_blade(long_blade(plies, "UD/0 BX/45"), () => {
    expect set_count(1000, 15000, 3) == """
      Plies
        insert  P4  BX/45  800..4100   above P1
        extend  P3  UD/0   900..25000  was 5000..25000
      Ply count
        800..900     0 -> 1
        900..1000    0 -> 2
        1000..4000   1 -> 3
        4000..4100   2 -> 4
        4100..5000   2 -> 3
        5000..15000  3 -> 3
      Weight: 29.500 -> 32.375 kg

      """
  })
}

test "plies are extended from beneath a locked patch" with scenarios {
  plies = "ply P1 UD/0 3000..29000; ply P2 UD/0 7000..27000; ply P3 UD/0 15000..26000; "
    + "ply P4 UD/0 16000..19000; fabric Patch 1 mm 1000 g/m2; ply P5 Patch/0 6500..22000 locked"
  with_blade(long_blade(plies), () => {
    expect set_count(500, 20500, 5) == """
      Plies
        extend  P1  UD/0  100..29000  was 3000..29000
        extend  P2  UD/0  200..27000  was 7000..27000
        extend  P3  UD/0  300..26000  was 15000..26000
        extend  P4  UD/0  400..20500  was 16000..19000
        insert  P6  UD/0  500..6600   above P4
      Ply count
        100..200      0 -> 1
        200..300      0 -> 2
        300..400      0 -> 3
        400..500      0 -> 4
        500..3000     0 -> 5
        3000..6500    1 -> 5
        6500..6600    2 -> 6
        6600..7000    2 -> 5
        7000..15000   3 -> 5
        15000..16000  4 -> 5
        16000..19000  5 -> 5
        19000..20500  4 -> 5
      Weight: 37.750 -> 61.550 kg

      """
  })
}

test "a ply that's spliced to a locked one is run right across beside it" with scenarios {
  plies = "ply P1 UD/0 0..10000 locked; ply P2 UD/0 9800..25000"
  blade = long_blade(plies, "UD/0 BX/45")
  with_blade(blade, () => {
    ran = run_command("set blade --from 5000 --to 15000 --count 2 --dry-run")
    expect blade_text() == blade
    expect ran == CommandResult {
      stdout: """
        Plies
          extend  P2  UD/0   5000..25000  was 9800..25000
          insert  P3  BX/45  9900..15000  above P2
        Ply count
          5000..9800    1 -> 2
          9800..9900    2 -> 2
          9900..10000   2 -> 3
          10000..15000  1 -> 2
        Weight: 12.600 -> 16.275 kg

        """,
      stderr: "Dry run, so nothing was saved.\n",
    }
  })
}

test "a raise removes a layer's second piece, even past a locked patch" with scenarios {
  plies = "ply P1 UD/0 0..29000; ply P2 BX/45 0..8000; ply P3 BX/45 12000..14000; "
    + "ply P4 BX/90 9000..11000 locked"
  blade = long_blade(plies, "UD/0 BX/45")
  with_blade(blade, () => {
    expect set_count(5000, 15000, 3) == """
      Plies
        extend  P2  BX/45  0..15100      was 0..8000
        insert  P5  UD/0   10900..15000  above P2
        insert  P6  UD/0   5000..9100    above P5
        remove  P3  BX/45  12000..14000
      Ply count
        5000..8000    2 -> 3
        8000..9000    1 -> 3
        9000..9100    2 -> 4
        9100..10900   2 -> 3
        10900..11000  2 -> 4
        11000..12000  1 -> 3
        12000..14000  2 -> 3
        14000..15000  1 -> 3
        15000..15100  1 -> 2
      Weight: 17.500 -> 22.875 kg

      """
    added = "ply P5 UD/0 10900..15000\nply P6 UD/0 5000..9100\n"
    expect blade_text() == blade.replace("0..8000\n", "0..15100\n{added}# removed: ")
  })
}

test "a new ply goes above both pieces of a splice, so that they can be joined" with scenarios {
  with_blade(example.utf8_lossy(), () => {
    expect run_command("set blade --from 1000 --to 5000 --count 8 --yes").exit_code == 0
    expect set_count(1000, 5000, 11) == """
      Plies
        extend  P08  BX/45   0..5450     was 0..1150
        extend  P09  BX/-45  0..5300     was 0..1000
        insert  P13  UD/0    1000..5150  above P12
      Ply count
        1000..1150  9 -> 11
        1150..4850  8 -> 11
        4850..5000  9 -> 12
        5000..5150  10 -> 13
        5150..5300  10 -> 12
        5300..5450  10 -> 11
      Notes
        thickness at 3000     5.240 -> 7.240 mm
        weight over 0..12000  79.866 -> 89.900 kg
        weight                150.033 -> 160.067 kg
      Weight: 150.033 -> 160.067 kg

      """

    joined = run_command("join blade P09 P12 --yes")
    expect (joined.exit_code, joined.stderr) == (0, "Saved.\n")
    expect joined.stdout == """
      Plies
        extend  P09  BX/-45  0..6000     was 0..5300
        remove  P12  BX/-45  5000..6000
      Ply count
        5000..5150  13 -> 12
        5150..5300  12 -> 11
      Notes
        weight over 0..12000  89.900 -> 89.702 kg
        weight                160.067 -> 159.869 kg
      Weight: 160.067 -> 159.869 kg

      """
  })
}
