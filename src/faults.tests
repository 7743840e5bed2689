import ./samples { sample }

fn faults_in(statements: Str) -> List<Text> {
  layup = sample(statements)
  shortfalls(layup).map(shortfall => "{shortfall}") + bunches(layup).map(bunch => "{bunch}")
}

test "a requirement is met by plies that reach exactly as far as it does" {
  expect faults_in("needs 1 at 0 deg over 200..900; ply A UD/0 200..900").is_empty()
}

test "a requirement that's missed by a millimetre is a shortfall" {
  expect faults_in("needs 1 at 0 deg over 200..900; ply A UD/0 200..899")
    == ["position 899 needs 1 ply at 0 deg, but has 0"]
  expect faults_in("needs 1 at 0 deg over 200..900; ply A UD/0 201..900")
    == ["position 200 needs 1 ply at 0 deg, but has 0"]
}

test "direction counts toward a requirement, and fabric doesn't" {
  plies = "ply A UD/45 0..10000; ply B BX/45 0..10000; ply C BX/-45 0..10000"
  expect faults_in("needs 2 at 45 deg over 0..900; needs 2 at -45 deg over 0..900; {plies}")
    == ["position 0 needs 2 plies at -45 deg, but has 1"]
}

test "ends may be exactly the spacing apart, or share the root or the tip" {
  expect faults_in(
    "ply A UD/0 0..500; ply B UD/0 0..600; ply C UD/0 1..10000; ply D UD/0 9999..10000"
  ).is_empty()
}

test "ends bunch whichever way they face, even those of one ply" {
  expect faults_in("ply A UD/0 0..500; ply B BX/45 599..10000; ply C UD/0 2000..2050") == [
    "the ends of A at 500 and B at 599 are less than 100 mm apart",
    "the ends of C at 2000 and C at 2050 are less than 100 mm apart",
  ]
}
