import ./samples { sample_text }

// Sets the count over 4000..6000, and returns the plies or the reason for refusing.
fn planned(statements: Str, count: Size) -> Text {
  request = Request { stretch: Span { start: 4000, end: 6000 }, count }
  plan = make(schedule.parse(sample_text(statements)), request) catch e { return "{e}" }
  plan.plies.map(ply => "{ply.id} {ply.span}").join(", ")
}

test "the root piece of a cut ply keeps its identifier, and others get new ones" {
  expect planned("ply P1 UD/0 0..9000", 0) == "P1 0..4000, P2 6000..9000"
  expect planned("ply P1 UD/0 5000..9000", 0) == "P1 6000..9000"
  expect planned("ply P1 UD/0 0..9000", 2) == "P1 0..9000, P2 4000..6000"
}

test "faults in and near the stretch are mended" {
  expect planned("needs 1 at 45 deg over 4000..6000", 1) == "P1 4000..6000"
  expect planned("ply A UD/0 0..6099; ply B UD/0 0..6150", 2) == "A 0..6099, B 0..6199"
}

test "faults that the edit can't reach refuse it" {
  expect planned("ply A UD/0 0..6100; ply B UD/0 0..6150", 2)
    == "the ends of A at 6100 and B at 6150 are less than 100 mm apart, too far from the stretch for this edit to move them"
  expect planned("ply A UD/0 0..5000 locked; ply B UD/0 0..5050 locked", 2)
    == "the ends of A at 5000 and B at 5050 are less than 100 mm apart, and both are locked"
  expect planned("needs 1 at 0 deg over 4000..6001", 1)
    == "position 6000 needs 1 ply at 0 deg, but has 0, and it's outside the stretch"
}

test "a count that can't be laid is refused" {
  expect planned("needs 2 at 0 deg over 5000..6000", 1)
    == "the requirements and locked plies at 5000 take a count of at least 2"
  expect planned("needs 1 at 90 deg over 4000..6000", 1)
    == "more plies are needed at 90 deg, but the pattern has none"
  expect planned(List.filled_by(11, i => "ply P{i} UD/0 0..10000").join("; "), 0)
    == "spacing the ply ends would leave no part of the stretch at that count; try a longer stretch"
}

test "a stretch that's already at its count, apart from its tapers, is left alone" {
  plies = "ply A UD/0 0..4100; ply B UD/0 0..4000; ply C UD/0 6000..9000"
  expect planned(plies, 0) == "A 0..4100, B 0..4000, C 6000..9000"
}

test "a sliver beside the stretch grows away from it" {
  expect planned("ply P1 UD/0 3990..6010", 0) == "P1 3900..4000, P2 6000..6100"
}
