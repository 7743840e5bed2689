import ./recount { recount }
import ./samples { listed, sample }

// What's left when every ply is cut out of 4000..6000.
fn after_dropping(statements: Str) -> Text {
  layup = sample("shortest 500 mm; {statements}")
  stretch = Span { start: 4000, end: 6000 }
  listed(drop_offcuts(recount(layup, stretch, 0), layup, stretch))
}

test "a piece of exactly the limit is no offcut" {
  expect after_dropping("ply A UD/0 3501..6500") == "A 6000..6500"
}

test "the highest offcuts go first, for as long as the requirements are met" {
  plies =
    "ply A UD/0 5000..6200; ply B BX/0 5000..6300; ply C UD/0 5000..6400; ply D BX/45 5000..6400"
  for (needs, kept) in [
    ("1 at 0 deg over 6000..6200", "A 6000..6200"),
    ("2 at 0 deg over 6000..6200", "A 6000..6200, B 6000..6300"),
    ("1 at 0 deg over 6000..6201", "B 6000..6300"),
    ("1 at 0 deg over 6399..6400", "C 6000..6400"),
    ("1 at 45 deg over 6100..6101", "D 6000..6400"),
  ] {
    expect after_dropping("needs {needs}; {plies}") == kept
  }
}
