import ./recount { recount }
import ./samples { listed, sample }
import ./words

// What's left when every ply is cut out of 4000..6000.
fn after_dropping(statements: Str) -> Text {
  layup = sample("shortest 500 mm; {statements}")
  stretch = Span { start: 4000, end: 6000 }
  listed(drop_offcuts(recount(layup, stretch, 0), layup, stretch))
}

test "a piece of exactly the limit is no offcut" {
  expect after_dropping("ply A UD/0 3501..6500") == "A 6000..6500"
}

test "the highest offcuts go first, for as long as the requirements are met" {
  plies =
    "ply A UD/0 5000..6200; ply B BX/0 5000..6300; ply C UD/0 5000..6400; ply D BX/45 5000..6400"
  for (needs, kept) in [
    ("1 at 0 deg over 6000..6200", "A 6000..6200"),
    ("2 at 0 deg over 6000..6200", "A 6000..6200, B 6000..6300"),
    ("1 at 0 deg over 6000..6201", "B 6000..6300"),
    ("1 at 0 deg over 6399..6400", "C 6000..6400"),
    ("1 at 45 deg over 6100..6101", "D 6000..6400"),
  ] {
    expect after_dropping("needs {needs}; {plies}") == kept
  }
}

test "a short piece is brought to the limit, and stays on the blade" {
  layup = sample("shortest 500 mm")
  for (stretch, was, now) in [
    ("4000..6000", "3900..4000", "3500..4000"),
    ("4000..6000", "6000..6001", "6000..6500"),
    ("300..9800", "100..300", "0..500"),
    ("300..9800", "9800..9900", "9500..10000"),
    ("4000..6000", "3900..4001", "3701..4201"),
    ("4000..6000", "5000..5499", "5000..5500"),
    ("0..10000", "100..200", "0..500"),
    ("0..10000", "9800..9900", "9500..10000"),
  ] {
    expect "{lengthened(words.span(was, 10000), layup, words.span(stretch, 10000))}" == now
  }
}
