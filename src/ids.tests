import ./samples { sample_text }

fn next_two(statements: Str) -> Text {
  var namer = Namer(schedule.parse(sample_text(statements)))
  first = namer.next()
  "{first} {namer.next()}"
}

test "new identifiers follow the highest numbered one" {
  expect next_two("ply cap-008 UD/0 0..5; ply web-2 UD/0 0..5") == "cap-009 cap-010"
  expect next_two("ply 98 UD/0 0..5") == "99 101"  // The file has 100 as its spacing.
  expect next_two("ply skin UD/0 0..5; ply A9223372036854775807 UD/0 0..5") == "P1 P2"
}

test "an identifier that a comment mentions isn't used again" {
  expect next_two("ply P1 UD/0 0..5 # Replaces P2.; # removed: ply P4 UD/0 0..5") == "P3 P5"
}
