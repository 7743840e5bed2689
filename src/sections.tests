import ./samples { sample }

fn spans(statements: Str, count: Int) -> Text {
  "{divide(sample(statements), Span { start: 1000, end: 9000 }, count).map(section => section.span)}"
}

const two_zones = "needs 3 at 0 deg over 0..5000; needs 2 at 45 deg over 5000..10000"

test "requirements divide a stretch only if the count can't meet them all at once" {
  expect spans(two_zones, 5) == "[1000..9000]"
  expect spans(two_zones, 4) == "[1000..5000, 5000..9000]"
  expect spans(two_zones, 2) fails CountTooLow { position: 1000, fewest: 3 }
}

test "a locked end divides a stretch, and another end doesn't" {
  expect spans("ply A UD/0 0..3000 locked; ply B UD/0 0..6000", 2) == "[1000..3000, 3000..9000]"
}

test "overlapping requirements don't add up, and locked plies count toward them" {
  needs = "needs 2 at 0 deg over 0..9000; needs 3 at 0 deg over 4000..9000"
  plies = "ply A UD/0 0..10000 locked; ply B BX/45 0..10000 locked"
  expect spans("{needs}; {plies}", 4) == "[1000..9000]"
  expect spans("{needs}; {plies}", 3) fails CountTooLow { position: 4000, fewest: 4 }
}
