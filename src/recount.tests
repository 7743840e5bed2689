import ./samples { listed, sample }
import ./stack { NotInPattern }

// Sets the count over 4000..6000.
fn recounted(statements: Str, count: Int, pattern: Str = "UD/0 UD/0 BX/45") -> Text {
  listed(recount(sample(statements, pattern), Span { start: 4000, end: 6000 }, count))
}

const three = "ply A UD/0 0..9000; ply B UD/0 0..8000; ply C BX/45 0..7000"

test "new plies carry the pattern on" {
  expect recounted(three, 6)
    == "A 0..9000, B 0..8000, C 0..7000, UD/0 4000..6000, UD/0 4000..6000, BX/45 4000..6000"
}

test "a new ply goes beneath a skin, even if the stretch has nothing else" {
  expect recounted("ply A UD/0 0..900; ply S BX/90 0..10000", 2)
    == "A 0..900, UD/0 4000..6000, S 0..10000"
  expect recounted("", 1) == "UD/0 4000..6000"
}

test "a ply is cut out of the stretch only" {
  expect recounted(three, 2) == "A 0..9000, B 0..8000, C 0..4000, C 6000..7000"
  expect recounted("ply A UD/0 4000..6000; ply B UD/0 4500..9000", 0) == "B 6000..9000"
}

test "a ply that's surplus to the pattern is cut before the top one" {
  expect recounted("ply X UD/0 0..9500; {three}", 3)
    == "X 0..9500, A 0..9000, B 0..4000, B 6000..8000, C 0..7000"
}

test "plies that are required, locked or not in the pattern are passed over" {
  kept_c = "A 0..9000, B 0..4000, B 6000..8000, C 0..7000"
  expect recounted("{three}; needs 1 at 45 deg over 5999..6000", 2) == kept_c
  expect recounted("{three} locked", 2, pattern: "UD/0") == kept_c
  expect recounted(three, 2, pattern: "UD/0") == kept_c
}

test "a ply that ends inside the stretch is cut back first, or else extended" {
  plies = "ply A UD/0 0..9000; ply B UD/0 0..5000; ply C BX/45 0..7000"
  expect recounted(plies, 2) == "A 0..9000, B 0..4000, C 0..7000"
  expect recounted(plies, 3) == "A 0..9000, B 0..6000, C 0..7000"
}

test "a ply that stops at the edge is extended if it's next in the pattern" {
  expect recounted("ply A UD/0 0..9000; ply B UD/0 0..4000", 2) == "A 0..9000, B 0..6000"
  expect recounted("ply A UD/0 0..9000; ply B BX/45 0..4000", 2)
    == "A 0..9000, UD/0 4000..6000, B 0..4000"
}

test "a direction that's short is made up, even at the cost of another ply" {
  plies = "needs 1 at 45 deg over 4000..6000; ply A UD/0 0..9000"
  expect recounted(plies, 2) == "A 0..9000, BX/45 4000..6000"
  expect recounted(plies, 1) == "A 0..4000, A 6000..9000, BX/45 4000..6000"
  expect recounted(plies, 2, pattern: "UD/0") fails NotInPattern { direction: 45 }
}

test "a new ply takes over where a locked one ends, and others run on past it" {
  expect recounted("ply A UD/0 0..5000 locked", 2, pattern: "UD/0")
    == "A 0..5000, UD/0 4000..6000, UD/0 5000..6000"
}

test "a splice is a tenth of the shorter ply, or half if it's only a stagger" {
  for (plies, is_splice) in [
    ("ply A BX/0 0..5000; ply B BX/0 4501..10000", true),
    ("ply A BX/0 0..5000; ply B BX/0 4500..10000", false),
    ("ply A BX/0 0..5000; ply B BX/0 4701..5500", true),
    ("ply A BX/0 0..5000; ply B BX/0 4700..5500", false),
    ("ply A BX/0 0..5000; ply B BX/0 4800..5201", true),
    ("ply A BX/0 0..5000; ply B BX/0 4800..5200", false),
  ] {
    expect recounted(plies, 2).contains("UD/0 4000..6000") == is_splice
  }
}

test "plies from different places aren't brought together against the pattern" {
  plies = "ply A UD/0 0..10000; ply B UD/0 5000..10000; ply C BX/0 0..10000; ply D UD/0 0..4500"
  expect recounted(plies, 4) == "A 0..10000, B 6000..10000, C 0..10000, D 0..6000, BX/45 4000..6000"
}

test "the second piece of a layer is kept if the pattern or a requirement calls for it" {
  expect recounted("ply A UD/0 4100..4500; ply B UD/0 5000..5500", 2)
    == "A 4000..6000, B 4000..6000"
  spliced = "ply A BX/90 0..5100; ply B BX/90 5000..10000"
  expect recounted("needs 2 at 90 deg over 5000..5100; {spliced}", 2) == "A 0..6000, B 4000..10000"
}

test "a ply at the far edge is extended past a locked start, in place of a new one" {
  plies = "ply A UD/0 0..9000; ply L UD/0 5000..8000 locked; ply B UD/0 6000..7000"
  expect recounted(plies, 3, pattern: "UD/0")
    == "A 0..9000, L 5000..8000, B 4000..7000, UD/0 4000..5000"
}

const patch = "ply L BX/90 4600..4700 locked"

test "past a locked patch, a layer's second piece is extended only if it's called for" {
  plies = "ply A UD/0 0..5100; ply B UD/0 5000..9000; {patch}"
  expect recounted(plies, 2, pattern: "UD/0 BX/45").contains("B 6000..9000")
  expect recounted(plies, 2, pattern: "UD/0 BX/45").starts_with("A 0..6000")
  expect recounted(plies, 3).starts_with("A 0..6000, B 4000..9000")
}

test "past a locked patch, plies from different places still aren't brought together" {
  plies = "ply A UD/0 0..10000; ply B UD/0 5000..10000; ply C BX/0 0..10000; ply D UD/0 0..4500"
  expect recounted("{plies}; {patch}", 5)
    .starts_with("A 0..10000, B 6000..10000, C 0..10000, D 0..6000, BX/45 4000..6000")
}

test "a ply isn't extended into a place that a requirement needs" {
  plies = "needs 2 at 45 deg over 4000..4600; ply A UD/0 4600..9000; {patch}"
  expect recounted(plies, 2).starts_with("A 4600..9000")
}

test "a raise doesn't cut one ply out of its part to run another right across" {
  plies = "ply A BX/0 0..4500; ply B BX/45 0..4400; ply C UD/0 5500..9000; "
    + "ply L BX/90 5000..5800 locked"
  expect recounted(plies, 2).starts_with("A 0..5000, B 0..5000, C 5000..9000")
}

test "a ply that's spliced to a locked one is extended over it only if all the plies fit" {
  plies = "ply A UD/0 0..4500; ply K UD/0 4400..9000 locked; ply B BX/45 0..5100; "
    + "ply L BX/45 5000..8000 locked"
  expect recounted(plies, 3).starts_with("A 0..4400, K 4400..9000, B 0..5000")
  expect recounted(plies, 4).starts_with("A 0..6000, K 4400..9000, B 0..6000")
}

const two_kinds = "UD/0 BX/45"

test "a new ply goes above every piece of the layer beneath it, even outside the stretch" {
  pieces = "ply A UD/0 0..7000; ply B UD/0 6900..8000{each("", " locked")}; ply C UD/0 8500..9000"
  expect recounted("{pieces}; ply D UD/0 8400..9100", 2, two_kinds)
    == "A 0..7000, B 6900..8000, C 8500..9000, BX/45 4000..6000, D 8400..9100"
}

test "it stays beneath a piece that the pattern calls for as a layer of its own" {
  pieces = "ply A UD/0 0..5100; ply B UD/0 {each(5000, 6000)}..9000; ply C UD/0 9500..10000"
  expect recounted(pieces, 4, two_kinds)
    == "A 0..6000, BX/45 4000..6000, B 4000..9000, C 9500..10000, BX/45 4000..6000"
}

test "or that's called for only past a locked end" {
  plies = "ply A UD/0 0..5500; ply B UD/0 6000..9000; ply L BX/90 0..5000 locked"
  expect recounted(plies, 3, two_kinds) == "A 0..6000, BX/45 4000..6000, B 5000..9000, L 0..5000"
}
