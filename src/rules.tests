import ./samples { sample }

const needs = "needs 1 at 45 deg over 0..5000"
const skin = "ply S BX/90 0..10000 locked"

// Judges these plies as the result of asking for 3 over 4000..6000.
fn verdict(plies: Str, split_from: Map<Text, Text> = Map.of_pairs([("N", "B")])) -> Rule? {
  before = sample("{needs}; {skin}; ply A UD/0 0..9000; ply B UD/0 0..8000; ply C BX/45 0..7000")
  request = Request { stretch: Span { start: 4000, end: 6000 }, count: 3 }
  broken_rule(before, Plan { plies: sample(plies).plies, split_from }, request)
}

const fair =
  "{skin}; ply A UD/0 0..9000; ply B UD/0 0..4000; ply N UD/0 6000..8000; ply C BX/45 0..7000"

test "a fair edit passes" { expect verdict(fair) is none }

test "each kind of breach is caught" {
  cases: List<(Str, Str, Rule)> = [
    ("0..10000 locked", "0..9900 locked", :locks),
    (" locked", "", :locks),
    ("ply A", "ply Z", :identities),
    ("A UD/0", "A BX/0", :identities),
    (
      "ply A UD/0 0..9000; ply B UD/0 0..4000",
      "ply B UD/0 0..4000; ply A UD/0 0..9000",
      :identities,
    ),
    ("45 0..7000", "45 0..4999", :requirements),
    ("0..9000", "0..8099", :spacing),
    ("0..4000", "0..5901", :spacing),
    ("45 0..7000", "45 0..5500", :count),
    ("0..4000", "0..6100", :count),
    ("0..4000", "0..3999", :outside),
    ("6000..8000", "6001..8000", :outside),
    ("N UD/0", "N BX/0", :outside),
    ("0..9000", "0..10000", :distance),
    ("0..9000", "0..9001", :distance),
    ("6000..8000", "6000..8001", :distance),
    ("ply C", "ply X UD/0 1000..2000; ply C", :distance),
    ("6000..8000", "6000..8000 locked", :splits),
    (
      "ply N UD/0 6000..8000; ply C BX/45 0..7000",
      "ply C BX/45 0..7000; ply N UD/0 6000..8000",
      :splits,
    ),
    (
      "ply B UD/0 0..4000; ply N UD/0 6000..8000",
      "ply N UD/0 6000..8000; ply B UD/0 0..4000",
      :splits,
    ),
    ("B UD/0 0..4000; ply N UD/0 6000..8000", "B UD/0 6000..8000; ply N UD/0 0..4000", :splits),
  ]

  for (right, wrong, rule) in cases { expect verdict(fair.replace(right, wrong)) == rule }
  expect verdict(fair, split_from: Map()) == :outside
}

// Judges these plies as the result of asking for 2 over 4000..6000.
fn verdict_on_growth(old_plies: Str, plies: Str, split_from: Map<Text, Text> = Map()) -> Rule? {
  request = Request { stretch: Span { start: 4000, end: 6000 }, count: 2 }
  base = "ply A UD/0 0..10000"
  plan = Plan { plies: sample("{base}; {plies}").plies, split_from }
  broken_rule(sample("{base}; {old_plies}"), plan, request)
}

test "a taper may go only as far as crowded ends could have pushed it" {
  expect verdict_on_growth("", "ply N UD/0 3900..6100") is none
  expect verdict_on_growth("", each("ply N UD/0 3899..6000", "ply N UD/0 4000..6101")) == :distance

  near = "ply B UD/0 0..3750; ply C UD/0 6250..10000"
  expect verdict_on_growth(near, "ply N UD/0 4000..6100; {near.replace("6250", "6200")}") is none
  expect verdict_on_growth(near, "ply N UD/0 3900..6000; {near.replace("3750", "3800")}") is none
  for moved in [near.replace("6250", "6249"), near.replace("3750", "3751")] {
    expect verdict_on_growth(near, "ply N UD/0 4000..6000; {moved}") == :distance
  }
}

test "the stretch counts as longer by the shortest ply at each edge" {
  limit = "shortest 500 mm"
  expect verdict_on_growth(limit, "ply N UD/0 3400..6600") is none
  expect verdict_on_growth(limit, each("ply N UD/0 3399..6000", "ply N UD/0 4000..6601"))
    == :distance
}

test "a distant ply can't be run across the stretch in place of a new one" {
  expect verdict_on_growth("ply B UD/0 0..1000", "ply B UD/0 0..6000") == :distance
}

test "an inserted ply is unlocked, named by the pattern, and in the stretch" {
  expect verdict_on_growth("", "ply N BX/45 4000..6000") is none
  expect verdict_on_growth(
    "",
    each(
      "ply N UD/0 4000..6000 locked",
      "ply N BX/0 4000..6000",
      "ply N UD/45 4000..6000",
      "ply N UD/0 4000..6000; ply X UD/0 6100..6200",
    ),
  ) == :insertions
}

test "an inserted ply can't pass for a piece of another" {
  split_from: Map<Text, Text> = Map.of_pairs([("N", each("A", "nothing"))])
  expect verdict_on_growth("", "ply N {each("UD", "BX")}/0 4000..6000", split_from) == :splits

  other = each("ply L BX/0 0..4000 locked", "ply L BX/0 0..1000")
  expect verdict_on_growth(
    other,
    "{other}; ply N BX/0 4100..6000; ply X UD/0 3900..4200",
    Map.of_pairs([("N", "L")]),
  ) == :splits
}

test "a ply may be inserted between two pieces of another" {
  pieces = "ply B BX/0 0..4100; ply X UD/0 4000..6000; ply N BX/0 5900..9000"
  old_plies = "ply B BX/0 0..9000; ply C UD/0 5000..5100"
  expect verdict_on_growth(old_plies, pieces, Map.of_pairs([("N", "B")])) is none
}

// Judges plies that are left as they are, as the result of asking for 1 over 4000..6000.
fn verdict_on_leaving(statements: Str) -> Rule? {
  layup = sample("ply A UD/0 0..10000; {statements}")
  request = Request { stretch: Span { start: 4000, end: 6000 }, count: 1 }
  broken_rule(layup, Plan { plies: layup.plies }, request)
}

test "a step of a taper has no room to drop its extra plies and take them up again" {
  expect verdict_on_leaving("ply B UD/0 0..4299; ply C UD/0 5701..10000") is none
  expect verdict_on_leaving(each("ply B UD/0 0..4300", "ply C UD/0 5700..10000")) == :tapers
  expect verdict_on_leaving("ply B UD/0 0..4798; ply C UD/0 0..4499") is none
  expect verdict_on_leaving("ply B UD/0 0..4600; ply C UD/0 0..4500") == :tapers
  expect verdict_on_leaving("ply B UD/0 0..4400; ply C UD/0 0..4100") == :tapers
}

test "a taper touches an edge of the stretch, a locked end or a requirement's end" {
  patch = "ply B UD/0 5000..5200"
  expect verdict_on_leaving(patch) == :tapers
  expect verdict_on_leaving("{patch} locked") is none
  expect verdict_on_leaving("{patch}; needs 1 at 0 deg over {each("0..5000", "5200..7000")}")
    is none
  expect verdict_on_leaving("{patch}; needs 1 at 0 deg over 4999..5201") == :tapers
}

test "a ply that runs right through is cut only for a lower count or a direction that's short" {
  pieces = "ply B BX/45 0..4100; ply X UD/0 4000..6000; ply N BX/45 5900..9000"
  cases: List<(Str, Rule?)> = [
    ("needs 1 at 0 deg over 5000..5001", :continuity),
    ("needs 2 at 0 deg over 5000..5001", none),
    ("ply C UD/0 5000..5001", none),
  ]

  for (statement, rule) in cases {
    old_plies = "ply B BX/45 0..9000; {statement}"
    expect verdict_on_growth(old_plies, pieces, Map.of_pairs([("N", "B")])) == rule
  }
}

test "a new ply goes above all of the inner skin, and beneath all of the cover" {
  whole = List.filled_by(4, i => "ply S{i} BX/45 0..10000 locked")
  plies = whole[..2] + ["ply A UD/0 0..9000"] + whole[2..]
  request = Request { stretch: Span { start: 4000, end: 6000 }, count: 6 }
  place = each(0..=5)
  after = sample((plies[..place] + ["ply N UD/0 4000..6000"] + plies[place..]).join("; "))
  expect broken_rule(sample(plies.join("; ")), Plan { plies: after.plies }, request)
    == if place is 2 | 3 { none } else { :skins }
}

// Judges these plies and dropped parts as the result of asking for none over 4000..6000.
fn verdict_on_dropping(old_plies: Str, plies: Str, dropped: Str) -> Rule? {
  plan = Plan { plies: sample(plies).plies, dropped: sample(dropped).plies }
  request = Request { stretch: Span { start: 4000, end: 6000 }, count: 0 }
  broken_rule(sample("shortest 500 mm; {old_plies}"), plan, request)
}

test "only a listed offcut may be lost, and its identifier only if nothing else is left" {
  cases: List<(Str, Str, Str, Rule?)> = [
    ("0..6499", "0..4000", "6000..6499", none),
    ("0..6499", "0..4000", "", :outside),
    ("3501..5000", "3501..4000", "", :lengths),
    ("0..6499", "0..4000", "6000..6498", :outside),
    ("0..6500", "0..4000", "6000..6500", :offcuts),
    ("3700..5000", "", "3700..4000", none),
    ("3700..5000", "", "", :identities),
    ("3700..6001", "", "3700..4000", :identities),
    ("3700..4000", "", "3700..4000", :offcuts),
  ]

  for (was, now, dropped, rule) in cases {
    plies = [was, now, dropped].map(span => if span == "" { "" } else { "ply A UD/0 {span}" })
    expect verdict_on_dropping(plies[0], plies[1], plies[2]) == rule
  }
}

test "a ply that fits across the stretch may not be spliced, cut or replaced" {
  old_plies = "ply B UD/0 5000..5500"
  expect verdict_on_growth(old_plies, "ply B UD/0 4000..6000") is none
  expect verdict_on_growth(
    old_plies,
    each("ply N UD/0 4000..6000", "ply B UD/0 5900..6100; ply N UD/0 4000..6000"),
  ) == :extensions
}
