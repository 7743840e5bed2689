import ./layup { Position, Span }
import ./samples { sample, sample_text }

// Sets the count over a stretch, and returns the plies or the reason for refusing.
fn planned(statements: Str, count: Size, start: Position = 4000, end: Position = 6000) -> Text {
  request = Request { stretch: Span { start, end }, count }
  plan = plan_set(schedule.parse(sample_text(statements)), request) catch e { return "{e}" }
  plan.plies.map(ply => "{ply.id} {ply.span}").join(", ")
}

// Makes each edit in turn, and names the kinds of ply that then lie at 5000.
fn kinds_after(statements: Str, edits: [(Position, Position, Size)]) -> Text {
  var parsed = schedule.parse(sample_text(statements, pattern: "UD/0 BX/45 BX/-45"))
  for (start, end, count) in edits {
    parsed.layup.plies = plan_set(parsed, Request { stretch: Span { start, end }, count }).plies
  }

  parsed.layup.plies.filter(ply => ply.span.has(5000)).map(ply => "{ply.kind}").join(" ")
}

// Choosing plies.

test "the root piece of a cut ply keeps its identifier, and others get new ones" {
  expect planned("ply P1 UD/0 0..9000", 0) == "P1 0..4000, P2 6000..9000"
  expect planned("ply P1 UD/0 5000..9000", 0) == "P1 6000..9000"
  expect planned("ply P1 UD/0 0..9000", 2) == "P1 0..9000, P2 4000..6000"
}

test "a ply that ends in the stretch is extended across it, even past a locked end" {
  plies = "ply A UD/0 0..10000; ply X BX/0 0..4500; ply L UD/0 0..5000 locked"
  expect planned(plies, 3) == "A 0..10000, P1 4900..6100, X 0..6000, L 0..5000"
}

test "new plies aren't spliced where a locked ply ends" {
  before = schedule.parse(sample_text("ply L UD/0 0..5000 locked", pattern: "UD/0 BX/45 BX/-45"))
  plan = plan_set(before, Request { stretch: Span { start: 4000, end: 6000 }, count: 3 })
  expect plan.plies.map(ply => "{ply.kind}").sorted() == ["BX/-45", "BX/45", "UD/0", "UD/0"]
}

test "filling a thin place doesn't cut a ply that runs right through" {
  needs = "needs 1 at 45 deg over 0..4500; needs 1 at -45 deg over 5500..10000"
  plies = "ply A UD/0 0..10000; ply B BX/45 0..4500; ply C BX/-45 5500..10000"
  expect planned("{needs}; {plies}", 2).starts_with("A 0..10000, ")
}

test "nor is one cut to make way for the taper of a new ply" {
  plies = "ply A UD/0 4300..4900; ply B UD/0 0..10000; ply C UD/0 4100..4800 locked; "
    + "ply D UD/0 4700..10000 locked"
  expect planned(plies, 6, end: 5000).contains("B 0..10000")
}

test "the first plies between two skins go beneath the outer one" {
  skins = "ply S1 BX/90 0..10000 locked; ply S2 BX/90 0..10000 locked"
  expect planned(skins, 4) == "S1 0..10000, S3 3900..6100, S4 4000..6000, S2 0..10000"
}

// Layers in several pieces.

test "plies that are cut out and then put back have the directions that they had" {
  plies = "ply P1 UD/0 0..10000; ply P2 BX/45 0..10000; ply P3 BX/-45 0..10000"
  expect kinds_after(plies, [(4000, 6000, 1), (4000, 6000, 3)]) == "UD/0 BX/45 BX/-45"
}

test "two patches side by side aren't laid over each other" {
  edits: List<(Position, Position, Size)> = [(2000, 3000, 2), (7000, 8000, 2), (1000, 9000, 3)]
  expect kinds_after("ply P1 UD/0 0..10000", edits) == "UD/0 BX/45 BX/-45"
}

test "a spliced cover isn't doubled, or cut away before the plies beneath it" {
  plies = "ply P1 UD/0 0..10000; ply S1 BX/90 0..4600; ply S2 BX/90 4500..10000"
  expect kinds_after(plies, [(4000, 6000, 3)]) == "UD/0 BX/45 BX/90"
  expect kinds_after(plies, [(4000, 6000, 1)]) == "BX/90"
}

test "plies that overlap for long are two layers, and neither is cut" {
  plies = "ply A UD/0 0..10000; ply B UD/0 500..5000; ply C UD/0 3500..10000"
  expect planned(plies, 3, start: 4500) == "A 0..10000, B 500..6000, C 3500..10000"
}

// Tapers.

test "a stretch that's already at its count, apart from its tapers, is left alone" {
  plies = "ply A UD/0 0..4100; ply B UD/0 0..4000; ply C UD/0 6000..9000"
  expect planned(plies, 0) == "A 0..4100, B 0..4000, C 6000..9000"
}

test "a sliver beside the stretch grows away from it" {
  expect planned("ply P1 UD/0 3990..6010", 0) == "P1 3900..4000, P2 6000..6100"
}

test "a new ply that turns out to be needless leaves nothing behind" {
  plies = "ply A BX/0 9175..9475; ply L UD/0 9675..9825 locked"
  expect planned(plies, 1, start: 9075, end: 9925) == "A 9075..9925, L 9675..9825"
}

test "two pieces of one ply never overlap" {
  plies = "ply P0 BX/0 7440..8610; ply P2 BX/45 3090..6390; ply P3 BX/45 7890..8430; "
    + "ply P5 UD/0 6030..10000; ply P6 BX/-45 0..7740; ply P7 BX/45 0..8790; "
    + "ply P8 BX/-45 0..5850 locked"
  expect planned(plies, 2, start: 5640, end: 7980)
    == "P0 7780..8610, P2 3090..5640, P3 7880..8430, P5 7980..10000, P6 0..8080, P7 0..8790, P8 0..5850"
}

test "an overlap in the middle of the stretch isn't taken for a taper" {
  plies = "ply A UD/0 0..5100; ply B UD/0 5000..10000"
  expect planned(plies, 1) == "A 0..6100, B 6000..10000"
}

// Faults and refusals.

test "faults in and near the stretch are mended" {
  expect planned("needs 1 at 45 deg over 4000..6000", 1) == "P1 4000..6000"
  expect planned("ply A UD/0 0..6099; ply B UD/0 0..6150", 2) == "A 0..6099, B 0..6199"
}

test "faults that the edit can't reach refuse it" {
  expect planned("ply A UD/0 0..6100; ply B UD/0 0..6150", 2)
    == "the ends of A at 6100 and B at 6150 are less than 100 mm apart, too far from the stretch for this edit to move them"
  expect planned("ply A UD/0 0..5000 locked; ply B UD/0 0..5050 locked", 2)
    == "the ends of A at 5000 and B at 5050 are less than 100 mm apart, and both are locked"
  expect planned("needs 1 at 0 deg over 4000..6001", 1)
    == "position 6000 needs 1 ply at 0 deg, but has 0, and it's outside the stretch"
}

test "a count that can't be laid is refused" {
  expect planned("needs 2 at 0 deg over 5000..6000", 1)
    == "the requirements and locked plies at 5000 take a count of at least 2"
  expect planned("needs 1 at 90 deg over 4000..6000", 1)
    == "more plies are needed at 90 deg, but the pattern has none"
  expect planned(List.filled_by(11, i => "ply P{i} UD/0 0..10000").join("; "), 0)
    == "spacing the ply ends would leave no part of the stretch at that count; try a longer stretch"
}

test "an edit that would leave extra plies beyond its tapers is refused" {
  plies = "ply A BX/45 0..10000; ply B UD/0 0..9730; ply C BX/45 0..9640; "
    + "ply L BX/45 9550..9940 locked; ply D BX/-45 9370..10000; ply E BX/-45 9460..10000"
  before = schedule.parse(sample_text(plies, pattern: "BX/-45 BX/-45 BX/45", spacing: 90))
  request = Request { stretch: Span { start: 9400, end: 10000 }, count: 2 }
  expect plan_set(before, request) fails :long_tapers
}

type Few = Int where 0 <= it <= 12
type Spacing = Int where 2 <= it <= 200

test "plies that run right through are cut if, and only if, their ends fit in the stretch" (
  kept: Few,
  more_cut: Few,
  spacing: Spacing,
) {
  cut = 1 + more_cut
  plies = List.filled_by(kept + cut, i => "ply P{i} UD/0 0..10000").join("; ")
  before = schedule.parse(sample_text(plies, spacing: spacing))
  end = 3000 + (2 * cut - 1) * spacing
  expect plan_set(before, Request { stretch: Span { start: 3000, end }, count: kept }) succeeds
  expect plan_set(before, Request {
    stretch: Span { start: 3000, end: end - 1 },
    count: kept,
  }) fails :no_room
}

// Short plies.

const limit = "shortest 500 mm"

test "a ply that's lengthened past a locked end doesn't creep back, then or on a repeat" {
  plies = "{limit}; ply L UD/0 4200..10000 locked{each("", "; ply P1 UD/0 3850..4350")}"
  expect planned(plies, 1) == "L 4200..10000, P1 3850..4350"
}

test "nor does it keep another taper from being shortened" {
  plies = "ply L UD/0 4200..10000 locked; ply A UD/0 3850..4350; ply B BX/45 5800..9000"
  expect planned("{limit}; {plies}", 1) == "L 4200..10000, A 3850..4350, B 6000..9000"
}

test "shortening a taper can leave an offcut, but no ply is cut just to make one" {
  expect planned("{limit}; ply A UD/0 3600..4100", 0) == ""
  expect planned("{limit}; ply A UD/0 3600..4100; ply B UD/0 0..4000", 0)
    == "A 3600..4100, B 0..4000"
}

test "an offcut that stays is lengthened before it gets its taper" {
  plies =
    "needs 2 at 0 deg over 6000..6300; ply A UD/0 {each(4500, 5750)}..6300; ply B UD/0 6000..9000"
  expect planned("{limit}; {plies}", 0) == "A 5900..6500, B 6000..9000"
}

test "a short ply that's only in a taper is cut out, though the stretch has its count" {
  expect planned("{limit}; ply A UD/0 3900..4100; ply B UD/0 0..4000", 0) == "B 0..4000"
}

test "one that makes up the count is lengthened whole, even across a locked patch" {
  plies = "ply A UD/0 4000..4300; ply L UD/0 4100..4200 locked"
  expect planned("{limit}; {plies}", 1, end: 4300) == "A 3900..4400, L 4100..4200"
}

test "an edit is refused if lengthening would make a taper too long" {
  plies = "ply L UD/0 4200..10000 locked"
  expect planned("shortest 798 mm; {plies}", 1) == "L 4200..10000, P1 3701..4499"
  expect planned("shortest 799 mm; {plies}", 1)
    == "lengthening plies to the shortest allowed would leave tapers that are too long; try another stretch"
}

test "what a stagger adds outside the stretch isn't taken for an offcut" {
  plies = "ply A BX/45 6800..9300; ply L BX/-45 2500..5700 locked"
  request = Request { stretch: Span { start: 4500, end: 8200 }, count: 2 }
  pattern =
    each("BX/45 BX/-45", "UD/0", "UD/0 BX/45 BX/-45", "BX/45 UD/0 BX/-45", "BX/45 BX/-45 UD/0 UD/0")
  plans = [plies, "shortest 1200 mm; {plies}"].map(statements => {
    plan_set(schedule.parse(sample_text(statements, pattern, spacing: 700)), request)
  })

  expect plans[0] == plans[1]
}
