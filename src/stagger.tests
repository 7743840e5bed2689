import ./draft { pieces_of }
import ./recount { recount }
import ./samples { listed, sample }

// Sets a count and staggers the ends 100 mm apart.
fn staggered(statements: Str, count: Int, start: Position = 4000, end: Position = 6000) -> Text {
  layup = sample(statements, pattern: "UD/0")
  stretch = Span { start, end }
  listed(stagger(recount(layup, stretch, count), layup, stretch, count) else return "no room")
}

const three = "ply A UD/0 0..10000; ply B UD/0 0..10000; ply C UD/0 0..10000"

test "new plies taper outside the stretch, with the lowest longest" {
  expect staggered("", 3) == "UD/0 3800..6200, UD/0 3900..6100, UD/0 4000..6000"
}

test "cut plies taper inside the stretch" {
  expect staggered(three, 1) == "A 0..10000, B 0..4100, B 5900..10000, C 0..4000, C 6000..10000"
}

test "a nearby end is extended, and so is the next one that it crowds" {
  expect staggered("ply A UD/0 0..7000; ply B UD/0 0..6170; ply C UD/0 0..6050", 4)
    == "A 0..7000, B 0..6200, C 0..6100, UD/0 4000..6000"
}

test "a locked end is passed, and not moved" {
  expect staggered("ply A UD/0 0..6050 locked", 2) == "A 0..6050, UD/0 4000..6150"
}

test "an end with no room runs out to the root or the tip" {
  expect staggered("", 3, start: 50, end: 9950) == "UD/0 0..10000, UD/0 0..10000, UD/0 50..9950"
}

test "a new start passes an end that faces it, which would otherwise enter the stretch" {
  expect staggered("ply A BX/0 0..3950", 2) == "A 0..3950, UD/0 3750..6100, UD/0 3850..6000"
}

test "but that end moves if the start would have to pass a whole taper" {
  taper = List.filled_by(20, i => "ply P{i} BX/0 0..{3950 - 150 * i}").join("; ")
  plies = staggered(taper, 1)
  expect plies.starts_with("P0 0..4100, P1 0..3800,") and plies.ends_with("UD/0 4000..6000")
}

test "a stretch that its tapers would fill is refused" {
  expect staggered(three, 1, end: 4250) == "no room"
  expect staggered(three, 1, end: 4300)
    == "A 0..10000, B 0..4100, B 4200..10000, C 0..4000, C 4300..10000"
}

test "a cut that staggering closes again isn't made" {
  plies = "ply L UD/0 5000..5100 locked; ply A UD/0 0..10000"
  expect staggered(plies, 1) == "L 5000..5100, A 0..10000"
}

test "a cut that isn't made pushes no other end along" {
  plies = "ply L UD/0 4000..4200 locked; ply A UD/0 0..10000; ply B UD/45 0..10000"
  expect staggered("needs 1 at 45 deg over 4200..6000; {plies}", 1)
    == "L 4000..4200, A 0..4100, A 6000..10000, B 0..10000"
}

test "tidying goes on until no end can move back" {
  layup = sample("ply A UD/0 0..3500")
  needless = Piece { ..pieces_of(layup)[0], span: Span { start: 0, end: 3950 } }
  blocked = Piece { ..needless, original: none, span: Span { start: 3850, end: 6000 } }
  expect listed(tidy([needless, blocked], layup, Span { start: 4000, end: 6000 }))
    == "A 0..3500, UD/0 4000..6000"
}
