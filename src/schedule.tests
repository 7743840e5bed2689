import ./layup { Span }
import ./samples { header, sample, sample_text }

fn complaint(text: Str) -> Text {
  _ = parse(text) catch e { return "{e}" }
  "none"
}

test "reads settings, requirements and plies, and skips comments" {
  layup = sample("# Root; needs 2 at -45 deg over 0..500 # loads; \tply A BX/+45 5..900 locked#x")
  expect (layup.length, layup.width, layup.spacing) == (10000, 500, 100)
  expect "{layup.pattern}" == "[UD/0, UD/0, BX/45]"
  expect layup.requirements
    == [Requirement { count: 2, direction: -45, span: Span { start: 0, end: 500 } }]
  fabric = Fabric { name: "BX", thickness: 0.5, grams_per_square_metre: 800 }
  kind = Kind { fabric, direction: 45 }
  expect layup.plies == [Ply { id: "A", kind, span: Span { start: 5, end: 900 }, is_locked: true }]
}

test "settings may follow the plies, and Windows files are read" {
  schedule = parse(byte_order_mark + ("ply A UD/0 0..900\n" + header()).replace("\n", "\r\n"))
  expect schedule.layup == sample("ply A UD/0 0..900")
  expect schedule.ply_lines == [0]
}

test "the shortest ply may be from 0 to the blade's length, and is 0 if it isn't given" {
  limit = each(0, 500, 10000)
  expect sample("shortest {limit} mm").shortest == limit
  expect sample("").shortest == 0
}

test "a mistake is named with its line" {
  for (statements, message) in [
    (
      "plie A",
      "line 7: `plie` isn't one of length, width, spacing, shortest, fabric, pattern, needs, ply, note",
    ),
    ("ply A UD/0 0..5 lock", "line 7: expected `ply ID FABRIC/0 0..12000 [locked]`"),
    ("ply A CF/0 0..5", "line 7: no `fabric` line declares `CF`"),
    ("ply A UD 0..5", "line 7: expected FABRIC/DEGREES, but found `UD`"),
    ("ply A UD/91 0..5", "line 7: expected whole degrees from -90 to 90, but found `91`"),
    (
      "ply A UD/0 0..10001",
      "line 7: expected whole millimetres from 0 to 10000, but found `10001`",
    ),
    ("ply A UD/0 0..5; ply A UD/0 0..6", "line 8: there's already a ply `A`"),
    ("fabric UD 2 mm 5 g/m2", "line 7: there's already a fabric `UD`"),
    ("fabric CF 2 in 5 g/m2", "line 7: expected `fabric NAME 0.9 mm 1750 g/m2`"),
    ("note weight = heavy kg", "line 7: expected a number or `?`, but found `heavy`"),
    (
      "note weight = 5 lb",
      "line 7: expected `note thickness at 500 = ? mm` or `note weight [over 0..500] = ? kg`",
    ),
    ("spacing 5 mm", "line 7: `spacing` is given twice"),
    ("shortest 5 mm; shortest 5 mm", "line 8: `shortest` is given twice"),
    ("shortest 10001 mm", "line 7: expected whole millimetres from 0 to 10000, but found `10001`"),
    ("shortest -1 mm", "line 7: expected whole millimetres from 0 to 10000, but found `-1`"),
    ("shortest 0.5 mm", "line 7: expected whole millimetres from 0 to 10000, but found `0.5`"),
    ("shortest 500", "line 7: expected `shortest 500 mm`"),
  ] {
    expect complaint(sample_text(statements)) == message
  }

  expect complaint("") == "a line such as `length 30000 mm` is missing"
  expect complaint(header(pattern: "")) == "line 6: expected `pattern FABRIC/0 FABRIC/45 ...`"
}

test "no line is dropped silently, whichever of Unicode's line breaks comes before it" {
  lines = sample_text("needs 1 at 0 deg over 0..500; ply A UD/0 0..900; note weight = ? kg").lines()
  line_break =
    each("\n", "\r\n", "\r\r\n", "\r", "\u{b}", "\u{c}", "\u{85}", "\u{2028}", "\u{2029}")
  before = each(1..lines.size)
  text = lines[..before].join("\n") + each("", " # why") + line_break + lines[before..].join("\n")
  schedule = parse(text) catch _ {
    expect not line_break.ends_with("\n")
    return
  }

  expect schedule.layup == parse(lines.join("\n")).layup and schedule.notes.size == 1
}
