// Generates schedules and requests, and measures a layup by counting every millimetre.
import random
import ./join { Pair }
import ./layup { Direction, Layup, Ply, Position, Span }
import ./plan { Request }
import ./schedule

pub const length = 120
const kinds: List<Text> = ["UD/0", "BX/45", "BX/-45", "BX/0"]
pub const directions: List<Direction> = [0, 45, -45]

pub fn random_span(edit rng: random.Rng) -> Span {
  start = if rng.below(3) == 0 { 0 } else { rng.below(length) }
  end = if rng.below(4) == 0 { length } else { start + 1 + rng.below(length - start) }
  Span { start, end }
}

pub fn plies_at(layup: Layup, position: Int) -> List<Ply> {
  layup.plies.filter(ply => ply.span.start <= position and position < ply.span.end)
}

pub fn count_along(layup: Layup, position: Int, direction: Direction) -> Int {
  plies_at(layup, position).count(ply => ply.kind.direction == direction)
}

pub fn is_sound(layup: Layup) -> Bool {
  for requirement in layup.requirements {
    for position in requirement.span.start..requirement.span.end {
      if count_along(layup, position, requirement.direction) < requirement.count { return false }
    }
  }

  var ends = List<Int>()
  for ply in layup.plies { ends.extend([ply.span.start, ply.span.end]) }
  ends.retain(end => 0 < end < length)
  ends.sort()
  every i in 1..ends.size { ends[i] - ends[i - 1] >= layup.spacing }
}

// If `is_kept_sound`, it leaves out each line that would break a rule. With a limit, it leaves out
// most short plies, since one outside the stretch refuses the edit.
pub fn random_schedule(edit rng: random.Rng, is_kept_sound: Bool, has_limit: Bool = false) -> Text {
  pattern = List.filled_by(1 + rng.below(4), _ => copy kinds[rng.below(3)]).join(" ")
  var text = """
    length {length} mm
    width {[1000, 500, 333][rng.below(3)]} mm  # comment
    spacing {rng.below(7)} mm
    fabric UD 0.885 mm 1750 g/m2
    fabric BX 0.5 mm 1000 g/m2
    pattern {pattern}
    note thickness at {rng.below(length)} = ? mm  # comment
    note thickness at {length * rng.below(2)} = 0.5 mm
    note weight over {random_span(edit rng)} =  0  kg
    note weight = ? kg

    """
  shortest = if has_limit { rng.below([15, 40, length + 1][rng.below(3)]) } else { 0 }
  if has_limit { text.add("shortest {shortest} mm\n") }

  var lines = List<Text>()
  for i in 0..rng.below(14) {
    lock = if rng.below(6) == 0 { "locked" } else { "" }
    (kind, span) = (copy kinds[rng.below(4)], random_span(edit rng))
    if lock == "" and span.size() < shortest and rng.below(6) > 0 { continue }
    lines.push("ply P{i} {kind} {span} {lock} # about P{i}.\n")
  }

  for _ in 0..rng.below(4) {
    direction = directions[rng.below(3)]
    lines.push("needs {1 + rng.below(2)} at {direction} deg over {random_span(edit rng)}\n")
  }

  for line in lines {
    if not is_kept_sound or is_sound(schedule.parse(text + line).layup) { text.add(line) }
  }

  text
}

// Adds up to two locked plies from root to tip at each end of the ply list.
pub fn with_skins(edit rng: random.Rng, text: Str) -> Text {
  var ends = List<Text>()
  for prefix in ["I", "C"] {
    lines = List.filled_by(rng.below(3), i => {
      "ply {prefix}{i} {kinds[rng.below(4)]} 0..{length} locked\n"
    })

    ends.push(lines.join(""))
  }

  ends[0] + text + ends[1]
}

pub fn grams_over(layup: Layup, start: Int, end: Int) -> Int {
  var micrograms = 0
  for position in start..end {
    for ply in plies_at(layup, position) {
      micrograms += layup.width * if ply.kind.fabric.name == "UD" { 1750 } else { 1000 }
    }
  }

  micrograms / 1_000_000 + if micrograms % 1_000_000 >= 500_000 { 1 } else { 0 }
}

pub fn random_request(edit rng: random.Rng) -> Request {
  Request { stretch: random_span(edit rng), count: rng.below(9) }
}

pub fn all_pairs(layup: Layup) -> List<Pair> {
  var pairs = List<Pair>()
  for later in 0..layup.plies.size {
    for earlier in 0..later { pairs.push(Pair { earlier, later }) }
  }

  pairs
}

// Each short part that a cut could leave outside the stretch, in stack order and root side first.
pub fn possible_offcuts(layup: Layup, stretch: Span) -> List<Ply> {
  var parts = List<Ply>()
  for ply in layup.plies.filter(ply => not ply.is_locked) {
    Span { start, end } = ply.span
    if start < stretch.start < end {
      parts.push(Ply { ..ply, span: Span { start, end: stretch.start } })
    }

    if start < stretch.end < end {
      parts.push(Ply { ..ply, span: Span { start: stretch.end, end } })
    }
  }

  parts.filter(part => part.span.size() < layup.shortest)
}

// Each edge of the stretch, locked end and end of a requirement, from the root outward.
pub fn handovers_of(layup: Layup, stretch: Span) -> List<Position> {
  var spans: List<Span> = layup.plies.filter(ply => ply.is_locked).map(ply => ply.span) + [stretch]
  for requirement in layup.requirements { spans.push(requirement.span) }
  List
    .filled_by(length + 1, position => Position(position))
    .filter(position => spans.any(span => span.start == position or span.end == position))
}
