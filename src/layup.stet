// A blade's layup as plain values, with no trace of how it was written.

// Every length, weight and count that's read is at most this, which makes a blade of 1 km.
pub const max_number = 1_000_000

// Whole millimetres from the root.
pub type Position = Int where 0 <= it <= max_number
pub type Amount = Int where 1 <= it <= max_number

// Degrees from the blade's axis. It leaves out -90, which is the same direction as 90.
pub type Direction = Int where -90 < it <= 90

pub type Millimetres = Decimal(3)
pub type PlyThickness = Millimetres where 0 < it <= max_number

// It includes `start` but not `end`, so a ply that ends at a position isn't counted there.
pub data Span { start: Position, end: Position } where start < end

pub Span is Shown {
  fn text(self) -> Text { "{@start}..{@end}" }
}

pub fn Span.size(self) -> Int { @end - @start }
pub fn Span.has(self, position: Int) -> Bool { @start <= position < @end }
pub fn Span.holds(self, other: Span) -> Bool { @start <= other.start and other.end <= @end }

pub fn Span.overlap(self, other: Span) -> Int {
  max(min(@end, other.end) - max(@start, other.start), 0)
}

pub fn Span.shared(self, other: Span) -> Span? {
  if @overlap(other) == 0 { return none }
  Span { start: max(@start, other.start), end: min(@end, other.end) }
}

// The shortest span that covers both.
pub fn Span.hull(self, other: Span) -> Span {
  Span { start: min(@start, other.start), end: max(@end, other.end) }
}

// Grows equally at both ends to at least this size, with an odd millimetre toward the tip. What
// would pass one end of `room` goes on the other.
pub fn Span.grown_to(self, size: Int, room: Span) -> Span {
  require room.holds(self), size <= room.size()
  claim result.size() == max(@size(), size) and result.holds(self) and room.holds(result)
  claim result.start == room.start
    or result.end == room.end
    or (result.end - @end) - (@start - result.start) is 0 | 1

  if size <= @size() { return self }
  start = (@start - (size - @size()) / 2).clamp(room.start, room.end - size)
  Span { start, end: start + size }
}

// What's left when the other span is cut out: two spans, one or none, from the root outward.
pub fn Span.without(self, other: Span) -> List<Span> {
  var left = List<Span>()
  if @start < other.start {
    left.push(Span { start: @start, end: min(@end, other.start) })
  }

  if other.end < @end { left.push(Span { start: max(@start, other.end), end: @end }) }
  left
}

// Splits the span at each of these positions that lies inside it.
pub fn Span.split_at(self, positions: [Position]) -> List<Span> {
  var parts = List<Span>(), start = @start
  for position in positions.sorted() {
    if start < position < @end {
      parts.push(Span { start, end: position })
      start = position
    }
  }

  parts.push(Span { start, end: @end })
  parts
}

pub fn ends_of_spans(spans: [Span]) -> List<Position> {
  spans.flat_map(span => [span.start, span.end])
}

pub data Fabric { name: Text, thickness: PlyThickness, grams_per_square_metre: Amount }

pub type Skin = inner | cover

// What a ply is made of, and how it's turned. `skin` is only set while an edit is being planned,
// where it makes a skin a kind that the pattern doesn't name.
pub data Kind { fabric: Fabric, direction: Direction, skin: Skin? = none }

pub Kind is Shown {
  fn text(self) -> Text { "{@fabric.name}/{@direction}" }
}

pub data Ply { id: Text, kind: Kind, span: Span, is_locked: Bool = false }

pub fn Ply.is_unlocked_in(self, span: Span) -> Bool { not @is_locked and @span.overlap(span) > 0 }

pub data Requirement { count: Amount, direction: Direction, span: Span }

// The order in which plies are laid, which repeats.
pub type Pattern = List<Kind> where it.size > 0

pub data Layup {
  length: Amount,
  width: Amount,
  spacing: Position,
  shortest: Position,  // It's at most the length, and 0 if there's no limit.
  pattern: Pattern,
  requirements: List<Requirement>,
  plies: List<Ply>,  // The first lies against the mold.
}

pub fn Layup.whole(self) -> Span { Span { start: 0, end: @length } }

// Any number of plies may run out at the root or the tip, so the spacing doesn't apply there.
pub fn Layup.is_edge(self, position: Int) -> Bool { position == 0 or position == @length }

pub fn Layup.locked_plies(self) -> List<Ply> { @plies.filter(ply => ply.is_locked) }

pub fn Layup.is_short(self, ply: Ply) -> Bool { not ply.is_locked and ply.span.size() < @shortest }

// Counts the plies at a position: those in one direction, or all of them if it's none.
pub fn count_at(plies: [Ply], position: Int, direction: Direction? = none) -> Int {
  plies.count(
    ply => ply.span.has(position) and (direction is none or direction == ply.kind.direction)
  )
}

pub spec fn has_end(plies: [Ply], position: Int) -> Bool {
  any ply in plies { ply.span.start == position or ply.span.end == position }
}

pub fn ends_of(plies: [Ply]) -> List<Position> {
  claim every end in result { has_end(plies, end) }

  var ends = List<Position>()
  for ply in plies { ends.extend([ply.span.start, ply.span.end]) }
  ends
}

test "a ply counts from its start up to its end" {
  span = Span { start: 10, end: 20 }
  expect [9, 10, 19, 20].map(position => span.has(position)) == [false, true, true, false]
}

test "splitting a span ignores repeats, its own edges and what's outside it" {
  parts = Span { start: 10, end: 40 }.split_at([30, 5, 10, 20, 30, 40, 50])
  expect "{parts}" == "[10..20, 20..30, 30..40]"
}
