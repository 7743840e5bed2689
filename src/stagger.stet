// Spreads ply ends apart. An end only ever lies outward of where it's needed, so no position loses
// a ply.
import ./draft { Piece, ends_of_pieces }
import ./layup { Layup, Position, Span, ends_of }

type Side = root | tip
type End { piece: Size, side: Side, position: Position, is_untouched: Bool }

// Which ends get the first choice of place. The others have to go past them, which is a long way
// if they're closely spaced, so no one order suits every schedule.
type Order = untouched_first | tip_ends_first | root_ends_first

// Fabric inside the stretch spoils the count that was asked for, so it weighs this much more than
// fabric outside when two staggers are compared.
const inside_penalty = 10

fn End.position_in(self, pieces: [Piece]) -> Position {
  if @side == :tip { pieces[@piece].span.end } else { pieces[@piece].span.start }
}

fn movable_ends(pieces: [Piece], layup: Layup) -> List<End> {
  var ends = List<End>()
  for i, piece in pieces {
    if piece.is_locked() { continue }
    Span { start, end } = piece.span
    was = piece.original?.ply.span
    ends.push(End { piece: i, side: :root, position: start, is_untouched: was?.start == start })
    ends.push(End { piece: i, side: :tip, position: end, is_untouched: was?.end == end })
  }

  ends.filter(end => not layup.is_edge(end.position))
}

// Ends that face the same way are placed from the inside out, which keeps their sequence. Where
// several coincide, the lowest ply goes farthest, so that each ply lies on a longer one.
fn Order.rank(self, end: End) -> (Bool, Int, Int, Bool, Int) {
  waits = match self {
    :untouched_first => not end.is_untouched
    :tip_ends_first => end.side == :root
    :root_ends_first => end.side == :tip
  }

  outward = if end.side == :tip { end.position } else { -end.position }
  (waits, Int(end.side), outward, not end.is_untouched, -end.piece)
}

// The ends that others have to keep clear of, from the root outward.
fn taken_places(ends: [Position], layup: Layup) -> List<Position> {
  ends.filter(position => not layup.is_edge(position)).sorted()
}

// The first place outward from the end that's clear of all in `taken`, which is sorted. If there's
// none, the ply runs out to the root or the tip.
fn clear_place(end: End, taken: [Position], layup: Layup) -> Position {
  var place: Int = end.position
  match end.side {
    :tip => for other in taken {
      if (other - place).abs() < layup.spacing { place = min(other + layup.spacing, layup.length) }
    }
    :root => for other in reverse taken {
      if (other - place).abs() < layup.spacing { place = max(other - layup.spacing, 0) }
    }
  }

  place
}

// Moves the end to its clear place, and adds that to `taken`.
fn place_end(edit pieces: List<Piece>, end: End, edit taken: List<Position>, layup: Layup) {
  place = clear_place(end, taken, layup)
  if not layup.is_edge(place) {
    taken.insert(taken.partition_point(other => other < place), place)
  }

  edit span = pieces[end.piece].span
  span = if end.side == :tip { Span { ..span, end: place } } else { Span { ..span, start: place } }
}

fn spread(take pieces: List<Piece>, layup: Layup, order: Order) -> List<Piece> {
  var taken = taken_places(ends_of(layup.locked_plies()), layup)
  for end in movable_ends(pieces, layup).sorted_by(end => order.rank(end)) {
    place_end(edit pieces, end, edit taken, layup)
  }

  pieces
}

fn merge_pieces(edit pieces: List<Piece>, earlier: Size, later: Size) {
  removed = pieces.remove(later)
  pieces[earlier].span = pieces[earlier].span.hull(removed.span)
}

// If two pieces of a ply meet once they're extended, the ply needn't be cut there at all.
// `extended` has an item for each of `pieces`, and only decides which of them are merged.
fn close_cuts(pieces: [Piece], extended: [Piece]) -> List<Piece> {
  var merged = List<Piece>(), grown = List<Piece>()
  for i, piece in pieces {
    merged.push(piece)
    grown.push(extended[i])
    var index = grown.size - 1
    while grown[..index].find_last_where(other => other.meets(grown[index])) is some(earlier) {
      merge_pieces(edit merged, earlier, index)
      merge_pieces(edit grown, earlier, index)
      index = earlier
    }
  }

  merged
}

// Merges the pieces of a ply that already meet as they lie, with no end extended.
pub fn merge_touching(pieces: [Piece]) -> List<Piece> { close_cuts(pieces, extended: pieces) }

// The ends of a cut that's closed may have pushed others along, so those are spread again.
fn settle(take pieces: List<Piece>, layup: Layup, order: Order) -> List<Piece> {
  loop {
    extended = spread(pieces, layup, order)
    merged = close_cuts(pieces, extended)
    if merged.size == pieces.size { return extended }
    pieces = merged
  }
}

fn has_count_somewhere(pieces: [Piece], stretch: Span, count: Int) -> Bool {
  stretch.split_at(pieces.map(piece => piece.span.end))
    .any(part => pieces.count(piece => piece.span.has(part.start)) == count)
}

// Returns none if, in every order, the tapers leave no part of the stretch at its count.
pub fn stagger(pieces: List<Piece>, layup: Layup, stretch: Span, count: Int) -> List<Piece>? {
  Order.all
    .map(order => settle(pieces, layup, order))
    .filter(staggered => has_count_somewhere(staggered, stretch, count))
    .min_by(staggered => staggered.sum(piece => {
      inside = piece.span.overlap(stretch)
      inside * inside_penalty + (piece.span.size() - inside)
    }))
}

// When staggered pieces are laid out again, what the first stagger added outside the stretch stays
// there, even if the reason for it has gone. This takes back as much of it as the spacing allows.
// Pieces that meet have to be merged first.
pub fn tidy(staggered: [Piece], layup: Layup, stretch: Span) -> List<Piece> {
  var pieces = staggered.filter(piece => piece.core(layup, stretch) is not none)
  cores = pieces.filter_map(piece => piece.core(layup, stretch))
  var taken = taken_places(ends_of_pieces(pieces), layup)

  // The ends go from the inside out, which keeps their sequence.
  ends = movable_ends(cores, layup).sorted_by(end => {
    if end.side == :tip { end.position_in(pieces) } else { -end.position_in(pieces) }
  })

  loop {
    var has_moved = false
    for end in ends {
      was = end.position_in(pieces)
      if was == end.position { continue }
      if taken.find(was) is some(index) { _ = taken.remove(index) }
      place_end(edit pieces, end, edit taken, layup)
      if end.position_in(pieces) != was { has_moved = true }
    }

    if not has_moved { return pieces }
  }
}
