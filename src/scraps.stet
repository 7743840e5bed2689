// Deals with the pieces that are too short to lay.
import ./draft { Piece }
import ./layup { Direction, Layup, Ply, Span, ends_of_spans }
import ./stagger { merge_touching }

// How many more pieces there are than a requirement needs, over a span in which none ends.
type Margin { direction: Direction, span: Span, spare: Int }

fn Margin.counts(self, piece: Piece) -> Bool {
  piece.kind.direction == @direction and piece.span.has(@span.start)
}

fn margins_of(pieces: [Piece], layup: Layup) -> List<Margin> {
  layup.requirements.flat_map(requirement => {
    spans =
      pieces.filter(piece => piece.kind.direction == requirement.direction).map(piece => piece.span)
    requirement.span.split_at(ends_of_spans(spans)).map(part => Margin {
      direction: requirement.direction,
      span: part,
      spare: spans.count(span => span.has(part.start)) - requirement.count,
    })
  })
}

// From the top of the stack down, drops each offcut that no requirement would then miss.
pub fn drop_offcuts(take pieces: List<Piece>, layup: Layup, stretch: Span) -> List<Piece> {
  if not pieces.any(piece => piece.is_offcut(layup, stretch)) { return pieces }

  var margins = margins_of(pieces, layup), kept = List<Piece>()
  for piece in reverse pieces {
    if piece.is_offcut(layup, stretch)
        and margins.all(margin => margin.spare > 0 or not margin.counts(piece)) {
      for edit margin in margins {
        if margin.counts(piece) { margin.spare -= 1 }
      }
    } else {
      kept.push(piece)
    }
  }

  kept.reversed()
}

// An offcut isn't lost if another piece of its ply has grown back over all of it.
pub fn lost_offcuts(pieces: [Piece], layup: Layup, stretch: Span) -> List<Ply> {
  layup.plies
    .flat_map(ply => ply.span.without(stretch).map(span => Ply { ..ply, span }))
    .filter(part => {
      layup.is_short(part)
        and not pieces.any(
          piece => piece.span.holds(part.span) and piece.original?.ply.id == part.id
        )
    })
}

// An offcut grows away from the stretch, and only enters it for lack of blade.
fn lengthened(span: Span, layup: Layup, stretch: Span) -> Span {
  require span.size() < layup.shortest <= layup.length, span.end <= layup.length
  claim result.size() == layup.shortest and result.holds(span) and result.end <= layup.length
  claim if span.end <= stretch.start { result.end == span.end or result.start == 0 }
  claim if stretch.end <= span.start { result.start == span.start or result.end == layup.length }

  var room = layup.whole()
  if span.end <= stretch.start { room.end = max(span.end, layup.shortest) }
  if stretch.end <= span.start { room.start = min(span.start, layup.length - layup.shortest) }
  span.grown_to(layup.shortest, room)
}

// Brings each short piece to exactly the limit.
pub fn lengthen(take pieces: List<Piece>, layup: Layup, stretch: Span) -> List<Piece> {
  for edit piece in pieces {
    if not piece.is_short(layup) { continue }
    piece.span = lengthened(piece.span, layup, stretch)
    piece.least_span = piece.span
  }

  pieces
}

// Gives each short piece in the stretch all of its old ply back.
pub fn undo_short_cuts(take pieces: List<Piece>, layup: Layup, stretch: Span) -> List<Piece> {
  for edit piece in pieces {
    if piece.is_short(layup)
        and piece.span.overlap(stretch) > 0
        and piece.original?.ply is some(ply) {
      piece.span = piece.span.hull(ply.span)
    }
  }

  merge_touching(pieces)
}

// A later layout may drop an offcut because a staggered end has come to cover for it. This keeps
// such ends from being tidied away. Returns none if that would take a piece that has no core.
pub fn keep_required_ends(take pieces: List<Piece>, layup: Layup, stretch: Span) -> List<Piece>? {
  if layup.shortest == 0 { return pieces }

  loop {
    margins = margins_of(pieces.filter_map(piece => piece.core(layup, stretch)), layup)
    missed = margins.first_where(margin => margin.spare < 0) else return pieces
    edit piece = try pieces.first_where(other => {
      missed.counts(other) and other.core(layup, stretch) is some(core) and not missed.counts(core)
    })

    piece.least_span = missed.span.hull(piece.least_span else missed.span)
  }
}
