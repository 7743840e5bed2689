// Deals with the pieces that are too short to lay, before any end is staggered.
import ./draft { Piece }
import ./layup { Direction, Layup, Position, Span }

// How many more pieces there are than a requirement needs, from this position to the next end.
type Margin { direction: Direction, position: Position, spare: Int }

fn Margin.counts(self, piece: Piece) -> Bool {
  piece.kind.direction == @direction and piece.span.has(@position)
}

fn margins_of(pieces: [Piece], layup: Layup) -> List<Margin> {
  layup.requirements.flat_map(requirement => {
    spans =
      pieces.filter(piece => piece.kind.direction == requirement.direction).map(piece => piece.span)
    requirement.span.split_at(spans.flat_map(span => [span.start, span.end])).map(part => Margin {
      direction: requirement.direction,
      position: part.start,
      spare: spans.count(span => span.has(part.start)) - requirement.count,
    })
  })
}

// From the top of the stack down, drops each offcut that no requirement would then miss.
pub fn drop_offcuts(take pieces: List<Piece>, layup: Layup, stretch: Span) -> List<Piece> {
  if not pieces.any(piece => piece.is_offcut(layup, stretch)) { return pieces }

  var margins = margins_of(pieces, layup), kept = List<Piece>()
  for piece in reverse pieces {
    if piece.is_offcut(layup, stretch)
        and margins.all(margin => margin.spare > 0 or not margin.counts(piece)) {
      for edit margin in margins {
        if margin.counts(piece) { margin.spare -= 1 }
      }
    } else {
      kept.push(piece)
    }
  }

  kept.reversed()
}
