// Gives a stretch exactly the count that was asked for, with no thought for the spacing of ends.
import ./across { extend_first }
import ./draft { Piece, pieces_of }
import ./layup { Layup, Span, ends_of }
import ./sections { Section, divide }
import ./splices { Splices }
import ./stack { level_section }

fn level_sections(
  take pieces: List<Piece>,
  layup: Layup,
  sections: [Section],
  count: Int,
) -> List<Piece> {
  for section in sections { level_section(edit pieces, layup, section, count) }
  pieces
}

// Whether two pieces that are neighbors in the stack were one layer before the edit.
fn were_one_layer(lower: Piece, upper: Piece, splices: Splices) -> Bool {
  (some(a), some(b)) = (lower.original, upper.original) else return false
  a.index == b.index or splices.are_one_layer(a.ply, b.ply, between: [])
}

// Lifts each new ply above the other pieces of the layer that it lies on. This waits until the
// whole stretch is laid, since the pattern may yet call for one of them as a layer of its own. It
// comes before the stagger, so those are just the pieces that overlap in the stretch.
fn keep_together(pieces: [Piece], layup: Layup, stretch: Span) -> List<Piece> {
  splices = Splices(ends_of(layup.plies), layup)
  var ordered = List<Piece>(), lifted = List<Piece>(), laid_over = List<Span>()
  for piece in pieces {
    if piece.original is none {
      lifted.push(piece)
      continue
    }

    goes_beneath = not lifted.is_empty()
      and layup.pattern.has(piece.kind)
      and (ordered.last() is some(lower) and were_one_layer(lower, piece, splices))
      and laid_over.all(span => span.overlap(piece.span) == 0)
    if not goes_beneath {
      ordered.append(replace(edit lifted, []))
      laid_over.clear()
    }

    ordered.push(piece)
    if piece.span.shared(stretch) is some(span) { laid_over.push(span) }
  }

  ordered + lifted
}

pub fn recount(layup: Layup, stretch: Span, count: Int) -> List<Piece> {
  sections = divide(layup, stretch, count)
  var laid = level_sections(pieces_of(layup), layup, sections, count)
  if extend_first(laid, layup, sections, count) is some(extended) {
    laid = level_sections(extended, layup, sections, count)
  }

  keep_together(laid, layup, stretch)
}
