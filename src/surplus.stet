// Trims the extra plies that staggering has left in a stretch, by laying it again for as long as
// that helps. So a request that's repeated finds nothing more to change.
import ./draft { Piece, as_layup, pieces_of }
import ./layout { choose_pieces, finish_ends, is_better }
import ./layup { Layup }
import ./plan { Request }
import ./refusals { Refusal }
import ./scraps { keep_required_ends, undo_short_cuts }
import ./skins
import ./stagger { merge_touching, stagger, tidy }

// Lays out a stretch that already has its count. Returns none unless that's better, as when one
// ply's taper has made another ply needless. The limit only matters if some piece `is_scrap`.
fn with_less_surplus(layup: Layup, request: Request, is_scrap: fn(Piece) -> Bool) -> List<Piece>? {
  Request { stretch, count } = request
  standing = pieces_of(layup)
  chosen = choose_pieces(layup, request)

  // It has to be better without the limit too, or a ply would be cut just to make an offcut of it.
  unlimited = try stagger(chosen, layup, stretch, count)
  if not is_better(unlimited, standing, stretch) { return none }
  if not chosen.any(is_scrap) and not unlimited.any(is_scrap) { return unlimited }

  // A lengthened ply would creep along the blade if it were cut back and lengthened again.
  again = try finish_ends(undo_short_cuts(chosen, layup, stretch), layup, request)
  if is_better(again, standing, stretch) { again } else { none }
}

// Traces a piece of `as_layup(earlier)` back to the schedule's own ply.
fn traced(piece: Piece, earlier: [Piece]) -> Piece {
  original = piece.original else return piece
  earlier[original.index].laid_as(piece)
}

// Returns none only if repeating the request on these pieces would change nothing.
fn trim_once(pieces: [Piece], layup: Layup, request: Request) -> List<Piece>? {
  current = as_layup(pieces, layup)
  for marked in [current] + skins.next_markings(layup, current) {
    again = with_less_surplus(marked, request, piece => {
      piece.is_short(layup) and not traced(piece, pieces).is_overhang(request.stretch)
    }) else continue

    return again.map(piece => traced(piece, pieces))
  }

  none
}

pub fn trim_surplus(take pieces: List<Piece>, layup: Layup, request: Request) -> List<Piece> {
  stretch = request.stretch
  while trim_once(pieces, layup, request) is some(trimmed) {
    kept = keep_required_ends(merge_touching(trimmed), layup, stretch) else fail Refusal.no_room
    pieces = tidy(kept, layup, stretch)
  }

  pieces
}
