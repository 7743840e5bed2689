// Brings a stretch to its count, with pieces that are long enough and ends that keep the spacing.
import ./draft { Piece, as_layup, length_within, pieces_of }
import ./faults
import ./layup { Layup, Span }
import ./plan { Request }
import ./recount { recount }
import ./refusals { Refusal }
import ./scraps { drop_offcuts, lengthen }
import ./sections { CountTooLow }
import ./stack { NotInPattern }
import ./stagger { stagger }
import ./tapers { keeps_tapers }

pub fn choose_pieces(layup: Layup, request: Request) -> List<Piece> {
  recount(layup, request.stretch, request.count) catch e {
    match e {
      CountTooLow(low) => fail Refusal.count_too_low(low)
      NotInPattern(missing) => fail Refusal.not_in_pattern(missing)
    }
  }
}

// Makes the chosen pieces fit to lay. Returns none if there's no room for the tapers.
pub fn finish_ends(take chosen: List<Piece>, layup: Layup, request: Request) -> List<Piece>? {
  Request { stretch, count } = request
  stagger(lengthen(drop_offcuts(chosen, layup, stretch), layup, stretch), layup, stretch, count)
}

// Whether a new layout of the same plies leaves less surplus in the stretch. A taper that's a
// little long does less harm than a hole in a continuous ply.
pub fn is_better(again: [Piece], standing: [Piece], stretch: Span) -> Bool {
  if length_within(again, stretch) >= length_within(standing, stretch) { return false }

  continuous = again.filter(piece => piece.span.holds(stretch))
  uncut = Set.of(continuous.filter_map(piece => piece.original?.index))
  not standing.any(piece => {
    piece.original is some(was) and was.ply.span.holds(stretch) and not uncut.has(was.index)
  })
}

// Whether the layup is already an answer to the request, and is sound apart from any short plies.
fn already_answers(layup: Layup, request: Request) -> Bool {
  Request { stretch, count } = request
  faults.first_thin_position(layup.plies, stretch, count) is none
    and faults.first_thin_position(layup.plies, stretch, count + 1) is not none
    and keeps_tapers(layup, request)
    and faults.bunches(layup).is_empty()
    and faults.shortfalls(layup).is_empty()
}

// A stretch that already has its count keeps its plies. The short ones are lengthened where they
// lie, unless cutting them out is better. Returns none if there's no room for the tapers.
pub fn reach_count(layup: Layup, request: Request) -> List<Piece>? {
  if not already_answers(layup, request) {
    return finish_ends(choose_pieces(layup, request), layup, request)
  }

  standing = pieces_of(layup)
  if faults.short_plies(layup).is_empty() { return standing }

  afresh = finish_ends(choose_pieces(layup, request), layup, request)
  in_place = finish_ends(standing, layup, request) else return afresh
  if not keeps_tapers(as_layup(in_place, layup), request) { return afresh }
  if afresh is some(again) and is_better(again, in_place, request.stretch) { return again }
  in_place
}
