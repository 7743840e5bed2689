// Works out the plies after an edit, or why there can't be one.
import ./draft { Piece, length_within, pieces_of }
import ./faults
import ./ids { Namer, name_pieces }
import ./layup { Layup, Ply, Span }
import ./plan { Plan, Request }
import ./recount { recount }
import ./refusals { Refusal, standing_fault }
import ./schedule { Schedule }
import ./scraps { drop_offcuts, keep_required_ends, lengthen, lost_offcuts, undo_short_cuts }
import ./sections { CountTooLow }
import ./skins
import ./stack { NotInPattern }
import ./stagger { rejoin, stagger, tidy }
import ./tapers

// Whether the layup is already an answer to the request, and is sound apart from any short plies.
fn already_answers(layup: Layup, request: Request) -> Bool {
  Request { stretch, count } = request
  faults.first_thin_position(layup.plies, stretch, count) is none
    and faults.first_thin_position(layup.plies, stretch, count + 1) is not none
    and tapers.is_exact(layup, request)
    and faults.bunches(layup).is_empty()
    and faults.shortfalls(layup).is_empty()
}

fn choose(layup: Layup, request: Request) -> List<Piece> {
  recount(layup, request.stretch, request.count) catch e {
    match e {
      CountTooLow(low) => fail Refusal.count_too_low(low)
      NotInPattern(missing) => fail Refusal.not_in_pattern(missing)
    }
  }
}

// Makes the chosen pieces fit to lay. Returns none if there's no room for the tapers.
fn lay_out(take chosen: List<Piece>, layup: Layup, request: Request) -> List<Piece>? {
  Request { stretch, count } = request
  stagger(lengthen(drop_offcuts(chosen, layup, stretch), layup, stretch), layup, stretch, count)
}

// The layup as if the pieces were its plies, in the same order and with no identifiers.
fn as_layup(pieces: [Piece], layup: Layup) -> Layup {
  plies = pieces.map(piece => {
    Ply { id: "", kind: piece.kind, span: piece.span, is_locked: piece.is_locked() }
  })

  Layup { ..layup, plies }
}

// Whether a new layout of the same plies leaves less surplus in the stretch. A taper that's a
// little long does less harm than a hole in a continuous ply.
fn is_better(again: [Piece], standing: [Piece], stretch: Span) -> Bool {
  if length_within(again, stretch) >= length_within(standing, stretch) { return false }

  continuous = again.filter(piece => piece.span.holds(stretch))
  uncut = Set.of(continuous.filter_map(piece => piece.original?.index))
  not standing.any(piece => {
    piece.original is some(was) and was.ply.span.holds(stretch) and not uncut.has(was.index)
  })
}

// A stretch that already has its count keeps its plies. The short ones are lengthened where they
// lie, unless cutting them out is better. Returns none if there's no room for the tapers.
fn first_layout(layup: Layup, request: Request) -> List<Piece>? {
  if not already_answers(layup, request) { return lay_out(choose(layup, request), layup, request) }
  standing = pieces_of(layup)
  if faults.short_plies(layup).is_empty() { return standing }

  afresh = lay_out(choose(layup, request), layup, request)
  in_place = lay_out(standing, layup, request) else return afresh
  if not tapers.is_exact(as_layup(in_place, layup), request) { return afresh }
  if afresh is some(again) and is_better(again, in_place, request.stretch) { return again }
  in_place
}

// Lays out a stretch that already has its count. Returns none unless that's better, as when one
// ply's taper has made another ply needless. The limit only matters if some piece `is_scrap`.
fn lay_out_again(layup: Layup, request: Request, is_scrap: fn(Piece) -> Bool) -> List<Piece>? {
  Request { stretch, count } = request
  standing = pieces_of(layup)
  chosen = choose(layup, request)

  // It has to be better without the limit too, or a ply would be cut just to make an offcut of it.
  unlimited = try stagger(chosen, layup, stretch, count)
  if not is_better(unlimited, standing, stretch) { return none }
  if not chosen.any(is_scrap) and not unlimited.any(is_scrap) { return unlimited }

  // A lengthened ply would creep along the blade if it were cut back and lengthened again.
  again = try lay_out(undo_short_cuts(chosen, layup, stretch), layup, request)
  if is_better(again, standing, stretch) { again } else { none }
}

// Traces a piece of `as_layup(earlier)` back to the schedule's own ply.
fn traced(piece: Piece, earlier: [Piece]) -> Piece {
  original = piece.original else return piece
  earlier[original.index].laid_as(piece)
}

// Returns none only if repeating the request on these pieces would change nothing.
fn improve(pieces: [Piece], layup: Layup, request: Request) -> List<Piece>? {
  current = as_layup(pieces, layup)
  for marked in [current] + skins.next_markings(layup, current) {
    again = lay_out_again(marked, request, piece => {
      piece.is_short(layup) and not traced(piece, pieces).is_overhang(request.stretch)
    }) else continue

    return again.map(piece => traced(piece, pieces))
  }

  none
}

// It goes on until nothing improves, so a request that's repeated changes nothing more.
fn work_out(schedule: Schedule, request: Request) -> Plan {
  // These stay skins for the whole edit, whichever plies it removes.
  layup = skins.marked(schedule.layup)
  if standing_fault(layup, request.stretch) is some(refusal) { fail refusal }

  var pieces = first_layout(layup, request) else fail Refusal.no_room
  while improve(pieces, layup, request) is some(better) {
    kept =
      keep_required_ends(rejoin(better, better), layup, request.stretch) else fail Refusal.no_room
    pieces = tidy(kept, layup, request.stretch)
  }

  plan = name_pieces(pieces, Namer(schedule))

  // Cuts that staggering closed again can leave more plies than a taper accounts for.
  if not tapers.is_exact(Layup { ..layup, plies: plan.plies }, request) { fail Refusal.long_tapers }
  Plan { ..plan, dropped: lost_offcuts(pieces, layup, request.stretch) }
}

pub fn make(schedule: Schedule, request: Request) -> Plan {
  require request.stretch.end <= schedule.layup.length

  work_out(schedule, request) catch refusal {
    if schedule.layup.shortest == 0 or refusal is not :no_room | :long_tapers { fail refusal }

    // The limit is only to blame if the edit can be made without it.
    _ = work_out(Schedule { ..schedule, layup: Layup { ..schedule.layup, shortest: 0 } }, request)
    fail Refusal.no_room_to_lengthen
  }
}
