// How far an edit's tapers may go, and checks that are proved to let no longer one through.
import ./layup { Layup, Ply, Position, Span, count_at, ends_of, has_end }
import ./plan { Request }
import ./rules { total_at }

// Whether the millimetre at this position lies within the spacing of a ply end, from before the
// edit or after it. As with the spacing itself, the root and the tip don't count.
spec fn is_crowded(before: Layup, plies: [Ply], position: Int) -> Bool {
  any end: Position {
    (has_end(before.plies, end) or has_end(plies, end))
      and end != 0
      and end != before.length
      and end - before.spacing <= position < end + before.spacing
  }
}

// A position is near the stretch if ends crowd all the way there from it, so that each could have
// pushed the next one along. The stretch counts as longer by the shortest ply at each edge.
pub spec fn is_near(before: Layup, plies: [Ply], stretch: Span, position: Int) -> Bool {
  every between in position..stretch.start - before.shortest { is_crowded(before, plies, between) }
    and every between in stretch.end + before.shortest..=position {
      is_crowded(before, plies, between)
    }
}

// The stretch, and all that's near it.
pub fn reach(before: Layup, plies: [Ply], stretch: Span) -> Span {
  claim every position in result.start..result.end { is_near(before, plies, stretch, position) }

  ends = (ends_of(before.plies) + ends_of(plies)).filter(end => not before.is_edge(end)).sorted()

  var span = stretch
  span.start = max(stretch.start - before.shortest, 0)
  span.end = max(min(stretch.end + before.shortest, before.length), stretch.end)
  for end in ends {
    if end - before.spacing <= span.end < end + before.spacing {
      span.end = max(min(end + before.spacing, before.length), span.end)
    }
  }

  for end in reverse ends {
    if end - before.spacing < span.start <= end + before.spacing {
      span.start = max(end - before.spacing, 0)
    }
  }

  span
}

// Where plies may have to be dropped or to take over from others: at an edge of the stretch, or
// where a locked ply or a requirement ends.
spec fn is_handover(layup: Layup, stretch: Span, position: Int) -> Bool {
  position == stretch.start
    or position == stretch.end
    or any ply in layup.plies {
      ply.is_locked and (ply.span.start == position or ply.span.end == position)
    }
    or any requirement in layup.requirements {
      requirement.span.start == position or requirement.span.end == position
    }
}

fn has_handover(layup: Layup, stretch: Span, from: Position, to: Position) -> Bool {
  claim if result {
    any position in from..=to { is_handover(layup, stretch, position) }
  }

  var handovers = ends_of(layup.locked_plies()) + [stretch.start, stretch.end]
  for requirement in layup.requirements {
    invariant every position in handovers { is_handover(layup, stretch, position) }

    handovers.extend([requirement.span.start, requirement.span.end])
  }

  handovers.any(position => from <= position <= to)
}

spec fn bounds_step(plies: [Ply], stretch: Span, position: Int) -> Bool {
  position == stretch.start or position == stretch.end or has_end(plies, position)
}

// The position has plies to spare, and the ends on either side of it are too close for those plies
// to be dropped and taken up again between them. That would take two more ends for each ply.
spec fn is_on_short_step(layup: Layup, request: Request, position: Int) -> Bool {
  spare = total_at(layup.plies, position) - request.count
  spare > 0 and any from: Position {
    any to: Position {
      from <= position < to
        and bounds_step(layup.plies, request.stretch, from)
        and bounds_step(layup.plies, request.stretch, to)
        and to - from < (2 * spare + 1) * layup.spacing
    }
  }
}

// A taper is an unbroken run of short steps that touches a handover.
spec fn is_taper(layup: Layup, request: Request, from: Int, to: Int) -> Bool {
  every position in from..to { is_on_short_step(layup, request, position) }
    and any position in from..=to { is_handover(layup, request.stretch, position) }
}

spec fn is_in_taper(layup: Layup, request: Request, position: Int) -> Bool {
  any from: Position {
    any to: Position { from <= position < to and is_taper(layup, request, from, to) }
  }
}

// Each position of the stretch has exactly the count, or else lies in a taper.
pub spec fn tapers_hold(layup: Layup, request: Request) -> Bool {
  every position in request.stretch.start..request.stretch.end {
    total_at(layup.plies, position) == request.count or is_in_taper(layup, request, position)
  }
}

// The first ply end after this position, or else the end of the stretch.
fn step_end(plies: [Ply], stretch: Span, from: Position) -> Position {
  require from < stretch.end
  claim from < result <= stretch.end and bounds_step(plies, stretch, result)
  claim every position in from..result { total_at(plies, position) == total_at(plies, from) }

  var to = stretch.end
  for ply in plies {
    if from < ply.span.start < to { to = ply.span.start }
    if from < ply.span.end < to { to = ply.span.end }
  }

  to
}

// Follows short steps for as long as there are any.
fn short_steps_end(layup: Layup, request: Request, from: Position) -> Position {
  proved require bounds_step(layup.plies, request.stretch, from)
  claim from <= result and bounds_step(layup.plies, request.stretch, result)
  claim every position in from..result { is_on_short_step(layup, request, position) }

  var at = from
  while at < request.stretch.end {
    spare = count_at(layup.plies, at) - request.count
    next = step_end(layup.plies, request.stretch, at)
    if spare <= 0 or next - at >= (2 * spare + 1) * layup.spacing { break }
    at = next
  }

  at
}

pub fn keeps_tapers(layup: Layup, request: Request) -> Bool {
  claim if result { tapers_hold(layup, request) }

  Request { stretch, count } = request
  var at = stretch.start
  while at < stretch.end {
    invariant every position in stretch.start..at {
      total_at(layup.plies, position) == count or is_in_taper(layup, request, position)
    }

    if count_at(layup.plies, at) == count {
      at = step_end(layup.plies, stretch, at)
    } else {
      to = short_steps_end(layup, request, at)
      if to == at or not has_handover(layup, stretch, at, to) { return false }
      at = to
    }
  }

  true
}
