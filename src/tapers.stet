// How far an edit's tapers may go, and checks that are proved to let no longer one through.
import ./layup { Layup, Ply, Position, Span, ends_of, has_end }

// Whether the millimetre at this position lies within the spacing of a ply end, from before the
// edit or after it. As with the spacing itself, the root and the tip don't count.
spec fn is_crowded(before: Layup, plies: [Ply], position: Int) -> Bool {
  any end: Position {
    (has_end(before.plies, end) or has_end(plies, end))
      and end != 0
      and end != before.length
      and end - before.spacing <= position < end + before.spacing
  }
}

// A position is near the stretch if ends crowd all the way there from it, so that each could have
// pushed the next one along.
pub spec fn is_near(before: Layup, plies: [Ply], stretch: Span, position: Int) -> Bool {
  every between in position..stretch.start { is_crowded(before, plies, between) }
    and every between in stretch.end..=position { is_crowded(before, plies, between) }
}

// The stretch, and all that's near it.
pub fn reach(before: Layup, plies: [Ply], stretch: Span) -> Span {
  claim every position in result.start..result.end { is_near(before, plies, stretch, position) }

  ends = (ends_of(before.plies) + ends_of(plies)).filter(end => not before.is_edge(end)).sorted()
  prove every end in ends {
    (has_end(before.plies, end) or has_end(plies, end)) and end != 0 and end != before.length
  }

  var span = stretch
  for end in ends {
    invariant span.start == stretch.start
    invariant every position in stretch.end..span.end { is_crowded(before, plies, position) }

    if end - before.spacing <= span.end < end + before.spacing {
      span.end = max(min(end + before.spacing, before.length), span.end)
    }
  }

  for end in reverse ends {
    invariant every position in stretch.end..span.end { is_crowded(before, plies, position) }
    invariant every position in span.start..stretch.start { is_crowded(before, plies, position) }

    if end - before.spacing < span.start <= end + before.spacing {
      span.start = max(end - before.spacing, 0)
    }
  }

  span
}
