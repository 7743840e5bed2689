// Finds where a layup has too few plies, ends that bunch together, or plies too short to lay.
import ./layup { Direction, Layup, Ply, Position, Requirement, Span, count_at }
import ./rules { along, apart, lengths_hold, requirements_hold, spacing_holds, total_at }

pub data Shortfall { requirement: Requirement, position: Position, found: Int }

pub Shortfall is Shown {
  fn text(self) -> Text {
    needed = @requirement.count.with_noun("ply", "plies")
    "position {@position} needs {needed} at {@requirement.direction} deg, but has {@found}"
  }
}

pub data End { id: Text, position: Position }

// Two neighboring ends that are too close. `first` is nearer the root.
pub data Bunch { first: End, second: End, spacing: Position }

pub Bunch is Shown {
  fn text(self) -> Text {
    "the ends of {@first.id} at {@first.position} and {@second.id} at {@second.position} "
      + "are less than {@spacing} mm apart"
  }
}

pub data ShortPly { id: Text, length: Int, shortest: Position }

pub ShortPly is Shown {
  fn text(self) -> Text {
    "ply {@id} is {@length} mm long, but the shortest allowed is {@shortest} mm"
  }
}

// If the count at `to` is lower than at `from`, it's at least as low at some ply's end between
// them.
spec fn falls_at_an_end(plies: [Ply], from: Position, to: Position, direction: Direction?) -> Bool {
  count_at(plies, to, direction) >= count_at(plies, from, direction) or any ply in plies {
    from < ply.span.end <= to
      and count_at(plies, ply.span.end, direction) <= count_at(plies, to, direction)
  }
}

proof fn count_falls_only_at_ends(
  plies: [Ply],
  from: Position,
  to: Position,
  direction: Direction?,
) {
  require from <= to, plies.size <= 1 << 48
  claim falls_at_an_end(plies, from, to, direction)

  if from < to { count_falls_only_at_ends(plies, from, to - 1, direction) }
}

// Returns the first position in the span that has fewer than `count` plies in this direction.
// A count only falls where a ply ends, so it's enough to look there and at the span's start.
pub fn first_thin_position(
  plies: [Ply],
  span: Span,
  count: Int,
  direction: Direction? = none,
) -> Position? {
  claim (result is none)
    == every position in span.start..span.end { count_at(plies, position, direction) >= count }
  claim if result is some(thin) { span.has(thin) and count_at(plies, thin, direction) < count }

  prove every position in span.start..span.end {
    falls_at_an_end(plies, span.start, position, direction)
  } by {
    count_falls_only_at_ends(plies, span.start, position, direction)
  }

  if count_at(plies, span.start, direction) < count { return span.start }
  plies
    .map(ply => ply.span.end)
    .filter(end => span.has(end) and count_at(plies, end, direction) < count)
    .min()
}

pub fn shortfalls(layup: Layup) -> List<Shortfall> {
  claim result.is_empty() == requirements_hold(layup)
  claim every shortfall in result {
    layup.requirements.has(shortfall.requirement)
      and shortfall.requirement.span.has(shortfall.position)
      and shortfall.found == along(layup.plies, shortfall.position, shortfall.requirement.direction)
      and shortfall.found < shortfall.requirement.count
  }

  layup.requirements.filter_map(requirement => {
    Requirement { count, direction, span } = requirement
    position = try first_thin_position(layup.plies, span, count, direction)
    Shortfall { requirement, position, found: count_at(layup.plies, position, direction) }
  })
}

// A count only rises where a ply starts, so it's enough to look there and at the span's start.
fn has_too_many(plies: [Ply], span: Span, count: Int) -> Bool {
  claim if result {
    any position in span.start..span.end { total_at(plies, position) > count }
  }

  for position in plies.map(ply => ply.span.start) + [span.start] {
    if span.has(position) and count_at(plies, position) > count { return true }
  }

  false
}

// Whether adding plies is all that it takes to give the span this count, and meet every
// requirement.
pub fn is_only_thin(layup: Layup, span: Span, count: Int) -> Bool {
  claim result
    or not requirements_hold(layup)
    or any position in span.start..span.end { total_at(layup.plies, position) > count }

  not has_too_many(layup.plies, span, count) and shortfalls(layup).is_empty()
}

// Each ply's start and then its end.
fn named_ends(plies: [Ply]) -> List<End> {
  claim result.size == 2 * plies.size
  claim every i, ply in plies {
    result[2 * i].position == ply.span.start and result[2 * i + 1].position == ply.span.end
  }

  List.filled_by(2 * plies.size, i => {
    ply = plies[i / 2]
    End { id: ply.id, position: if i % 2 == 0 { ply.span.start } else { ply.span.end } }
  })
}

spec fn all_apart(layup: Layup, ends: [End]) -> Bool {
  every i in 0..ends.size {
    every j in 0..i { apart(layup, ends[j].position, ends[i].position) }
  }
}

pub fn bunches(layup: Layup) -> List<Bunch> {
  claim result.is_empty() == spacing_holds(layup)
  claim every bunch in result {
    not apart(layup, bunch.first.position, bunch.second.position)
  }

  var ends = named_ends(layup.plies)
  prove all_apart(layup, ends) == spacing_holds(layup)
  ends.retain(end => not layup.is_edge(end.position))
  ends.sort_by(end => end.position)
  prove all_apart(layup, ends) == spacing_holds(layup)
  var found = List<Bunch>()
  for i in 1..ends.size {
    invariant found.is_empty()
      == every k in 1..i { ends[k].position - ends[k - 1].position >= layup.spacing }

    if ends[i].position - ends[i - 1].position < layup.spacing {
      found.push(Bunch { first: ends[i - 1], second: ends[i], spacing: layup.spacing })
    }
  }

  found
}

pub fn short_plies(layup: Layup) -> List<ShortPly> {
  claim result.is_empty() == lengths_hold(layup)

  layup.plies
    .filter(ply => layup.is_short(ply))
    .map(ply => ShortPly { id: ply.id, length: ply.span.size(), shortest: layup.shortest })
}
