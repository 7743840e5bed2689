// Judges an edit of a generated schedule by counting every millimetre, without the program's own
// checks.
import ./generated {
  count_along, directions, grams_over, handovers_of, is_sound, length, plies_at, possible_offcuts,
}
import ./layup { Layup, Ply, Span }
import ./plan { Plan, Request }
import ./proposal { Proposal }
import ./schedule { Schedule }

fn expect_rules_kept(before: Layup, after: Layup, dropped: [Ply], request: Request) {
  expect is_sound(after)
  expect after.plies.all(ply => ply.is_locked or ply.span.size() >= before.shortest)
  expect dropped == possible_offcuts(before, request.stretch).filter(part => dropped.has(part))
  lost = Layup { ..before, plies: dropped }
  var counts = List<Int>()
  for position in 0..length {
    if request.stretch.start <= position < request.stretch.end {
      counts.push(plies_at(after, position).size)
    } else {
      for direction in directions {
        expect count_along(after, position, direction)
          >= count_along(before, position, direction) - count_along(lost, position, direction)
      }
    }
  }

  expect counts.min() == request.count
  if before.spacing == 0 { expect counts.max() == request.count }

  var previous = -1
  for ply in before.plies {
    if ply.is_locked { expect after.plies.has(ply) }
    index = after.plies.find_where(other => other.id == ply.id) else continue
    expect index > previous and after.plies[index].kind == ply.kind
    previous = index
  }
}

// Extra plies touch a handover, and never keep one count for long enough to be tapered away.
fn expect_only_tapers(after: Layup, request: Request) {
  Span { start, end } = request.stretch
  spare = List.filled_by(length, position => plies_at(after, position).size - request.count)
  positions = List.filled_by(end - start, i => start + i)
  for step in positions.chunks_by(position => spare[position]) {
    expect spare[step[0]] == 0 or step.size < (2 * spare[step[0]] + 1) * after.spacing
  }

  handovers = handovers_of(after, request.stretch)
  for run in positions.chunks_by(position => spare[position] > 0) {
    expect spare[run[0]] == 0 or handovers.any(position => run[0] <= position <= run[0] + run.size)
  }
}

// An end that was moved out past the stretch had no clear place on its way, once it was past
// where lengthening could have put it.
fn expect_no_needless_length(before: Layup, plan: Plan, stretch: Span) {
  var ends = List<Int>()
  for ply in plan.plies { ends.extend([ply.span.start, ply.span.end]) }
  ends.retain(end => 0 < end < length)
  for ply in plan.plies {
    id = plan.split_from.get(ply.id) else ply.id
    was = before.plies.first_where(other => other.id == id)?.span else stretch
    Span { start, end } = ply.span
    expect ply.span.overlap(stretch) > 0 or ply.span.overlap(was) > 0
    for place in max(was.end, stretch.end + before.shortest)..end {
      expect ends.any(other => other != end and (other - place).abs() < before.spacing)
    }

    for place in start + 1..=min(was.start, stretch.start - before.shortest) {
      expect ends.any(other => other != start and (other - place).abs() < before.spacing)
    }
  }
}

// Whether the plies at these two levels are one layer, in the words of NOTES.md.
fn is_one_layer(layup: Layup, lower: Size, upper: Size) -> Bool {
  (a, b) = (layup.plies[lower], layup.plies[upper])
  between = layup.plies[lower + 1..upper]
  if a.kind != b.kind { return false }
  if between.any(ply => ply.span.overlap(a.span) > 0 and ply.span.overlap(b.span) > 0) {
    return false
  }

  overlap = a.span.shared(b.span) else return true
  steps = overlap.split_at(layup.plies.flat_map(ply => [ply.span.start, ply.span.end]))
  is_stagger = steps.all(step => step.size() < 3 * layup.spacing)
  overlap.size() * (if is_stagger { 2 } else { 10 }) < min(a.span.size(), b.span.size())
}

// The count that it takes to run all the unlocked plies in the stretch right across it.
pub fn count_to_extend_all(layup: Layup, stretch: Span) -> Int {
  var most_locked = 0
  for position in stretch.start..stretch.end {
    most_locked = max(most_locked, plies_at(layup, position).count(ply => ply.is_locked))
  }

  most_locked + layup.plies.count(ply => not ply.is_locked and ply.span.overlap(stretch) > 0)
}

fn expect_extended_if_all_fit(before: Layup, after: Layup, request: Request) {
  Request { stretch, count } = request
  plies = before.plies
  levels = List
    .filled_by(plies.size, i => i)
    .filter(i => not plies[i].is_locked and plies[i].span.overlap(stretch) > 0)
  all_fit = is_sound(Layup { ..before, spacing: 0 })
    and count_to_extend_all(before, stretch) <= count
    and levels.all(i => levels.all(j => j <= i or not is_one_layer(before, i, j)))
    and any position in 0..length { levels.all(i => plies[i].span.has(position)) }
  if not all_fit { return }

  for i in levels {
    extended = plies[i].span.hull(stretch)
    expect after.plies.any(ply => ply.id == plies[i].id and ply.span.holds(extended))
  }
}

// A new ply lies beneath a later piece of a layer of the pattern only if the edit uses that piece
// as a layer of its own, by running it over an earlier one from one handover to the next.
fn expect_no_layer_parted(before: Layup, plan: Plan, stretch: Span) {
  handovers = handovers_of(before, stretch)
  var layer = List<Span>(), lower: Size = 0, is_parted = false
  for ply in plan.plies {
    id = plan.split_from.get(ply.id) else ply.id
    level = before.plies.find_where(other => other.id == id) else {
      is_parted = true
      continue
    }

    is_piece = level == lower or (level == lower + 1 and is_one_layer(before, lower, level))
    if not is_piece { layer.clear() }
    if is_parted and not layer.is_empty() and before.pattern.has(ply.kind) {
      parts = stretch.split_at(handovers).filter(part => ply.span.holds(part))
      expect parts.any(part => layer.any(earlier => earlier.holds(part)))
    }

    layer.push(ply.span)
    lower = level
    is_parted = false
  }
}

pub fn expect_notes_right(before: Schedule, after: Schedule) {
  expect after.notes.size == before.notes.size
  for i, note in before.notes {
    thousandths = match note.subject {
      :thickness(position) => plies_at(after.layup, min(position, length - 1))
        .sum(ply => if ply.kind.fabric.name == "UD" { 885 } else { 500 })
      :weight(some(span)) => grams_over(after.layup, span.start, span.end)
      :weight(none) => grams_over(after.layup, 0, length)
    }

    value = "{thousandths / 1000}.{(thousandths % 1000).zero_pad(3)}"
    was_right = note.written.to_float() == value.to_float()
    expect after.notes[i].subject == note.subject
    expect after.notes[i].written == if was_right { note.written } else { value }
  }
}

pub fn expect_fair_edit(before: Schedule, request: Request, proposal: Proposal) {
  after = schedule.parse(proposal.text)
  expect_rules_kept(before.layup, after.layup, proposal.plan.dropped, request)
  expect_only_tapers(after.layup, request)
  expect_no_needless_length(before.layup, proposal.plan, request.stretch)
  expect_extended_if_all_fit(before.layup, after.layup, request)
  expect_no_layer_parted(before.layup, proposal.plan, request.stretch)
  expect_notes_right(before, after)
}
