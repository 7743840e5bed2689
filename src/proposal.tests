// Edits generated schedules, and compares each result with a count of every millimetre.
import random
import ./generated {
  all_pairs, count_along, directions, grams_over, is_sound, length, plies_at, possible_offcuts,
  random_request, random_schedule, random_span, with_skins,
}
import ./layup { Direction, Ply, Position, Span }
import ./recount { recount }
import ./refusals { Refusal }
import ./samples { example, sample_text }
import ./skins

fn expect_rules_kept(before: Layup, after: Layup, dropped: [Ply], request: Request) {
  expect is_sound(after)
  expect after.plies.all(ply => ply.is_locked or ply.span.size() >= before.shortest)
  expect dropped == possible_offcuts(before, request.stretch).filter(part => dropped.has(part))
  lost = Layup { ..before, plies: dropped }
  var counts = List<Int>()
  for position in 0..length {
    if request.stretch.start <= position < request.stretch.end {
      counts.push(plies_at(after, position).size)
    } else {
      for direction in directions {
        expect count_along(after, position, direction)
          >= count_along(before, position, direction) - count_along(lost, position, direction)
      }
    }
  }

  expect counts.min() == request.count
  if before.spacing == 0 { expect counts.max() == request.count }

  var previous = -1
  for ply in before.plies {
    if ply.is_locked { expect after.plies.has(ply) }
    index = after.plies.find_where(other => other.id == ply.id) else continue
    expect index > previous and after.plies[index].kind == ply.kind
    previous = index
  }
}

// Each edge of the stretch, locked end and end of a requirement, from the root outward.
fn handovers_of(layup: Layup, stretch: Span) -> List<Position> {
  var spans: List<Span> = layup.plies.filter(ply => ply.is_locked).map(ply => ply.span) + [stretch]
  for requirement in layup.requirements { spans.push(requirement.span) }
  List
    .filled_by(length + 1, position => Position(position))
    .filter(position => spans.any(span => span.start == position or span.end == position))
}

// Extra plies touch a handover, and never keep one count for long enough to be tapered away.
fn expect_only_tapers(after: Layup, request: Request) {
  Span { start, end } = request.stretch
  spare = List.filled_by(length, position => plies_at(after, position).size - request.count)
  positions = List.filled_by(end - start, i => start + i)
  for step in positions.chunks_by(position => spare[position]) {
    expect spare[step[0]] == 0 or step.size < (2 * spare[step[0]] + 1) * after.spacing
  }

  handovers = handovers_of(after, request.stretch)
  for run in positions.chunks_by(position => spare[position] > 0) {
    expect spare[run[0]] == 0 or handovers.any(position => run[0] <= position <= run[0] + run.size)
  }
}

// An end that was moved out past the stretch had no clear place on its way, once it was past
// where lengthening could have put it.
fn expect_no_needless_length(before: Layup, plan: Plan, stretch: Span) {
  var ends = List<Int>()
  for ply in plan.plies { ends.extend([ply.span.start, ply.span.end]) }
  ends.retain(end => 0 < end < length)
  for ply in plan.plies {
    id = plan.split_from.get(ply.id) else ply.id
    was = before.plies.first_where(other => other.id == id)?.span else stretch
    Span { start, end } = ply.span
    expect ply.span.overlap(stretch) > 0 or ply.span.overlap(was) > 0
    for place in max(was.end, stretch.end + before.shortest)..end {
      expect ends.any(other => other != end and (other - place).abs() < before.spacing)
    }

    for place in start + 1..=min(was.start, stretch.start - before.shortest) {
      expect ends.any(other => other != start and (other - place).abs() < before.spacing)
    }
  }
}

// Whether the plies at these two levels are one layer, in the words of NOTES.md.
fn is_one_layer(layup: Layup, lower: Size, upper: Size) -> Bool {
  (a, b) = (layup.plies[lower], layup.plies[upper])
  between = layup.plies[lower + 1..upper]
  if a.kind != b.kind { return false }
  if between.any(ply => ply.span.overlap(a.span) > 0 and ply.span.overlap(b.span) > 0) {
    return false
  }

  overlap = a.span.shared(b.span) else return true
  steps = overlap.split_at(layup.plies.flat_map(ply => [ply.span.start, ply.span.end]))
  is_stagger = steps.all(step => step.size() < 3 * layup.spacing)
  overlap.size() * (if is_stagger { 2 } else { 10 }) < min(a.span.size(), b.span.size())
}

// The count that it takes to run all the unlocked plies in the stretch right across it.
fn count_to_extend_all(layup: Layup, stretch: Span) -> Int {
  var most_locked = 0
  for position in stretch.start..stretch.end {
    most_locked = max(most_locked, plies_at(layup, position).count(ply => ply.is_locked))
  }

  most_locked + layup.plies.count(ply => not ply.is_locked and ply.span.overlap(stretch) > 0)
}

fn expect_extended_if_all_fit(before: Layup, after: Layup, request: Request) {
  Request { stretch, count } = request
  plies = before.plies
  levels = List
    .filled_by(plies.size, i => i)
    .filter(i => not plies[i].is_locked and plies[i].span.overlap(stretch) > 0)
  all_fit = is_sound(Layup { ..before, spacing: 0 })
    and count_to_extend_all(before, stretch) <= count
    and levels.all(i => levels.all(j => j <= i or not is_one_layer(before, i, j)))
    and any position in 0..length { levels.all(i => plies[i].span.has(position)) }
  if not all_fit { return }

  for i in levels {
    extended = plies[i].span.hull(stretch)
    expect after.plies.any(ply => ply.id == plies[i].id and ply.span.holds(extended))
  }
}

// A new ply lies beneath a later piece of a layer of the pattern only if the edit uses that piece
// as a layer of its own, by running it over an earlier one from one handover to the next.
fn expect_no_layer_parted(before: Layup, plan: Plan, stretch: Span) {
  handovers = handovers_of(before, stretch)
  var layer = List<Span>(), lower: Size = 0, is_parted = false
  for ply in plan.plies {
    id = plan.split_from.get(ply.id) else ply.id
    level = before.plies.find_where(other => other.id == id) else {
      is_parted = true
      continue
    }

    is_piece = level == lower or (level == lower + 1 and is_one_layer(before, lower, level))
    if not is_piece { layer.clear() }
    if is_parted and not layer.is_empty() and before.pattern.has(ply.kind) {
      parts = stretch.split_at(handovers).filter(part => ply.span.holds(part))
      expect parts.any(part => layer.any(earlier => earlier.holds(part)))
    }

    layer.push(ply.span)
    lower = level
    is_parted = false
  }
}

fn expect_notes_right(before: Schedule, after: Schedule) {
  expect after.notes.size == before.notes.size
  for i, note in before.notes {
    thousandths = match note.subject {
      :thickness(position) => plies_at(after.layup, min(position, length - 1))
        .sum(ply => if ply.kind.fabric.name == "UD" { 885 } else { 500 })
      :weight(some(span)) => grams_over(after.layup, span.start, span.end)
      :weight(none) => grams_over(after.layup, 0, length)
    }

    value = "{thousandths / 1000}.{(thousandths % 1000).zero_pad(3)}"
    was_right = note.written.to_float() == value.to_float()
    expect after.notes[i].subject == note.subject
    expect after.notes[i].written == if was_right { note.written } else { value }
  }
}

// The fewest plies that this position could have.
fn fewest_at(layup: Layup, position: Int) -> Int {
  directions.sum(direction => {
    var fewest =
      plies_at(layup, position).count(ply => ply.is_locked and ply.kind.direction == direction)
    for requirement in layup.requirements {
      if requirement.direction == direction
          and requirement.span.start <= position < requirement.span.end {
        fewest = max(fewest, requirement.count)
      }
    }

    fewest
  })
}

// The most ends that can taper into the stretch from this edge: one for each ply that's cut there.
fn most_cut_at(layup: Layup, request: Request, edge: Int) -> Int {
  if not is_sound(layup) { return 2 * layup.plies.size }
  crossing = layup.plies.count(ply => not ply.is_locked and ply.span.start < edge < ply.span.end)
  reaching = layup.plies.count(ply => ply.span.overlap(request.stretch) > 0)
  min(crossing, max(reaching - request.count, 0))
}

// For each part of the stretch between two handovers, whether it's too long for tapers to fill.
// Each handover inside the stretch can add an end for every ply, and each end takes one spacing.
fn roomy_parts(layup: Layup, request: Request) -> List<Bool> {
  Span { start, end } = request.stretch
  handovers = handovers_of(layup, request.stretch).filter(position => start <= position <= end)
  most_ends = most_cut_at(layup, request, start)
    + most_cut_at(layup, request, end)
    + request.count * (handovers.size - 2)
  List.filled_by(handovers.size - 1, i => {
    handovers[i + 1] - handovers[i] >= (most_ends + 1) * layup.spacing
  })
}

fn misses_requirement(layup: Layup, position: Int, direction: Direction) -> Bool {
  layup.requirements.any(requirement => {
    requirement.direction == direction
      and requirement.span.start <= position < requirement.span.end
      and count_along(layup, position, direction) < requirement.count
  })
}

fn without_limit(before: Schedule) -> Schedule {
  Schedule { ..before, layup: Layup { ..before.layup, shortest: 0 } }
}

fn expect_fair_refusal(before: Schedule, request: Request, refusal: Refusal) {
  layup = before.layup
  Span { start, end } = request.stretch
  match refusal {
    :count_too_low(_) => expect any position in start..end {
      fewest_at(layup, position) > request.count
    }
    :no_room => expect not roomy_parts(layup, request).has(true)
    :long_tapers => expect roomy_parts(layup, request).has(false)
    :no_room_to_lengthen => expect plan_set(without_limit(before), request) succeeds
    :locked_bunch(_) => {
      locked = layup.plies.filter(ply => ply.is_locked)
      expect not is_sound(Layup { ..layup, plies: locked, requirements: [] })
    }
    :distant_bunch(bunch) => {
      expect not is_sound(Layup { ..layup, requirements: [] })
      expect bunch.second.position <= start - layup.spacing
        or bunch.first.position >= end + layup.spacing
    }
    :distant_shortfall(shortfall) => {
      expect not (start <= shortfall.position < end)
      expect misses_requirement(layup, shortfall.position, shortfall.requirement.direction)
    }
    :distant_short_ply(short) => expect layup.plies.any(ply => {
      (ply.id == short.id and not ply.is_locked and ply.span.size() < layup.shortest)
        and (ply.span.end <= start or end <= ply.span.start)
    })
    :not_in_pattern(missing) => {
      expect layup.pattern.all(kind => kind.direction != missing.direction)
      expect any position in start..end { misses_requirement(layup, position, missing.direction) }
    }
  }
}

// Returns the edited text, or none if the edit was refused.
fn checked_edit(text: Str, request: Request) -> Text? {
  before = schedule.parse(text)
  proposal = propose(before, request) catch refusal {
    expect_fair_refusal(before, request, refusal)
    return none
  }

  after = schedule.parse(proposal.text)
  expect_rules_kept(before.layup, after.layup, proposal.plan.dropped, request)
  expect_only_tapers(after.layup, request)
  expect_no_needless_length(before.layup, proposal.plan, request.stretch)
  expect_extended_if_all_fit(before.layup, after.layup, request)
  expect_no_layer_parted(before.layup, proposal.plan, request.stretch)
  expect_notes_right(before, after)
  for line in text.lines() {
    if line.cut('#').1 is some(comment) { expect proposal.text.contains("#{comment}\n") }
  }

  proposal.text
}

// The same, and asking again has to change nothing more.
fn repeated_edit(text: Str, request: Request) -> Text? {
  edited = try checked_edit(text, request)
  expect checked_edit(edited, request) == edited
  edited
}

test "a run of edits keeps every rule" (
  seed: u64,
  is_kept_sound: Bool,
  has_skins: Bool,
  has_limit: Bool,
) {
  var rng = random.new(seed)
  var text = random_schedule(edit rng, is_kept_sound, has_limit)
  if has_skins { text = with_skins(edit rng, text) }
  for _ in 0..4 {
    if checked_edit(text, random_request(edit rng)) is some(edited) { text = edited }
  }
}

test "the notes are right after a join" (seed: u64) {
  var rng = random.new(seed)
  before = schedule.parse(random_schedule(edit rng, true))
  for pair in all_pairs(before.layup) {
    proposal = propose_join(before, pair) catch _ { continue }
    expect_notes_right(before, schedule.parse(proposal.text))
  }
}

test "asking twice changes nothing more" (seed: u64, has_skins: Bool, has_limit: Bool) {
  var rng = random.new(seed)
  var text = random_schedule(edit rng, true, has_limit)
  if has_skins { text = with_skins(edit rng, text) }
  request = random_request(edit rng)
  _ = repeated_edit(text, request)
}

// Taking a taper back cuts a ply at a handover, so the parts between those count as pieces too.
test "a limit that no ply or piece falls short of changes nothing" (seed: u64) {
  var rng = random.new(seed)
  text = random_schedule(edit rng, true)
  before = schedule.parse(text)
  request = random_request(edit rng)
  unlimited = propose(before, request) catch _ { return }

  handovers = handovers_of(before.layup, request.stretch)
  spans = (before.layup.plies + unlimited.plan.plies).flat_map(ply => ply.span.split_at(handovers))
    + recount(skins.marked(before.layup), request.stretch, request.count).map(piece => piece.span)
  line = "shortest {spans.map(span => span.size()).min() else length} mm\n"
  expect checked_edit(line + text, request) == line + unlimited.text
}

// Makes an edit on a blade of the generated length, and then asks again.
fn settled(statements: Str, pattern: Str, spacing: Int, stretch: Span, count: Size) -> Text {
  text = sample_text(statements, pattern, spacing, length)
  repeated_edit(text, Request { stretch, count }) else panic("there's room for the edit")
}

test "a staggered end that takes over from an offcut goes on meeting the requirement" {
  plies = "shortest 27 mm; needs 1 at 0 deg over 22..49; ply A UD/0 81..111; ply B UD/0 15..51"
  expect settled(plies, "UD/0", 6, Span { start: 25, end: 96 }, 1)
    .ends_with("ply A UD/0 22..111\n# removed: ply B UD/0 15..51\n")
}

fn settled_without_patch(plies: Str, pattern: Str, count: Size) -> Text {
  edited = settled(plies, pattern, 5, Span { start: 6, end: 97 }, count)
  expect edited.contains("# removed: ply patch")
  edited
}

test "an edit that uncovers a cover shortens the taper that a repeat would" {
  plies = "ply A BX/45 0..22; ply L BX/-45 16..93 locked; ply B UD/0 0..120; ply C BX/45 0..120; "
    + "ply D UD/0 0..49; ply E UD/0 23..120; ply S BX/-45 0..120 locked; ply patch BX/0 43..59"
  edited = settled_without_patch(plies, "UD/0 BX/-45 BX/-45 UD/0 BX/45", 3)
  expect edited.contains("ply C BX/45 0..21\n")
}

test "so does one that uncovers an inner skin, whatever the cover's fabric is called" {
  plies = "fabric Own 0.5 mm 800 g/m2; ply patch BX/45 43..59; ply W BX/45 0..120 locked; "
    + "ply L BX/-45 16..93 locked; ply D UD/0 0..49; ply A UD/0 0..22; ply B BX/45 0..120; "
    + "ply C BX/-45 0..120; ply E BX/45 23..120; ply S {each("BX", "Own")}/45 0..120 locked"
  edited = settled_without_patch(plies, "UD/0 BX/-45 UD/0 BX/45", 4)
  expect edited.contains("ply D UD/0 0..21\nply A UD/0 0..11\n")
}

test "plies can always be added to a sound schedule, where none ends inside the stretch" (
  seed: u64,
) {
  var rng = random.new(seed)
  text = random_schedule(edit rng, true)
  layup = schedule.parse(text).layup
  start = rng.below(length)
  var end = start + 1
  while end < length and plies_at(layup, end) == plies_at(layup, start) { end += 1 }
  count = plies_at(layup, start).size + 1 + rng.below(4)
  expect checked_edit(text, Request { stretch: Span { start, end }, count }) is not none
}

test "filling a stretch up cuts no ply that runs right through, whatever is required" (seed: u64) {
  var rng = random.new(seed)
  var text = random_schedule(edit rng, true)
  layup = schedule.parse(text).layup
  stretch = random_request(edit rng).stretch
  for ply in layup.plies.filter(ply => not ply.span.holds(stretch)) {
    text.add("needs 1 at {ply.kind.direction} deg over {ply.span}\n")
  }

  var count = 0
  for position in stretch.start..stretch.end { count = max(count, plies_at(layup, position).size) }
  edited = checked_edit(text, Request { stretch, count: count + rng.below(2) }) else return
  after = schedule.parse(edited).layup
  for ply in layup.plies.filter(ply => ply.span.holds(stretch)) {
    expect after.plies.any(other => other.id == ply.id and other.span.holds(stretch))
  }
}

test "plies that all fit across the stretch are extended across it, whatever is locked" (
  seed: u64,
  has_limit: Bool,
) {
  var rng = random.new(seed)
  text = with_skins(edit rng, random_schedule(edit rng, true, has_limit))
  position = rng.below(length)

  // Locking the plies that miss a position leaves those that share it.
  var locked = copy text
  for ply in schedule.parse(text).layup.plies.filter(ply => not ply.span.has(position)) {
    locked = locked.replace("  # about {ply.id}.", " locked # about {ply.id}.")
  }

  stretch = random_span(edit rng)
  count = count_to_extend_all(schedule.parse(locked).layup, stretch) + rng.below(3)
  _ = repeated_edit(locked, Request { stretch, count })
}

test "raising a count where plies were cut puts no new ply between their pieces" (
  seed: u64,
  has_limit: Bool,
) {
  var rng = random.new(seed)
  build_up = Request { stretch: Span { start: 0, end: length }, count: 6 }
  text = checked_edit(random_schedule(edit rng, true, has_limit), build_up) else return
  gap = Span { start: 20 + rng.below(30), end: 70 + rng.below(30) }
  cut = checked_edit(text, Request { stretch: gap, count: 3 + rng.below(3) }) else return
  for stretch in [gap, random_span(edit rng)] {
    _ = repeated_edit(cut, Request { stretch, count: 6 + rng.below(4) })
  }
}

// The bound in `roomy_parts` allows for the worst case, and this watches the usual one. The seeds
// are fixed, so a worse number means that edits which used to be made are now refused.
test "few edits are refused for lack of room" {
  var made = 0, refused = 0
  for seed in 0..1000 {
    var rng = random.new(u64(seed))
    before = schedule.parse(random_schedule(edit rng, true))
    _ = propose(before, random_request(edit rng)) catch refusal {
      if refusal is :no_room | :long_tapers { refused += 1 }
      continue
    }

    made += 1
  }

  expect made >= 898 and refused <= 19
}

// Changes one byte of the example, or cuts the file off there. `propose` checks its own result.
test "a damaged schedule is edited or refused, and never crashes" (position: u16, new_byte: u8?) {
  var input = copy example
  index = Int(position) % input.size
  if new_byte is some(byte) { input[index] = byte } else { input.truncate(index) }
  text = input.utf8() else return
  before = schedule.parse(text) catch _ { return }
  _ = propose(before, Request { stretch: before.layup.whole(), count: 12 }) catch _ { return }
}
