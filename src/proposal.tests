// Edits generated schedules, and has each result or refusal judged.
import random
import ./edit_judges { count_to_extend_all, expect_fair_edit, expect_notes_right }
import ./generated {
  all_pairs, handovers_of, length, plies_at, random_request, random_schedule, random_span,
  with_skins,
}
import ./layup { Span }
import ./recount { recount }
import ./refusal_judges { expect_fair_refusal }
import ./samples { example, sample_text }
import ./skins

// Returns the edited text, or none if the edit was refused.
fn checked_edit(text: Str, request: Request) -> Text? {
  before = schedule.parse(text)
  proposal = propose(before, request) catch refusal {
    expect_fair_refusal(before, request, refusal)
    return none
  }

  expect_fair_edit(before, request, proposal)
  for line in text.lines() {
    if line.cut('#').1 is some(comment) { expect proposal.text.contains("#{comment}\n") }
  }

  proposal.text
}

// The same, and asking again has to change nothing more.
fn repeated_edit(text: Str, request: Request) -> Text? {
  edited = try checked_edit(text, request)
  expect checked_edit(edited, request) == edited
  edited
}

test "a run of edits keeps every rule" (
  seed: u64,
  is_kept_sound: Bool,
  has_skins: Bool,
  has_limit: Bool,
) {
  var rng = random.new(seed)
  var text = random_schedule(edit rng, is_kept_sound, has_limit)
  if has_skins { text = with_skins(edit rng, text) }
  for _ in 0..4 {
    if checked_edit(text, random_request(edit rng)) is some(edited) { text = edited }
  }
}

test "the notes are right after a join" (seed: u64) {
  var rng = random.new(seed)
  before = schedule.parse(random_schedule(edit rng, true))
  for pair in all_pairs(before.layup) {
    proposal = propose_join(before, pair) catch _ { continue }
    expect_notes_right(before, schedule.parse(proposal.text))
  }
}

test "asking twice changes nothing more" (seed: u64, has_skins: Bool, has_limit: Bool) {
  var rng = random.new(seed)
  var text = random_schedule(edit rng, true, has_limit)
  if has_skins { text = with_skins(edit rng, text) }
  request = random_request(edit rng)
  _ = repeated_edit(text, request)
}

// Taking a taper back cuts a ply at a handover, so the parts between those count as pieces too.
test "a limit that no ply or piece falls short of changes nothing" (seed: u64) {
  var rng = random.new(seed)
  text = random_schedule(edit rng, true)
  before = schedule.parse(text)
  request = random_request(edit rng)
  unlimited = propose(before, request) catch _ { return }

  handovers = handovers_of(before.layup, request.stretch)
  spans = (before.layup.plies + unlimited.plan.plies).flat_map(ply => ply.span.split_at(handovers))
    + recount(skins.marked(before.layup), request.stretch, request.count).map(piece => piece.span)
  line = "shortest {spans.map(span => span.size()).min() else length} mm\n"
  expect checked_edit(line + text, request) == line + unlimited.text
}

// Makes an edit on a blade of the generated length, and then asks again.
fn settled(statements: Str, pattern: Str, spacing: Int, stretch: Span, count: Size) -> Text {
  text = sample_text(statements, pattern, spacing, length)
  repeated_edit(text, Request { stretch, count }) else panic("there's room for the edit")
}

test "a staggered end that takes over from an offcut goes on meeting the requirement" {
  plies = "shortest 27 mm; needs 1 at 0 deg over 22..49; ply A UD/0 81..111; ply B UD/0 15..51"
  expect settled(plies, "UD/0", 6, Span { start: 25, end: 96 }, 1)
    .ends_with("ply A UD/0 22..111\n# removed: ply B UD/0 15..51\n")
}

fn settled_without_patch(plies: Str, pattern: Str, count: Size) -> Text {
  edited = settled(plies, pattern, 5, Span { start: 6, end: 97 }, count)
  expect edited.contains("# removed: ply patch")
  edited
}

test "an edit that uncovers a cover shortens the taper that a repeat would" {
  plies = "ply A BX/45 0..22; ply L BX/-45 16..93 locked; ply B UD/0 0..120; ply C BX/45 0..120; "
    + "ply D UD/0 0..49; ply E UD/0 23..120; ply S BX/-45 0..120 locked; ply patch BX/0 43..59"
  edited = settled_without_patch(plies, "UD/0 BX/-45 BX/-45 UD/0 BX/45", 3)
  expect edited.contains("ply C BX/45 0..21\n")
}

test "so does one that uncovers an inner skin, whatever the cover's fabric is called" {
  plies = "fabric Own 0.5 mm 800 g/m2; ply patch BX/45 43..59; ply W BX/45 0..120 locked; "
    + "ply L BX/-45 16..93 locked; ply D UD/0 0..49; ply A UD/0 0..22; ply B BX/45 0..120; "
    + "ply C BX/-45 0..120; ply E BX/45 23..120; ply S {each("BX", "Own")}/45 0..120 locked"
  edited = settled_without_patch(plies, "UD/0 BX/-45 UD/0 BX/45", 4)
  expect edited.contains("ply D UD/0 0..21\nply A UD/0 0..11\n")
}

test "plies can always be added to a sound schedule, where none ends inside the stretch" (
  seed: u64,
) {
  var rng = random.new(seed)
  text = random_schedule(edit rng, true)
  layup = schedule.parse(text).layup
  start = rng.below(length)
  var end = start + 1
  while end < length and plies_at(layup, end) == plies_at(layup, start) { end += 1 }
  count = plies_at(layup, start).size + 1 + rng.below(4)
  expect checked_edit(text, Request { stretch: Span { start, end }, count }) is not none
}

test "filling a stretch up cuts no ply that runs right through, whatever is required" (seed: u64) {
  var rng = random.new(seed)
  var text = random_schedule(edit rng, true)
  layup = schedule.parse(text).layup
  stretch = random_request(edit rng).stretch
  for ply in layup.plies.filter(ply => not ply.span.holds(stretch)) {
    text.add("needs 1 at {ply.kind.direction} deg over {ply.span}\n")
  }

  var count = 0
  for position in stretch.start..stretch.end { count = max(count, plies_at(layup, position).size) }
  edited = checked_edit(text, Request { stretch, count: count + rng.below(2) }) else return
  after = schedule.parse(edited).layup
  for ply in layup.plies.filter(ply => ply.span.holds(stretch)) {
    expect after.plies.any(other => other.id == ply.id and other.span.holds(stretch))
  }
}

test "plies that all fit across the stretch are extended across it, whatever is locked" (
  seed: u64,
  has_limit: Bool,
) {
  var rng = random.new(seed)
  text = with_skins(edit rng, random_schedule(edit rng, true, has_limit))
  position = rng.below(length)

  // Locking the plies that miss a position leaves those that share it.
  var locked = copy text
  for ply in schedule.parse(text).layup.plies.filter(ply => not ply.span.has(position)) {
    locked = locked.replace("  # about {ply.id}.", " locked # about {ply.id}.")
  }

  stretch = random_span(edit rng)
  count = count_to_extend_all(schedule.parse(locked).layup, stretch) + rng.below(3)
  _ = repeated_edit(locked, Request { stretch, count })
}

test "raising a count where plies were cut puts no new ply between their pieces" (
  seed: u64,
  has_limit: Bool,
) {
  var rng = random.new(seed)
  build_up = Request { stretch: Span { start: 0, end: length }, count: 6 }
  text = checked_edit(random_schedule(edit rng, true, has_limit), build_up) else return
  gap = Span { start: 20 + rng.below(30), end: 70 + rng.below(30) }
  cut = checked_edit(text, Request { stretch: gap, count: 3 + rng.below(3) }) else return
  for stretch in [gap, random_span(edit rng)] {
    _ = repeated_edit(cut, Request { stretch, count: 6 + rng.below(4) })
  }
}

// The bound in `roomy_parts` allows for the worst case, and this watches the usual one. The seeds
// are fixed, so a worse number means that edits which used to be made are now refused.
test "few edits are refused for lack of room" {
  var made = 0, refused = 0
  for seed in 0..1000 {
    var rng = random.new(u64(seed))
    before = schedule.parse(random_schedule(edit rng, true))
    _ = propose(before, random_request(edit rng)) catch refusal {
      if refusal is :no_room | :long_tapers { refused += 1 }
      continue
    }

    made += 1
  }

  expect made >= 898 and refused <= 19
}

// Changes one byte of the example, or cuts the file off there. `propose` checks its own result.
test "a damaged schedule is edited or refused, and never crashes" (position: u16, new_byte: u8?) {
  var input = copy example
  index = Int(position) % input.size
  if new_byte is some(byte) { input[index] = byte } else { input.truncate(index) }
  text = input.utf8() else return
  before = schedule.parse(text) catch _ { return }
  _ = propose(before, Request { stretch: before.layup.whole(), count: 12 }) catch _ { return }
}
