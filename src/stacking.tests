// Which plies the planner stacks up in a stretch, on generated blades.
import random
import ./generated_stacks { add_skins, in_pieces, random_stack }
import ./layup { Kind, Layup, Ply, Span }
import ./pattern_model { slots_of }
import ./plan { Request }
import ./planner { plan_set }
import ./schedule { Schedule }

fn mid_stretch(plies: [Ply]) -> List<Ply> { plies.filter(ply => ply.span.has(5000)) }

fn kinds_at(plies: [Ply], position: Int) -> List<Kind> {
  plies.filter(ply => ply.span.has(position)).map(ply => copy ply.kind)
}

fn stack_after(before: Schedule, count: Size) -> List<Ply> {
  mid_stretch(plan_set(before, Request { stretch: Span { start: 4000, end: 6000 }, count }).plies)
}

test "new plies fill the pattern's lowest skipped slots, and then carry it on" (seed: u64) {
  var rng = random.new(seed)
  before = random_stack(edit rng)
  pattern = before.layup.pattern
  stack = mid_stretch(before.layup.plies)
  added = 1 + rng.below(8)

  slots = slots_of(pattern, stack)
  var expected = List<Text>(), left = added
  for i, slot in slots.plies + List.filled(added, none) {
    if slot is some(ply) {
      expected.push(ply.id)
    } else if left > 0 {
      expected.push("{pattern[(slots.first + i) % pattern.size]}")
      left -= 1
    }
  }

  after = stack_after(before, stack.size + added)
  named = after.filter(ply => pattern.has(ply.kind))
  expect named.map(ply => if stack.has(ply) { copy ply.id } else { "{ply.kind}" }) == expected

  // Nothing new goes on top of a cover. With none of the pattern beneath it in the stretch, the top
  // ply is a cover unless it's against the mold, or the pattern lies above it elsewhere.
  top = stack.last() else return
  index = before.layup.plies.find(top) else panic("the stack is the schedule's")
  is_outermost = index > 0 and not before.layup.plies[index..].any(ply => pattern.has(ply.kind))
  if not pattern.has(top.kind) and (is_outermost or not slots.plies.is_empty()) {
    expect after.last() == top
  }
}

test "the ply that's cut is the highest of those that leave the fewest skipped slots" (seed: u64) {
  var rng = random.new(seed)
  before = random_stack(edit rng)
  pattern = before.layup.pattern
  stack = mid_stretch(before.layup.plies)
  unlocked = stack.filter(ply => not ply.is_locked)
  named = unlocked.filter(ply => pattern.has(ply.kind))
  candidates = if named.is_empty() { unlocked } else { named }
  stacks = candidates.reversed().map(cut => stack.filter(ply => ply != cut))
  expected = stacks.min_by(plies => slots_of(pattern, plies).skipped()) else return
  expect stack_after(before, stack.size - 1) == expected
}

test "a blade that's only ever been built up has the start of the pattern everywhere" (seed: u64) {
  var rng = random.new(seed)
  var blade = random_stack(edit rng)
  blade.layup = Layup { ..blade.layup, spacing: 0, plies: [] }
  pattern = copy blade.layup.pattern
  positions = List.filled_by(20, i => 500 * i)
  blade.layup.plies = [Ply { id: "base", kind: pattern[0], span: blade.layup.whole() }]
  for _ in 0..6 {
    first = rng.below(20)
    stretch = Span { start: 500 * first, end: 500 * (first + 1 + rng.below(20 - first)) }
    counts = positions.filter(at => stretch.has(at)).map(at => kinds_at(blade.layup.plies, at).size)
    count = (counts.max() else panic("a stretch has a position")) + rng.below(4)
    blade.layup.plies = plan_set(blade, Request { stretch, count }).plies
    for position in positions {
      stack = kinds_at(blade.layup.plies, position)
      expect stack == List.filled_by(stack.size, level => copy pattern[level % pattern.size])
    }
  }
}

test "skins of any kind leave the pattern to the plies between them" (seed: u64) {
  var rng = random.new(seed)
  var bare = random_stack(edit rng)
  var skinned = copy bare
  (inner, outer) = add_skins(edit rng, edit skinned.layup)
  bare.layup.plies = copy skinned.layup.plies[inner.size..skinned.layup.plies.size - outer.size]
  count = mid_stretch(bare.layup.plies).count(ply => ply.is_locked) + rng.below(12)
  pattern = bare.layup.pattern

  stack = stack_after(skinned, inner.size + count + outer.size)
  expect stack.starts_with(inner) and stack.ends_with(outer)
  between = stack[inner.size..stack.size - outer.size]
  expect between.map(ply => copy ply.kind).filter(kind => pattern.has(kind))
    == stack_after(bare, count).map(ply => copy ply.kind).filter(kind => pattern.has(kind))

  // With nothing of the pattern to follow, the new plies lie directly beneath the cover.
  if bare.layup.plies.any(ply => pattern.has(ply.kind)) { return }
  request = Request { stretch: Span { start: 4000, end: 6000 }, count: stack.size }
  plies = plan_set(skinned, request).plies
  added = between.filter(ply => pattern.has(ply.kind))
  expect plies.ends_with(added + outer)
}

test "a layer that's in several pieces gives the same stack as a whole one" (seed: u64) {
  var rng = random.new(seed)
  var whole = random_stack(edit rng)
  whole.layup.spacing = 0
  stack = mid_stretch(whole.layup.plies)
  count = stack.count(ply => ply.is_locked) + rng.below(12)

  var pieced = copy whole
  pieced.layup.plies = whole.layup.plies.flat_map(ply => {
    if ply.is_locked { [copy ply] } else { in_pieces(edit rng, ply, count >= stack.size) }
  })

  expect stack_after(pieced, count).map(ply => copy ply.kind)
    == stack_after(whole, count).map(ply => copy ply.kind)
}

test "as plies are added to a tapering blade, none but a locked one ends in the stretch" (
  seed: u64,
) {
  var rng = random.new(seed)
  var blade = random_stack(edit rng)
  blade.layup.spacing = 0
  for edit ply in blade.layup.plies { ply.span = Span { start: 0, end: 3500 + rng.below(3000) } }
  stretch = Span { start: 4000, end: 6000 }
  count = kinds_at(blade.layup.plies, stretch.start).size + rng.below(6)
  for ply in plan_set(blade, Request { stretch, count }).plies {
    expect ply.is_locked or not (stretch.start < ply.span.end < stretch.end)
  }
}

test "as many plies as there's room for are extended, by the root as by the tip" (seed: u64) {
  var rng = random.new(seed)
  var blade = random_stack(edit rng)
  blade.layup.spacing = 0
  for edit ply in blade.layup.plies {
    start = 500 + rng.below(2500)
    ply.span = Span { start, end: 10000 - start }
  }

  plies = blade.layup.plies
  (root, tip) = (Span { start: 1000, end: 3000 }, Span { start: 7000, end: 9000 })
  locked = plies.filter(ply => ply.is_locked)
  count = locked.size + rng.below(plies.size + 2)
  room = min(count, plies.size) - locked.count(ply => not ply.span.holds(root))
  for stretch in [root, tip] {
    plan = plan_set(blade, Request { stretch, count })
    kept = plan.plies.filter(ply => plies.any(other => other.id == ply.id))
    has_inserted = plan.plies.size > kept.size + plan.split_from.size
    expect not has_inserted or kept.count(ply => ply.span.holds(stretch)) == room
  }
}
