// Finds the skins, which a schedule doesn't name: the cover on top, and the inner skin on the mold.
import ./layup { Kind, Layup, Ply }

fn is_whole(ply: Ply, layup: Layup) -> Bool { ply.is_locked and ply.span == layup.whole() }

// The unbroken run of whole plies at the end of the list.
pub fn cover(layup: Layup) -> [Ply] {
  claim layup.plies.ends_with(result) and result.all(ply => is_whole(ply, layup))

  // It's all of that run, unless every ply is whole.
  claim if layup.plies.all(ply => is_whole(ply, layup)) {
    result.size == if layup.plies.size > 1 { 1 } else { 0 }
  } else {
    result.size < layup.plies.size
      and not is_whole(layup.plies[layup.plies.size - result.size - 1], layup)
  }

  plies = layup.plies[..]
  if plies.find_last_where(ply => not is_whole(ply, layup)) is some(i) { return plies[i + 1..] }
  plies.last_items(if plies.size > 1 { 1 } else { 0 })
}

fn is_like_cover(ply: Ply, layup: Layup, outer: [Ply]) -> Bool {
  is_whole(ply, layup) and outer.any(other => other.kind.fabric == ply.kind.fabric)
}

// The unbroken run of whole plies at the start of the list that are of a fabric that the cover has.
pub fn inner_skin(layup: Layup) -> [Ply] {
  claim layup.plies.starts_with(result)
  claim every ply in result { is_like_cover(ply, layup, cover(layup)) }

  // It's all of that run, as far as the cover.
  claim result.size + cover(layup).size <= layup.plies.size
  claim result.size + cover(layup).size == layup.plies.size
    or not is_like_cover(layup.plies[result.size], layup, cover(layup))

  outer = cover(layup)
  beneath = layup.plies[..layup.plies.size - outer.size]
  beneath[..beneath.find_where(ply => not is_like_cover(ply, layup, outer)) else beneath.size]
}

fn with_marks(layup: Layup, inner_size: Size) -> Layup {
  var plies = copy layup.plies
  for edit ply in plies.first_items(inner_size) { ply.kind.skin = :inner }
  for edit ply in plies.last_items(cover(layup).size) { ply.kind.skin = :cover }
  Layup { ..layup, plies }
}

// Gives the skins kinds of their own, so that the pattern ignores them.
pub fn marked(layup: Layup) -> Layup { with_marks(layup, inner_skin(layup).size) }

// The plies that would be the inner skin, if the cover had all of their fabrics.
fn whole_base(layup: Layup) -> [Ply] {
  beneath = layup.plies[..layup.plies.size - cover(layup).size]
  beneath[..beneath.find_where(ply => not is_whole(ply, layup)) else beneath.size]
}

// If an edit has uncovered a whole ply, this marks its result in each way that the next edit could.
// Which way that is depends on the cover's fabric names, and those mustn't sway this edit.
pub fn next_markings(before: Layup, after: Layup) -> List<Layup> {
  base = whole_base(after)
  if cover(after).size <= cover(before).size and base.size <= whole_base(before).size { return [] }
  if cover(before).is_empty() { return [marked(after)] }

  // An inner skin can only stop short where a new fabric starts.
  var markings = List<Layup>(), fabrics = Set<Text>()
  for i, ply in base {
    if ply.kind.skin is none and not fabrics.has(ply.kind.fabric.name) {
      fabrics.add(ply.kind.fabric.name)
      markings.push(with_marks(after, i))
    }
  }

  markings + [with_marks(after, base.size)]
}

pub fn unmarked(ply: Ply) -> Ply { Ply { ..ply, kind: Kind { ..ply.kind, skin: none } } }
