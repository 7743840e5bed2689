// Finds the skins, which a schedule doesn't name: the cover on top, and the inner skin on the mold.
import ./layup { Kind, Layup, Ply }

fn is_whole(ply: Ply, layup: Layup) -> Bool { ply.is_locked and ply.span == layup.whole() }

// The unbroken run of whole plies at the end of the list.
pub fn cover(layup: Layup) -> [Ply] {
  claim layup.plies.ends_with(result) and result.all(ply => is_whole(ply, layup))

  // It's all of that run, unless every ply is whole.
  claim if layup.plies.all(ply => is_whole(ply, layup)) {
    result.size == if layup.plies.size > 1 { 1 } else { 0 }
  } else {
    result.size < layup.plies.size
      and not is_whole(layup.plies[layup.plies.size - result.size - 1], layup)
  }

  plies = layup.plies[..]
  if plies.find_last_where(ply => not is_whole(ply, layup)) is some(i) { return plies[i + 1..] }
  plies.last_items(if plies.size > 1 { 1 } else { 0 })
}

fn is_like_cover(ply: Ply, layup: Layup, outer: [Ply]) -> Bool {
  is_whole(ply, layup) and outer.any(other => other.kind.fabric == ply.kind.fabric)
}

// The unbroken run of whole plies at the start of the list that are of a fabric that the cover has.
pub fn inner_skin(layup: Layup) -> [Ply] {
  claim layup.plies.starts_with(result)
  claim every ply in result { is_like_cover(ply, layup, cover(layup)) }

  // It's all of that run, as far as the cover.
  claim result.size + cover(layup).size <= layup.plies.size
  claim result.size + cover(layup).size == layup.plies.size
    or not is_like_cover(layup.plies[result.size], layup, cover(layup))

  outer = cover(layup)
  beneath = layup.plies[..layup.plies.size - outer.size]
  beneath[..beneath.find_where(ply => not is_like_cover(ply, layup, outer)) else beneath.size]
}

// Gives the skins kinds of their own, so that the pattern ignores them.
pub fn marked(layup: Layup) -> Layup {
  var plies = copy layup.plies
  for edit ply in plies.first_items(inner_skin(layup).size) { ply.kind.skin = :inner }
  for edit ply in plies.last_items(cover(layup).size) { ply.kind.skin = :cover }
  Layup { ..layup, plies }
}

pub fn unmarked(ply: Ply) -> Ply { Ply { ..ply, kind: Kind { ..ply.kind, skin: none } } }
