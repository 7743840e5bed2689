// Works out the plies after two are joined into one, or why they can't be.
import ./faults { Bunch, ShortPly, Shortfall }
import ./layup { Layup, Ply, Span }
import ./plan { Plan }
import ./rules { covers, lengths_hold, locks_hold, requirements_hold, spacing_holds }
import ./skins { inner_skin }

// Two plies, by their indexes in the ply list.
pub data Pair { earlier: Size, later: Size } where earlier < later

pub type BadIdentifier = unknown(Text) | repeated(Text)

pub BadIdentifier is Shown {
  fn text(self) -> Text {
    match self {
      :unknown(id) => "there's no ply `{id}`"
      :repeated(id) => "ply `{id}` can't be joined to itself"
    }
  }
}

pub type Refusal =
  | different_kinds(earlier: Ply, later: Ply)
  | in_between(between: Ply, later: Ply)
  | locked(Ply)
  | skin(Ply)
  | shortfall(Shortfall)
  | bunch(Bunch)
  | short_ply(ShortPly)

pub Refusal is Shown {
  fn text(self) -> Text {
    match self {
      :different_kinds(earlier, later) =>
        "{earlier.id} is {earlier.kind}, but {later.id} is {later.kind}"
      :in_between(between, later) =>
        "{between.id} is listed between them and overlaps {later.id}, so it would end up on top"
      :locked(ply) => "{ply.id} is locked"
      :skin(ply) => "{ply.id} is a skin, which counts as a fabric of its own"
      :shortfall(shortfall) => "after the join, {shortfall}"
      :bunch(bunch) => "after the join, {bunch}"
      :short_ply(short) => "after the join, {short}"
    }
  }
}

fn index_of(plies: [Ply], id: Str) -> Size {
  plies.find_where(ply => ply.id == id) else fail BadIdentifier.unknown(id)
}

// The identifiers may come in either order.
pub spec fn is_named(pair: Pair, plies: [Ply], first_id: Str, second_id: Str) -> Bool {
  pair.later < plies.size
    and ((plies[pair.earlier].id == first_id and plies[pair.later].id == second_id)
      or (plies[pair.earlier].id == second_id and plies[pair.later].id == first_id))
}

pub fn find_pair(plies: [Ply], first_id: Str, second_id: Str) -> Pair {
  claim succeeds
    == (first_id != second_id
      and plies.any(ply => ply.id == first_id)
      and plies.any(ply => ply.id == second_id))
  claim if succeeds { is_named(result, plies, first_id, second_id) }

  (first, second) = (index_of(plies, first_id), index_of(plies, second_id))
  if first == second { fail BadIdentifier.repeated(first_id) }
  Pair { earlier: min(first, second), later: max(first, second) }
}

// The earlier ply runs from the smaller start to the larger end, and the later one has gone.
pub spec fn is_join(old_plies: [Ply], pair: Pair, plies: [Ply]) -> Bool {
  if pair.later >= old_plies.size { return false }
  (earlier, later) = (old_plies[pair.earlier], old_plies[pair.later])
  span = Span {
    start: min(earlier.span.start, later.span.start),
    end: max(earlier.span.end, later.span.end),
  }

  plies.size == old_plies.size - 1
    and plies[pair.earlier] == Ply { ..earlier, span }
    and every i, ply in plies {
      i == pair.earlier or ply == old_plies[if i < pair.later { i } else { i + 1 }]
    }
}

// Wherever either ply lay, the joined one does, with the same fabric and direction. No ply that
// was beneath the later one there is now above it, and the locked plies are as they were.
pub spec fn loses_nothing(old_plies: [Ply], pair: Pair, plies: [Ply]) -> Bool {
  if pair.later >= old_plies.size or pair.earlier >= plies.size { return false }
  (earlier, later, joined) = (old_plies[pair.earlier], old_plies[pair.later], plies[pair.earlier])
  (joined.kind == earlier.kind and joined.kind == later.kind)
    and every position in earlier.span.start..earlier.span.end { covers(joined, position) }
    and every position in later.span.start..later.span.end {
      covers(joined, position)
        and every i in pair.earlier + 1..pair.later { not covers(old_plies[i], position) }
    }
    and locks_hold(old_plies, plies)
}

pub spec fn can_be_laid(layup: Layup) -> Bool {
  requirements_hold(layup) and spacing_holds(layup) and lengths_hold(layup)
}

// A schedule that breaks a rule is never saved, even if it broke that rule before the join.
fn first_fault(after: Layup) -> Refusal? {
  claim (result is none) == can_be_laid(after)

  if faults.shortfalls(after).first() is some(shortfall) { return :shortfall(shortfall) }
  if faults.bunches(after).first() is some(bunch) { return :bunch(bunch) }
  :short_ply(try faults.short_plies(after).first())
}

pub fn make(before: Layup, pair: Pair) -> Plan {
  require pair.later < before.plies.size
  claim if succeeds { is_join(before.plies, pair, result.plies) }
  claim if succeeds { loses_nothing(before.plies, pair, result.plies) }
  claim if succeeds { can_be_laid(Layup { ..before, plies: result.plies }) }

  (earlier, later) = (before.plies[pair.earlier], before.plies[pair.later])
  if earlier.kind != later.kind { fail Refusal.different_kinds(earlier, later) }

  between = before.plies[pair.earlier + 1..pair.later]
  if between.first_where(ply => ply.span.overlap(later.span) > 0) is some(ply) {
    fail Refusal.in_between(ply, later)
  }

  joined = Ply { ..earlier, span: earlier.span.hull(later.span) }
  if earlier.is_locked and joined != earlier { fail Refusal.locked(earlier) }
  if later.is_locked { fail Refusal.locked(later) }
  if pair.earlier < inner_skin(before).size { fail Refusal.skin(earlier) }

  var after = copy before
  after.plies[pair.earlier] = joined
  _ = after.plies.remove(pair.later)
  if first_fault(after) is some(refusal) { fail refusal }
  Plan { plies: after.plies }
}
