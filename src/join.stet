// Works out the plies after two are joined into one, or why they can't be.
import ./faults { Bunch, ShortPly, Shortfall }
import ./layup { Layup, Ply }
import ./plan { Plan }
import ./skins { inner_skin }

// Two plies, by their indexes in the ply list.
pub data Pair { earlier: Size, later: Size } where earlier < later

pub type BadIdentifier = unknown(Text) | repeated(Text)

pub BadIdentifier is Shown {
  fn text(self) -> Text {
    match self {
      :unknown(id) => "there's no ply `{id}`"
      :repeated(id) => "ply `{id}` can't be joined to itself"
    }
  }
}

pub type Refusal =
  | different_kinds(earlier: Ply, later: Ply)
  | in_between(between: Ply, later: Ply)
  | locked(Ply)
  | skin(Ply)
  | shortfall(Shortfall)
  | bunch(Bunch)
  | short_ply(ShortPly)

pub Refusal is Shown {
  fn text(self) -> Text {
    match self {
      :different_kinds(earlier, later) =>
        "{earlier.id} is {earlier.kind}, but {later.id} is {later.kind}"
      :in_between(between, later) =>
        "{between.id} is listed between them and overlaps {later.id}, so it would end up on top"
      :locked(ply) => "{ply.id} is locked"
      :skin(ply) => "{ply.id} is a skin, which counts as a fabric of its own"
      :shortfall(shortfall) => "after the join, {shortfall}"
      :bunch(bunch) => "after the join, {bunch}"
      :short_ply(short) => "after the join, {short}"
    }
  }
}

fn index_of(plies: [Ply], id: Str) -> Size {
  plies.find_where(ply => ply.id == id) else fail BadIdentifier.unknown(id)
}

// The identifiers may come in either order.
pub fn find_pair(plies: [Ply], first_id: Str, second_id: Str) -> Pair {
  (first, second) = (index_of(plies, first_id), index_of(plies, second_id))
  if first == second { fail BadIdentifier.repeated(first_id) }
  Pair { earlier: min(first, second), later: max(first, second) }
}

// A schedule that breaks a rule is never saved, even if it broke that rule before the join.
fn first_fault(after: Layup) -> Refusal? {
  if faults.shortfalls(after).first() is some(shortfall) { return :shortfall(shortfall) }
  if faults.bunches(after).first() is some(bunch) { return :bunch(bunch) }
  :short_ply(try faults.short_plies(after).first())
}

pub fn make(before: Layup, pair: Pair) -> Plan {
  require pair.later < before.plies.size

  (earlier, later) = (before.plies[pair.earlier], before.plies[pair.later])
  if earlier.kind != later.kind { fail Refusal.different_kinds(earlier, later) }

  between = before.plies[pair.earlier + 1..pair.later]
  if between.first_where(ply => ply.span.overlap(later.span) > 0) is some(ply) {
    fail Refusal.in_between(ply, later)
  }

  joined = Ply { ..earlier, span: earlier.span.hull(later.span) }
  if earlier.is_locked and joined != earlier { fail Refusal.locked(earlier) }
  if later.is_locked { fail Refusal.locked(later) }
  if pair.earlier < inner_skin(before).size { fail Refusal.skin(earlier) }

  var after = copy before
  after.plies[pair.earlier] = joined
  _ = after.plies.remove(pair.later)
  if first_fault(after) is some(refusal) { fail refusal }
  Plan { plies: after.plies }
}
