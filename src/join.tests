import random
import ./generated { all_pairs, is_sound, length, plies_at, random_schedule, with_skins }
import ./layup { Span }
import ./samples { sample }
import ./schedule

// Joins A and B, and returns the plies that are left or the reason for a refusal.
fn outcome(statements: Str, spacing: Int = 100) -> Text {
  before = sample(statements, spacing: spacing)
  planned = make(before, find_pair(before.plies, "A", "B")) catch e { return "{e}" }
  planned.plies.map(ply => "{ply.id} {ply.span}").join(", ")
}

test "the earlier ply takes in the later one, across a splice or a gap" {
  later = each("3000..8000", "4000..8000", "6000..8000")
  expect outcome("ply A UD/0 1000..4000; ply B UD/0 {later}") == "A 1000..8000"
  expect outcome("ply B UD/0 {later}; ply A UD/0 1000..4000") == "B 1000..8000"
}

test "both identifiers have to name plies, and not the same one" {
  plies = sample("ply A UD/0 0..4000; # removed: ply B UD/0 3000..8000").plies
  expect find_pair(plies, "A", "B") fails :unknown("B")
  expect find_pair(plies, "a", "A") fails :unknown("a")
  expect find_pair(plies, "A", "A") fails :repeated("A")
}

test "the two have to be of one fabric and direction" {
  kind = each("BX/90", "UD/45")
  expect outcome("ply A UD/90 0..4000; ply B {kind} 3000..8000") == "A is UD/90, but B is {kind}"
  expect outcome("ply A UD/90 0..4000; ply B UD/-90 3000..8000") == "A 0..8000"
}

test "the first ply in between that overlaps the later one is named" {
  plies = "ply A UD/0 0..4000; ply C BX/45 0..2000; ply D BX/45 7999..9000; ply E UD/0 0..9500; "
    + "ply B UD/0 3000..8000"
  expect outcome(plies) == "D is listed between them and overlaps B, so it would end up on top"
}

test "a ply in between may overlap the earlier one, lie in the gap or meet the later one" {
  plies = "ply A UD/0 0..4000; ply C BX/45 1000..6000; ply D BX/45 8000..9000; "
    + "ply B UD/0 6000..8000; ply E BX/45 0..10000"
  expect outcome(plies, spacing: 0) == "A 0..8000, C 1000..6000, D 8000..9000, E 0..10000"

  // The end that meets C goes, but the one that meets D stays, and has to keep the spacing.
  expect outcome(plies)
    == "after the join, the ends of A at 8000 and D at 8000 are less than 100 mm apart"
}

test "a locked ply is never extended or removed" {
  expect outcome("ply A UD/0 0..4000 locked; ply B UD/0 3000..8000") == "A is locked"
  expect outcome("ply A UD/0 0..9000; ply B UD/0 3000..8000 locked") == "B is locked"
  expect outcome("ply A UD/0 0..9000 locked; ply B UD/0 3000..8000") == "A 0..9000"
}

test "a ply isn't joined into the inner skin" {
  plies = "ply A BX/45 0..10000 locked; ply B BX/45 3000..8000"
  expect outcome("{plies}; ply S BX/0 0..10000 locked")
    == "A is a skin, which counts as a fabric of its own"
  expect outcome("{plies}; ply S UD/0 0..10000 locked") == "A 0..10000, S 0..10000"
}

test "a requirement that counts on both plies refuses the join" {
  plies = "ply A UD/0 0..4000; ply B UD/0 3000..8000"
  expect outcome("needs 2 at 0 deg over 3500..4000; {plies}")
    == "after the join, position 3500 needs 2 plies at 0 deg, but has 1"
}

test "a join may mend a gap, a bunch and short plies" {
  limits = "shortest 500 mm; needs 1 at 0 deg over 1000..1500"
  expect outcome("{limits}; ply A UD/0 1000..1200; ply B UD/0 1250..1500") == "A 1000..1500"
}

test "a fault that the join would leave refuses it" {
  plies = "ply A UD/0 0..200; ply B UD/0 300..499"
  expect outcome("{plies}; needs 1 at 45 deg over 9000..9500")
    == "after the join, position 9000 needs 1 ply at 45 deg, but has 0"
  expect outcome("{plies}; ply C UD/0 0..598")
    == "after the join, the ends of A at 499 and C at 598 are less than 100 mm apart"
  expect outcome("{plies}; shortest 500 mm")
    == "after the join, ply A is 499 mm long, but the shortest allowed is 500 mm"
  expect outcome("{plies}; shortest 400 mm; ply C UD/0 9000..9300")
    == "after the join, ply C is 300 mm long, but the shortest allowed is 400 mm"
}

// The plies after a join, found by looking at every millimetre, or none if it has to be refused.
fn plain_join(before: Layup, pair: Pair) -> List<Ply>? {
  (earlier, later) = (before.plies[pair.earlier], before.plies[pair.later])
  if "{earlier.kind}" != "{later.kind}" or inner_skin(before).has(earlier) { return none }

  var covered = List<Int>()
  for position in 0..length {
    stack = plies_at(before, position)
    if stack.has(earlier) or stack.has(later) { covered.push(position) }
    for i in pair.earlier + 1..pair.later {
      if stack.has(before.plies[i]) and stack.has(later) { return none }
    }
  }

  span = Span { start: covered[0], end: covered[covered.size - 1] + 1 }
  plies = before.plies
    .filter(ply => ply != later)
    .map(ply => Ply { ..ply, span: if ply == earlier { span } else { ply.span } })
  if before.plies.any(ply => ply.is_locked and not plies.has(ply)) { return none }
  if plies.any(ply => not ply.is_locked and ply.span.size() < before.shortest) { return none }
  if is_sound(Layup { ..before, plies }) { plies } else { none }
}

test "every pair is joined or refused as in a plain model" (
  seed: u64,
  is_kept_sound: Bool,
  has_limit: Bool,
) {
  var rng = random.new(seed)
  text = random_schedule(edit rng, is_kept_sound, has_limit)
  before = schedule.parse(with_skins(edit rng, text)).layup
  for pair in all_pairs(before) {
    if plain_join(before, pair) is some(plies) {
      expect make(before, pair) == Plan { plies }
    } else {
      expect make(before, pair) fails _
    }
  }
}
