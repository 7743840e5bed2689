// The rules that an edit has to keep, and a check that's proved to let no breach through. The
// planner isn't proved, so nothing that it proposes is shown or saved until it has passed this
// check.
//
// The rules come in the order in which they're checked. One that's a plain function is its own
// check. One that's a spec function has a faster check that's proved to imply it, here or in
// faults.stet or tapers.stet. `surfaces_hold` has none, and is proved from `skins_hold`.
import ./faults { first_thin_position }
import ./layup { Layup, Ply, Span, ends_of }
import ./plan { Plan, Request }
import ./skins { cover, inner_skin }
import ./splices { Splices }
import ./tapers { is_near, keeps_tapers, tapers_hold }

pub spec fn covers(ply: Ply, position: Int) -> Bool { ply.span.start <= position < ply.span.end }

pub spec fn total_at(plies: [Ply], position: Int) -> Int {
  plies.count(ply => covers(ply, position))
}

pub spec fn along(plies: [Ply], position: Int, direction: Int) -> Int {
  plies.count(ply => covers(ply, position) and ply.kind.direction == direction)
}

fn has_id(plies: [Ply], id: Str) -> Bool { plies.any(ply => ply.id == id) }

// A ply stands for an old one if it has that one's identifier, or was split from it.
fn stands_for(plan: Plan, ply: Ply, old_ply: Ply) -> Bool {
  (plan.split_from.get(ply.id) else ply.id) == old_ply.id and ply.kind == old_ply.kind
}

fn is_inserted(old_plies: [Ply], plan: Plan, ply: Ply) -> Bool {
  not has_id(old_plies, ply.id) and not plan.split_from.has(ply.id)
}

fn is_dropped(plan: Plan, old_ply: Ply, part: Span) -> Bool {
  plan.dropped.any(offcut => offcut.id == old_ply.id and offcut.span == part)
}

pub fn locks_hold(old_plies: [Ply], plies: [Ply]) -> Bool {
  old_plies.all(ply => not ply.is_locked or plies.has(ply))
}

// An identifier is used once, and only disappears with a ply that lay wholly inside the stretch,
// apart from its dropped offcuts. The plies that were there before are in the same order, and only
// their spans may differ.
pub fn identities_hold(old_plies: [Ply], plan: Plan, stretch: Span) -> Bool {
  plies = plan.plies
  survivors = old_plies.filter(ply => has_id(plies, ply.id))
  successors = plies.filter(ply => has_id(old_plies, ply.id))
  survivors.size == successors.size
    and every i, ply in survivors { successors[i] == Ply { ..ply, span: successors[i].span } }
    and every i, ply in plies { not has_id(plies[..i], ply.id) }
    and old_plies.all(ply => {
      has_id(plies, ply.id) or ply.span.without(stretch).all(part => is_dropped(plan, ply, part))
    })
}

// Every position has at least its required count in each direction.
pub spec fn requirements_hold(layup: Layup) -> Bool {
  every requirement in layup.requirements {
    every position in requirement.span.start..requirement.span.end {
      along(layup.plies, position, requirement.direction) >= requirement.count
    }
  }
}

pub spec fn apart(layup: Layup, a: Int, b: Int) -> Bool {
  a == 0
    or a == layup.length
    or b == 0
    or b == layup.length
    or a - b >= layup.spacing
    or b - a >= layup.spacing
}

// No two ends are closer than the spacing, unless one is on the root or the tip.
pub spec fn spacing_holds(layup: Layup) -> Bool {
  every i, a in layup.plies {
    every j, b in layup.plies {
      apart(layup, a.span.start, b.span.end)
        and (i == j
          or (apart(layup, a.span.start, b.span.start) and apart(layup, a.span.end, b.span.end)))
    }
  }
}

// Every unlocked ply is long enough to lay.
pub spec fn lengths_hold(layup: Layup) -> Bool {
  every ply in layup.plies {
    ply.is_locked or ply.span.end - ply.span.start >= layup.shortest
  }
}

// The stretch has at least the count everywhere, and exactly the count somewhere.
pub spec fn count_holds(plies: [Ply], request: Request) -> Bool {
  Span { start, end } = request.stretch
  every position in start..end { total_at(plies, position) >= request.count }
    and any position in start..end { total_at(plies, position) == request.count }
}

fn keeps_count(plies: [Ply], request: Request) -> Bool {
  claim result == count_holds(plies, request)

  first_thin_position(plies, request.stretch, request.count) is none
    and first_thin_position(plies, request.stretch, request.count + 1) is not none
}

// Outside the stretch, every ply still lies wherever it did, apart from its dropped offcuts.
pub spec fn outside_holds(old_plies: [Ply], plan: Plan, stretch: Span) -> Bool {
  every old_ply in old_plies {
    every position in old_ply.span.start..old_ply.span.end {
      stretch.start <= position < stretch.end
        or any ply in plan.plies { stands_for(plan, ply, old_ply) and covers(ply, position) }
        or any offcut in plan.dropped { offcut.id == old_ply.id and covers(offcut, position) }
    }
  }
}

fn keeps_outside(old_plies: [Ply], plan: Plan, stretch: Span) -> Bool {
  claim if result { outside_holds(old_plies, plan, stretch) }

  old_plies.all(old_ply => {
    old_ply.span.without(stretch).all(part => {
      plan.plies.any(ply => stands_for(plan, ply, old_ply) and ply.span.holds(part))
        or is_dropped(plan, old_ply, part)
    })
  })
}

// Each part that's dropped is an offcut: all that lay on one side of the stretch, of an unlocked
// ply that reached into it, and shorter than the limit.
pub fn offcuts_hold(before: Layup, plan: Plan, stretch: Span) -> Bool {
  plan.dropped.all(offcut => {
    Span { start, end } = offcut.span
    end - start < before.shortest and before.plies.any(ply => {
      (ply.id == offcut.id and ply.kind == offcut.kind and not ply.is_locked)
        and ((start == ply.span.start and end == stretch.start and end < ply.span.end)
          or (end == ply.span.end and start == stretch.end and ply.span.start < start))
    })
  })
}

// Away from the stretch, no ply lies anywhere that it didn't before.
pub spec fn distance_holds(before: Layup, plan: Plan, stretch: Span) -> Bool {
  every ply in plan.plies {
    every position in ply.span.start..ply.span.end {
      is_near(before, plan.plies, stretch, position) or any old_ply in before.plies {
        stands_for(plan, ply, old_ply) and covers(old_ply, position)
      }
    }
  }
}

fn keeps_distance(before: Layup, plan: Plan, stretch: Span) -> Bool {
  claim if result { distance_holds(before, plan, stretch) }

  reach = tapers.reach(before, plan.plies, stretch)
  plan.plies.all(ply => {
    ply.span.without(reach).all(part => {
      before.plies.any(old_ply => stands_for(plan, ply, old_ply) and old_ply.span.holds(part))
    })
  })
}

// An inserted ply is unlocked, is of a kind that the pattern names, and reaches into the stretch.
pub fn insertions_hold(before: Layup, plan: Plan, stretch: Span) -> Bool {
  plan.plies.filter(ply => is_inserted(before.plies, plan, ply)).all(ply => {
    not ply.is_locked and before.pattern.has(ply.kind) and ply.span.overlap(stretch) > 0
  })
}

// A piece that's split from a ply keeps that ply's place in the stack: apart from inserted plies,
// the one just beneath it is the same ply's previous piece. The gap between them is in the stretch.
pub fn splits_hold(old_plies: [Ply], plan: Plan, stretch: Span) -> Bool {
  stack = plan.plies.filter(ply => not is_inserted(old_plies, plan, ply))
  every i, ply in stack {
    not plan.split_from.has(ply.id)
      or (not has_id(old_plies, ply.id)
        and not ply.is_locked
        and i > 0
        and stretch.start <= stack[i - 1].span.end < ply.span.start <= stretch.end
        and old_plies.any(old_ply => {
          stands_for(plan, ply, old_ply)
            and stands_for(plan, stack[i - 1], old_ply)
            and not old_ply.is_locked
        }))
  }
}

// A request that only adds plies, to a blade that meets its requirements, cuts no ply that runs
// right through the stretch.
pub spec fn continuity_holds(before: Layup, plies: [Ply], request: Request) -> Bool {
  Span { start, end } = request.stretch
  only_adds = every position in start..end { total_at(before.plies, position) <= request.count }
  not only_adds or not requirements_hold(before) or every old_ply in before.plies {
    start < old_ply.span.start or old_ply.span.end < end or any ply in plies {
      ply.id == old_ply.id and ply.span.start <= start and end <= ply.span.end
    }
  }
}

fn keeps_continuity(before: Layup, plies: [Ply], request: Request) -> Bool {
  claim if result { continuity_holds(before, plies, request) }

  if not faults.is_only_thin(before, request.stretch, request.count) { return true }
  before.plies.all(old_ply => {
    not old_ply.span.holds(request.stretch)
      or plies.any(ply => ply.id == old_ply.id and ply.span.holds(request.stretch))
  })
}

// No ply is beneath the inner skin, above the cover, or between two plies of either.
pub fn skins_hold(before: Layup, plies: [Ply]) -> Bool {
  plies.starts_with(inner_skin(before)) and plies.ends_with(cover(before))
}

spec fn is_locked_from_root_to_tip(ply: Ply, layup: Layup) -> Bool {
  ply.is_locked and ply.span.start == 0 and ply.span.end == layup.length
}

// However the skins are found, a locked ply that was the blade's whole outer surface still is. So
// is one of the same fabric that lay against the mold.
pub spec fn surfaces_hold(before: Layup, plies: [Ply]) -> Bool {
  if before.plies.size < 2 { return true }
  (bottom, top) = (before.plies[0], before.plies[before.plies.size - 1])
  has_twin = is_locked_from_root_to_tip(bottom, before) and bottom.kind.fabric == top.kind.fabric
  not is_locked_from_root_to_tip(top, before)
    or (plies.size > 0 and plies[plies.size - 1] == top and (not has_twin or plies[0] == bottom))
}

// Whether the requirements are met, the unlocked plies in the stretch are separate layers that all
// share a position, and extending them all across it would pass the count nowhere.
pub fn all_fit_across(layup: Layup, stretch: Span, count: Int) -> Bool {
  plies = layup.plies
  unlocked = List.filled_by(plies.size, i => i).filter(i => plies[i].is_unlocked_in(stretch))
  var common = stretch, extended = copy layup
  for i in unlocked {
    common = common.shared(plies[i].span) else return false
    extended.plies[i].span = plies[i].span.hull(stretch)
  }

  // They all overlap, so only neighbors among them can be one layer.
  splices = Splices(ends_of(plies), layup)
  for i in 1..unlocked.size {
    (lower, upper) = (unlocked[i - 1], unlocked[i])
    if splices.are_one_layer(plies[lower], plies[upper], plies[lower + 1..upper]) { return false }
  }

  faults.is_only_thin(extended, stretch, count) and faults.shortfalls(layup).is_empty()
}

// If all the unlocked plies in the stretch fit across it, each runs right across it, uncut.
pub fn extensions_hold(before: Layup, plies: [Ply], request: Request) -> Bool {
  Request { stretch, count } = request
  not all_fit_across(before, stretch, count) or before.plies.all(old_ply => {
    not old_ply.is_unlocked_in(stretch) or plies.any(ply => {
      ply.id == old_ply.id and ply.span.holds(stretch) and ply.span.holds(old_ply.span)
    })
  })
}

// The requirements and the spacing are those from before the edit.
pub spec fn all_hold(before: Layup, plan: Plan, request: Request) -> Bool {
  after = Layup { ..before, plies: plan.plies }
  locks_hold(before.plies, plan.plies)
    and identities_hold(before.plies, plan, request.stretch)
    and requirements_hold(after)
    and spacing_holds(after)
    and lengths_hold(after)
    and count_holds(plan.plies, request)
    and outside_holds(before.plies, plan, request.stretch)
    and offcuts_hold(before, plan, request.stretch)
    and distance_holds(before, plan, request.stretch)
    and insertions_hold(before, plan, request.stretch)
    and splits_hold(before.plies, plan, request.stretch)
    and tapers_hold(after, request)
    and continuity_holds(before, plan.plies, request)
    and skins_hold(before, plan.plies)
    and surfaces_hold(before, plan.plies)
    and extensions_hold(before, plan.plies, request)
}

pub type Rule =
  | locks
  | identities
  | requirements
  | spacing
  | lengths
  | count
  | outside
  | offcuts
  | distance
  | insertions
  | splits
  | tapers
  | continuity
  | skins
  | extensions

pub fn broken_rule(before: Layup, plan: Plan, request: Request) -> Rule? {
  claim if result is none { all_hold(before, plan, request) }

  after = Layup { ..before, plies: plan.plies }
  if not locks_hold(before.plies, plan.plies) { return :locks }
  if not identities_hold(before.plies, plan, request.stretch) { return :identities }
  if not faults.shortfalls(after).is_empty() { return :requirements }
  if not faults.bunches(after).is_empty() { return :spacing }
  if not faults.short_plies(after).is_empty() { return :lengths }
  if not keeps_count(plan.plies, request) { return :count }
  if not keeps_outside(before.plies, plan, request.stretch) { return :outside }
  if not offcuts_hold(before, plan, request.stretch) { return :offcuts }
  if not keeps_distance(before, plan, request.stretch) { return :distance }
  if not insertions_hold(before, plan, request.stretch) { return :insertions }
  if not splits_hold(before.plies, plan, request.stretch) { return :splits }
  if not keeps_tapers(after, request) { return :tapers }
  if not keeps_continuity(before, plan.plies, request) { return :continuity }
  if not skins_hold(before, plan.plies) { return :skins }
  if not extensions_hold(before, plan.plies, request) { return :extensions }
  none
}
