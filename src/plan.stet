// Works out the plies after an edit, or why there can't be one.
import ./draft { Piece }
import ./faults { Bunch, Shortfall }
import ./ids { Namer }
import ./layup { Layup, Ply, Requirement, Span }
import ./recount { NotInPattern, recount }
import ./schedule { Schedule }
import ./sections { CountTooLow }
import ./stagger { stagger }

// The stretch has to lie on the blade.
pub data Request { stretch: Span, count: Size }

// `split_from` gives, for each new ply that's a piece of an old one, the old one's identifier.
pub data Plan { plies: List<Ply>, split_from: Map<Text, Text> = Map() }

pub type Refusal =
  | locked_bunch(Bunch)
  | distant_bunch(Bunch)
  | distant_shortfall(Shortfall)
  | count_too_low(CountTooLow)
  | not_in_pattern(NotInPattern)
  | no_room

pub Refusal is Shown {
  fn text(self) -> Text {
    match self {
      :locked_bunch(bunch) => "{bunch}, and both are locked"
      :distant_bunch(bunch) => "{bunch}, too far from the stretch for this edit to move them"
      :distant_shortfall(shortfall) => "{shortfall}, and it's outside the stretch"
      :count_too_low(low) =>
        "the requirements and locked plies at {low.position} take a count of at least {low.fewest}"
      :not_in_pattern(missing) =>
        "more plies are needed at {missing.direction} deg, but the pattern has none"
      :no_room => "spacing the ply ends would leave no part of the stretch at that count; try a longer stretch"
    }
  }
}

// Looks for a fault that the layup already has, and that an edit of this stretch can't mend.
fn standing_fault(layup: Layup, stretch: Span) -> Refusal? {
  locked = Layup { ..layup, plies: layup.plies.filter(ply => ply.is_locked) }
  if faults.bunches(locked).first() is some(bunch) { return :locked_bunch(bunch) }

  for bunch in faults.bunches(layup) {
    distance = max(stretch.start - bunch.second.position, bunch.first.position - stretch.end)
    if distance >= layup.spacing { return :distant_bunch(bunch) }
  }

  requirements = layup.requirements.flat_map(requirement => {
    requirement.span.without(stretch).map(span => Requirement { ..requirement, span })
  })

  :distant_shortfall(try faults.shortfalls(Layup { ..layup, requirements }).first())
}

// Of a ply's pieces, the one nearest the root keeps the identifier.
fn name_pieces(pieces: [Piece], take namer: Namer) -> Plan {
  var plan = Plan { plies: [] }, kept_ids = Set<Text>()
  for piece in pieces {
    if piece.original is some(ply) and not kept_ids.has(ply.id) {
      kept_ids.add(ply.id)
      plan.plies.push(Ply { ..ply, span: piece.span })
    } else {
      id = namer.next()
      if piece.original is some(ply) { plan.split_from[id] = ply.id }
      plan.plies.push(Ply { id, kind: piece.kind, span: piece.span })
    }
  }

  plan
}

pub fn make(schedule: Schedule, request: Request) -> Plan {
  Request { stretch, count } = request
  if standing_fault(schedule.layup, stretch) is some(refusal) { fail refusal }

  pieces = recount(schedule.layup, stretch, count) catch e {
    match e {
      CountTooLow(low) => fail Refusal.count_too_low(low)
      NotInPattern(missing) => fail Refusal.not_in_pattern(missing)
    }
  }

  staggered = stagger(pieces, schedule.layup, stretch, count) else fail Refusal.no_room
  name_pieces(staggered, Namer(schedule))
}
