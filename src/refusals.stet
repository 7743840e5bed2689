// The reasons for refusing a `set`, and the faults that refuse one before it's planned.
import ./faults { Bunch, ShortPly, Shortfall }
import ./layup { Layup, Requirement, Span }
import ./sections { CountTooLow }
import ./stack { NotInPattern }

pub type Refusal =
  | locked_bunch(Bunch)
  | distant_bunch(Bunch)
  | distant_shortfall(Shortfall)
  | distant_short_ply(ShortPly)
  | count_too_low(CountTooLow)
  | not_in_pattern(NotInPattern)
  | no_room
  | long_tapers
  | no_room_to_lengthen

pub Refusal is Shown {
  fn text(self) -> Text {
    match self {
      :locked_bunch(bunch) => "{bunch}, and both are locked"
      :distant_bunch(bunch) => "{bunch}, too far from the stretch for this edit to move them"
      :distant_shortfall(shortfall) => "{shortfall}, and it's outside the stretch"
      :distant_short_ply(short) => "{short}, and it's outside the stretch"
      :count_too_low(low) =>
        "the requirements and locked plies at {low.position} take a count of at least {low.fewest}"
      :not_in_pattern(missing) =>
        "more plies are needed at {missing.direction} deg, but the pattern has none"
      :no_room => "spacing the ply ends would leave no part of the stretch at that count; try a longer stretch"
      :long_tapers =>
        "spacing the ply ends would leave extra plies well beyond the tapers; try another stretch"
      :no_room_to_lengthen => "lengthening plies to the shortest allowed would leave tapers that are too long; try another stretch"
    }
  }
}

// Looks for a fault that the layup already has, and that an edit of this stretch can't mend.
pub fn standing_fault(layup: Layup, stretch: Span) -> Refusal? {
  outside = Layup { ..layup, plies: layup.plies.filter(ply => ply.span.overlap(stretch) == 0) }
  if faults.short_plies(outside).first() is some(short) { return :distant_short_ply(short) }

  locked = Layup { ..layup, plies: layup.locked_plies() }
  if faults.bunches(locked).first() is some(bunch) { return :locked_bunch(bunch) }

  for bunch in faults.bunches(layup) {
    distance = max(stretch.start - bunch.second.position, bunch.first.position - stretch.end)
    if distance >= layup.spacing { return :distant_bunch(bunch) }
  }

  requirements = layup.requirements.flat_map(requirement => {
    requirement.span.without(stretch).map(span => Requirement { ..requirement, span })
  })

  :distant_shortfall(try faults.shortfalls(Layup { ..layup, requirements }).first())
}
