// Judges whether an edit of a generated schedule was refused for a true reason.
import ./generated { count_along, directions, handovers_of, is_sound, plies_at }
import ./layup { Direction, Layup, Span }
import ./plan { Request }
import ./planner { plan_set }
import ./refusals { Refusal }
import ./schedule { Schedule }

// The fewest plies that this position could have.
fn fewest_at(layup: Layup, position: Int) -> Int {
  directions.sum(direction => {
    var fewest =
      plies_at(layup, position).count(ply => ply.is_locked and ply.kind.direction == direction)
    for requirement in layup.requirements {
      if requirement.direction == direction
          and requirement.span.start <= position < requirement.span.end {
        fewest = max(fewest, requirement.count)
      }
    }

    fewest
  })
}

// The most ends that can taper into the stretch from this edge: one for each ply that's cut there.
fn most_cut_at(layup: Layup, request: Request, edge: Int) -> Int {
  if not is_sound(layup) { return 2 * layup.plies.size }
  crossing = layup.plies.count(ply => not ply.is_locked and ply.span.start < edge < ply.span.end)
  reaching = layup.plies.count(ply => ply.span.overlap(request.stretch) > 0)
  min(crossing, max(reaching - request.count, 0))
}

// For each part of the stretch between two handovers, whether it's too long for tapers to fill.
// Each handover inside the stretch can add an end for every ply, and each end takes one spacing.
fn roomy_parts(layup: Layup, request: Request) -> List<Bool> {
  Span { start, end } = request.stretch
  handovers = handovers_of(layup, request.stretch).filter(position => start <= position <= end)
  most_ends = most_cut_at(layup, request, start)
    + most_cut_at(layup, request, end)
    + request.count * (handovers.size - 2)
  List.filled_by(handovers.size - 1, i => {
    handovers[i + 1] - handovers[i] >= (most_ends + 1) * layup.spacing
  })
}

fn misses_requirement(layup: Layup, position: Int, direction: Direction) -> Bool {
  layup.requirements.any(requirement => {
    requirement.direction == direction
      and requirement.span.start <= position < requirement.span.end
      and count_along(layup, position, direction) < requirement.count
  })
}

fn without_limit(before: Schedule) -> Schedule {
  Schedule { ..before, layup: Layup { ..before.layup, shortest: 0 } }
}

pub fn expect_fair_refusal(before: Schedule, request: Request, refusal: Refusal) {
  layup = before.layup
  Span { start, end } = request.stretch
  match refusal {
    :count_too_low(_) => expect any position in start..end {
      fewest_at(layup, position) > request.count
    }
    :no_room => expect not roomy_parts(layup, request).has(true)
    :long_tapers => expect roomy_parts(layup, request).has(false)
    :no_room_to_lengthen => expect plan_set(without_limit(before), request) succeeds
    :locked_bunch(_) => {
      locked = layup.plies.filter(ply => ply.is_locked)
      expect not is_sound(Layup { ..layup, plies: locked, requirements: [] })
    }
    :distant_bunch(bunch) => {
      expect not is_sound(Layup { ..layup, requirements: [] })
      expect bunch.second.position <= start - layup.spacing
        or bunch.first.position >= end + layup.spacing
    }
    :distant_shortfall(shortfall) => {
      expect not (start <= shortfall.position < end)
      expect misses_requirement(layup, shortfall.position, shortfall.requirement.direction)
    }
    :distant_short_ply(short) => expect layup.plies.any(ply => {
      (ply.id == short.id and not ply.is_locked and ply.span.size() < layup.shortest)
        and (ply.span.end <= start or end <= ply.span.start)
    })
    :not_in_pattern(missing) => {
      expect layup.pattern.all(kind => kind.direction != missing.direction)
      expect any position in start..end { misses_requirement(layup, position, missing.direction) }
    }
  }
}
