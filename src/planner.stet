// Works out the plies after a `set`, or why it's refused. Nothing here is proved, so
// proposal.stet checks each plan against the rules.
import ./ids { Namer, name_pieces }
import ./layout { reach_count }
import ./layup { Layup }
import ./plan { Plan, Request }
import ./refusals { Refusal, standing_fault }
import ./schedule { Schedule }
import ./scraps { lost_offcuts }
import ./skins
import ./surplus { trim_surplus }
import ./tapers { keeps_tapers }

// Takes the edit through each step. A refusal for lack of room doesn't yet say what used it up.
fn attempt(schedule: Schedule, request: Request) -> Plan {
  // These stay skins for the whole edit, whichever plies it removes.
  layup = skins.marked(schedule.layup)
  if standing_fault(layup, request.stretch) is some(refusal) { fail refusal }

  laid = reach_count(layup, request) else fail Refusal.no_room
  pieces = trim_surplus(laid, layup, request)
  plan = name_pieces(pieces, Namer(schedule))

  // Cuts that staggering closed again can leave more plies than a taper accounts for.
  if not keeps_tapers(Layup { ..layup, plies: plan.plies }, request) { fail Refusal.long_tapers }
  Plan { ..plan, dropped: lost_offcuts(pieces, layup, request.stretch) }
}

pub fn plan_set(schedule: Schedule, request: Request) -> Plan {
  require request.stretch.end <= schedule.layup.length

  attempt(schedule, request) catch refusal {
    if schedule.layup.shortest == 0 or refusal is not :no_room | :long_tapers { fail refusal }

    // The limit is only to blame if the edit can be made without it.
    _ = attempt(Schedule { ..schedule, layup: Layup { ..schedule.layup, shortest: 0 } }, request)
    fail Refusal.no_room_to_lengthen
  }
}
