// Turns a request into the schedule's new text, and checks that text against the rules.
import ./join { Pair }
import ./layup { Layup }
import ./notes { corrections, notes_hold }
import ./plan { Plan, Request }
import ./planner { plan_set }
import ./rewrite
import ./rules
import ./schedule { Schedule }

pub data Proposal { plan: Plan, text: Text }

fn has_same_notes(before: Schedule, after: Schedule) -> Bool {
  before.notes.map(note => note.subject) == after.notes.map(note => note.subject)
}

// `after` is the old schedule with the plan's plies, and its notes are right.
spec fn carries_out(before: Schedule, planned: Plan, after: Schedule) -> Bool {
  after.layup == Layup { ..before.layup, plies: planned.plies }
    and notes_hold(after.notes, after.layup)
    and has_same_notes(before, after)
}

// The text is read back before it's checked, so that a mistake in writing it is caught too.
fn write_out(before: Schedule, planned: Plan) -> Proposal {
  claim identical(result.plan, planned)
    and carries_out(before, planned, schedule.parse(result.text))

  text = rewrite.apply(before, planned)
  after = schedule.parse(text) catch e { panic("the edited schedule can't be read: {e}") }
  if after.layup != (Layup { ..before.layup, plies: planned.plies }) {
    panic("the edited schedule isn't the one that was planned")
  }

  if not has_same_notes(before, after) { panic("a note was lost or added") }
  if not corrections(after.notes, after.layup).is_empty() { panic("a note wasn't refreshed") }
  Proposal { plan: planned, text }
}

pub fn propose(before: Schedule, request: Request) -> Proposal {
  claim if succeeds { rules.all_hold(before.layup, result.plan, request) }
  claim if succeeds {
    carries_out(before, result.plan, schedule.parse(result.text))
  }

  proposal = write_out(before, plan_set(before, request))
  if rules.broken_rule(before.layup, proposal.plan, request) is some(rule) {
    panic("the planned edit breaks the rule about {rule.name}")
  }

  proposal
}

pub fn propose_join(before: Schedule, pair: Pair) -> Proposal {
  claim if succeeds {
    join.is_join(before.layup.plies, pair, result.plan.plies)
      and join.loses_nothing(before.layup.plies, pair, result.plan.plies)
      and join.can_be_laid(Layup { ..before.layup, plies: result.plan.plies })
  }

  claim if succeeds {
    carries_out(before, result.plan, schedule.parse(result.text))
  }

  write_out(before, join.make(before.layup, pair))
}
