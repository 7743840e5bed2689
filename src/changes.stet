// Lists what an edit would change, for the engineer to approve.
import unicode
import ./layup { Layup, Ply, Span, count_at, ends_of }
import ./notes { Note, corrections, weight_over }
import ./plan { Plan }
import ./schedule { Schedule }

fn verb(was: Span, now: Span) -> Str {
  if now.hull(was) == now { "extend" } else if now.hull(was) == was { "shorten" } else { "shift" }
}

fn ply_row(action: Str, ply: Ply, detail: Str) -> List<Text> {
  [action, ply.id, "{ply.kind}", "{ply.span}", detail]
}

spec fn names(row: [Text], ply: Ply) -> Bool {
  row.size == 5 and row[1] == ply.id and row[3] == "{ply.span}"
}

fn ply_rows(old_plies: [Ply], plan: Plan) -> List<List<Text>> {
  // Each ply that's new, has moved or has gone has a row.
  claim every ply in plan.plies {
    old_plies.any(old_ply => old_ply.id == ply.id and old_ply.span == ply.span)
      or any row in result { names(row, ply) }
  }

  claim every old_ply in old_plies {
    plan.plies.any(ply => ply.id == old_ply.id)
      or any row in result { names(row, old_ply) and row[0] == "remove" }
  }

  old_spans = Map.of(old_plies, ply => (ply.id, ply.span))
  var rows = List<List<Text>>()
  for i, ply in plan.plies {
    if old_spans.get(ply.id) is some(was) {
      if was != ply.span { rows.push(ply_row(verb(was, ply.span), ply, "was {was}")) }
    } else if plan.split_from.get(ply.id) is some(id) {
      rows.push(ply_row("split", ply, "from {id}"))
    } else {
      rows.push(
        ply_row(
          "insert",
          ply,
          if i == 0 { "at the bottom" } else { "above {plan.plies[i - 1].id}" },
        )
      )
    }
  }

  kept_ids = Set.of(plan.plies.map(ply => copy ply.id))
  for ply in old_plies {
    if not kept_ids.has(ply.id) { rows.push(ply_row("remove", ply, "")) }
  }

  rows
}

fn offcut_row(offcut: Ply) -> List<Text> {
  [offcut.id, "{offcut.kind}", "{offcut.span}", "{offcut.span.size()} mm"]
}

fn offcut_rows(plan: Plan) -> List<List<Text>> {
  claim result.size == plan.dropped.size
  claim every i, offcut in plan.dropped {
    result[i].size == 4 and result[i][0] == offcut.id and result[i][2] == "{offcut.span}"
  }

  plan.dropped.map(offcut_row)
}

type CountChange { span: Span, was: Int, now: Int }

// These cover the whole stretch, if there is one, and anywhere else that the count changes.
fn count_rows(before: Layup, after: Layup, stretch: Span?) -> List<List<Text>> {
  var ends = ends_of(before.plies) + ends_of(after.plies)
  if stretch is some(edges) { ends.extend([edges.start, edges.end]) }
  var counts = List<CountChange>()
  for span in before.whole().split_at(ends) {
    was = count_at(before.plies, span.start)
    now = count_at(after.plies, span.start)
    is_in_stretch = stretch?.has(span.start) else false
    if was == now and not is_in_stretch { continue }
    if counts.last() is some(last)
        and (last.span.end, last.was, last.now) == (span.start, was, now) {
      counts[counts.size - 1].span = last.span.hull(span)
    } else {
      counts.push(CountChange { span, was, now })
    }
  }

  counts.map(count => ["{count.span}", "{count.was} -> {count.now}"])
}

fn note_rows(all_notes: [Note], after: Layup) -> List<List<Text>> {
  corrections(all_notes, after).map(correction => {
    note = correction.note
    ["{note.subject}", "{note.written} -> {correction.value} {note.subject.unit()}"]
  })
}

// An indented table under a title, or nothing if there are no rows.
fn section(title: Str, rows: [List<Text>]) -> Text {
  if rows.is_empty() { return "" }
  lines = unicode.format_table(rows, []).lines().map(line => "  {line.trim_end()}\n")
  "{title}\n{lines.join("")}"
}

pub fn list(before: Schedule, plan: Plan, stretch: Span?) -> Text {
  after = Layup { ..before.layup, plies: plan.plies }
  whole = after.whole()
  section("Plies", ply_rows(before.layup.plies, plan))
    + section("Offcuts dropped", offcut_rows(plan))
    + section("Ply count", count_rows(before.layup, after, stretch))
    + section("Notes", note_rows(before.notes, after))
    + "Weight: {weight_over(before.layup, whole)} -> {weight_over(after, whole)} kg\n"
}
