// Words what `show` and `check` print. An edit's list of changes is in changes.stet.
import unicode
import ./faults
import ./layup { Direction, Layup, count_at, ends_of }
import ./notes { Correction, corrections, notes_hold, thickness_at, weight_over }
import ./rules { lengths_hold, requirements_hold, spacing_holds }
import ./schedule { Schedule }

// A table of the plies in each direction, with a row for each span between two ply ends.
pub fn profile(layup: Layup) -> Text {
  var directions: List<Direction> = layup.plies.map(ply => ply.kind.direction).sorted()
  directions.dedup()

  var heading: List<Text> = ["from", "to", "plies", "mm"]
  for direction in directions { heading.push("{direction} deg") }

  var rows: List<List<Text>> = [heading]
  for span in layup.whole().split_at(ends_of(layup.plies)) {
    var row: List<Text> = ["{span.start}", "{span.end}", "{count_at(layup.plies, span.start)}"]
    row.push("{thickness_at(layup, span.start)}")
    for direction in directions { row.push("{count_at(layup.plies, span.start, direction)}") }
    rows.push(row)
  }

  grid = unicode.format_table(rows, List.filled(heading.size, unicode.Align.right))
  "{grid}\nWeight: {weight_over(layup, layup.whole())} kg\n"
}

fn describe_stale(correction: Correction) -> Text {
  Correction { note, value } = correction
  "line {note.line + 1}: the {note.subject} is {value} {note.subject.unit()}, not {note.written}"
}

pub spec fn is_faultless(schedule: Schedule) -> Bool {
  requirements_hold(schedule.layup)
    and spacing_holds(schedule.layup)
    and lengths_hold(schedule.layup)
    and notes_hold(schedule.notes, schedule.layup)
}

// A line for each broken rule and each note that's out of date.
pub fn problems(schedule: Schedule) -> List<Text> {
  claim result.is_empty() == is_faultless(schedule)

  faults.shortfalls(schedule.layup).map(shortfall => "{shortfall}")
    + faults.bunches(schedule.layup).map(bunch => "{bunch}")
    + faults.short_plies(schedule.layup).map(short => "{short}")
    + corrections(schedule.notes, schedule.layup).map(describe_stale)
}
