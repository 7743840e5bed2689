// Words what the commands print.
import unicode
import ./layup { Direction, Layup, count_at, ends_of }
import ./notes { thickness_at, weight_over }

// A table of the plies in each direction, with a row for each span between two ply ends.
pub fn profile(layup: Layup) -> Text {
  var directions: List<Direction> = layup.plies.map(ply => ply.kind.direction).sorted()
  directions.dedup()

  var heading: List<Text> = ["from", "to", "plies", "mm"]
  for direction in directions { heading.push("{direction} deg") }

  var rows: List<List<Text>> = [heading]
  for span in layup.whole().split_at(ends_of(layup.plies)) {
    var row: List<Text> = ["{span.start}", "{span.end}", "{count_at(layup.plies, span.start)}"]
    row.push("{thickness_at(layup, span.start)}")
    for direction in directions { row.push("{count_at(layup.plies, span.start, direction)}") }
    rows.push(row)
  }

  grid = unicode.format_table(rows, List.filled(heading.size, unicode.Align.right))
  "{grid}\nWeight: {weight_over(layup, layup.whole())} kg\n"
}
