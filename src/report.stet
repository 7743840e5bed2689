// Words what the commands print.
import unicode
import ./layup { Direction, Layup, count_at, ends_of }

// A table of the plies in each direction, with a row for each span between two ply ends.
pub fn profile(layup: Layup) -> Text {
  var directions: List<Direction> = layup.plies.map(ply => ply.kind.direction).sorted()
  directions.dedup()

  var heading: List<Text> = ["from", "to", "plies"]
  for direction in directions { heading.push("{direction} deg") }

  var rows: List<List<Text>> = [heading]
  for span in layup.whole().split_at(ends_of(layup.plies)) {
    var row: List<Text> = ["{span.start}", "{span.end}", "{count_at(layup.plies, span.start)}"]
    for direction in directions { row.push("{count_at(layup.plies, span.start, direction)}") }
    rows.push(row)
  }

  unicode.format_table(rows, List.filled(heading.size, unicode.Align.right))
}
