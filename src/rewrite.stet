// Writes a plan into a schedule's text, and changes as little of the text as it can.
import ./layup { Layup, Ply }
import ./notes { corrections }
import ./plan { Plan }
import ./schedule { Schedule, byte_order_mark }
import ./words { split_line, words_of }

const span_word = 3  // as in `ply ID KIND SPAN`

// The offset just past a line's word with this index.
fn end_of_word(line: Str, index: Int) -> Int {
  var end = 0
  for word in words_of(line)[..index + 1] {
    end = line.size - line[end..].trim_start().size + word.size
  }

  end
}

// Two or more spaces after the word mean that it's in a column, so they're adjusted to keep what
// follows in line.
fn replace_word(line: Str, index: Int, word: Str) -> Text {
  end = end_of_word(line, index)
  start = end - words_of(line)[index].size
  rest = line[end..].trim_start_chars(" ")
  gap = line.size - rest.size - end
  new_gap = if gap < 2 or rest.is_blank() { gap } else { max(end + gap - start - word.size, 2) }
  "{line[..start]}{word}{" ".repeat(new_gap)}{rest}"
}

// A new ply's line is laid out like `model`, which is another ply's.
fn new_ply_line(ply: Ply, split_from: Str?, model: Str) -> Text {
  var line = Text(model[..end_of_word(model, span_word)])
  for i, word in [ply.id, "{ply.kind}", "{ply.span}"] { line = replace_word(line, i + 1, word) }
  if split_from is some(id) { "{line}  # split from {id}" } else { line }
}

// The lines of new plies, by the index of the line that they go before. Each follows the ply
// beneath it directly, so that a comment stays with the ply that it introduces.
fn added_lines(schedule: Schedule, plan: Plan, line_of: Map<Text, Size>) -> Map<Int, List<Text>> {
  first_ply_line = schedule.ply_lines.first()
  var added = Map<Int, List<Text>>()
  var place: Int = first_ply_line else schedule.lines.size
  var model: Str = if first_ply_line is some(line) {
    schedule.lines[line]
  } else {
    "ply ID KIND SPAN"
  }

  for ply in plan.plies {
    if line_of.get(ply.id) is some(line) {
      place = line + 1
      model = schedule.lines[line]
    } else {
      added.get_or_insert(place, []).push(new_ply_line(ply, plan.split_from.get(ply.id), model))
    }
  }

  added
}

pub fn apply(schedule: Schedule, plan: Plan) -> Text {
  var lines = copy schedule.lines, line_of = Map<Text, Size>()
  new_spans = Map.of(plan.plies, ply => (ply.id, ply.span))
  for i, ply in schedule.layup.plies {
    line = schedule.ply_lines[i]
    line_of[ply.id] = line
    match new_spans.get(ply.id) {
      some(span) => if span != ply.span {
        lines[line] = replace_word(lines[line], span_word, "{span}")
      }
      // This keeps the ply's comment, and stops its identifier from being used again.
      none => lines[line] = "# removed: {lines[line]}"
    }
  }

  for correction in corrections(schedule.notes, Layup { ..schedule.layup, plies: plan.plies }) {
    edit line = lines[correction.note.line]
    line = replace_word(line, words_of(line).size - 2, "{correction.value}")
  }

  added = added_lines(schedule, plan, line_of)
  line_ending = split_line(lines[0]).2
  var text = Text(if schedule.has_byte_order_mark { byte_order_mark } else { "" })
  for place in 0..=lines.size {
    if added.get(place) is some(new_lines) {
      if place > 0 and not text.ends_with("\n") { text.add(line_ending) }
      for line in new_lines { text.add("{line}{line_ending}") }
    }

    if place < lines.size { text.add(lines[place]) }
  }

  text
}
