// Reads the words of a schedule's line, and the values that a single word can hold.
import ./layup { Amount, Direction, Millimetres, PlyThickness, Position, Span, max_number }

pub data BadWord { message: Text }

// Splits a line into its statement, its comment with the space before it, and its line ending.
pub fn split_line(line: Str) -> (Str, Str, Str) {
  content = line.trim_suffix("\n").trim_suffix("\r")
  statement = content.cut('#').0.trim_end()
  (statement, content[statement.size..], line[content.size..])
}

const other_line_breaks: List<Text> = ["\r", "\u{b}", "\u{c}", "\u{85}", "\u{2028}", "\u{2029}"]

// Whether an editor may show this as two lines, the second of which a comment would swallow.
pub fn looks_like_two_lines(line: Str) -> Bool {
  other_line_breaks.any(
    line_break => line.cut_text(line_break).1 is some(rest) and not rest.is_blank()
  )
}

pub fn words_of(line: Str) -> List<Str> { split_line(line).0.words().list() }

fn expected(what: Str, word: Str) -> BadWord {
  BadWord { message: "expected {what}, but found `{word}`" }
}

// Names hold no spaces or control characters, so they're safe to print and to write back.
pub const name_characters = ascii_set_where(byte => {
  byte.is_letter() or byte.is_digit() or byte is '_' | '-' | '.'
})

pub fn name(word: Str) -> Str {
  if not word.bytes.all(byte => name_characters.has(byte)) {
    fail expected("a name made of letters, digits, `_`, `-` and `.`", word)
  }

  word
}

pub fn amount(word: Str) -> Amount {
  if word.to_int() is some(number) and Amount.of(number) is some(amount) { return amount }
  fail expected("a whole number from 1 to {max_number}", word)
}

pub fn distance(word: Str, limit: Int = max_number) -> Position {
  if word.to_int() is some(number) and number <= limit and Position.of(number) is some(position) {
    return position
  }

  fail expected("whole millimetres from 0 to {limit}", word)
}

pub fn span(word: Str, length: Amount) -> Span {
  (first, some(second)) = word.cut_text("..") else fail expected("a span such as 0..500", word)
  start = distance(first, length)
  end = distance(second, length)
  if start >= end { fail expected("a span that starts before it ends", word) }
  Span { start, end }
}

pub fn direction(word: Str) -> Direction {
  if word.to_int() is some(degrees) {
    if degrees == -90 { return 90 }
    if Direction.of(degrees) is some(direction) { return direction }
  }

  fail expected("whole degrees from -90 to 90", word)
}

pub fn thickness(word: Str) -> PlyThickness {
  if Millimetres.read(word) is some(number) and PlyThickness.of(number) is some(thickness) {
    return thickness
  }

  fail expected("a thickness from 0.001 to {max_number}, with at most 3 decimals", word)
}

// An edit overwrites this word, so it can't be anything that the engineer might want to keep.
pub fn note_value(word: Str) -> Str {
  if word != "?" and word.to_float() is none { fail expected("a number or `?`", word) }
  word
}

expect split_line("  ply A  # note\r\n") == ("  ply A", "  # note", "\r\n")
expect direction("-90") == direction("90") and direction("+45") == 45
expect thickness(each("0", "0.0005", "-1", "thick")) fails BadWord { .. }
expect span(each("5", "5..5", "6..5", "0..11", "-1..5", "..5", "0..2.5"), 10) fails BadWord { .. }
