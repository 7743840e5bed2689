// Reads a schedule file. Its lines are kept, so that an edit can leave most of them untouched.
import ./layup { Amount, Fabric, Kind, Layup, Pattern, Ply, Position, Requirement }
import ./notes { Note, Subject }
import ./words { BadWord, words_of }

pub data Schedule {
  has_byte_order_mark: Bool,
  lines: List<Text>,  // Each has its own line ending.
  layup: Layup,
  ply_lines: List<Size>,  // For each ply, its index in `lines`.
  notes: List<Note>,
}

pub data Unreadable { line_number: Int?, message: Text }

pub Unreadable is Shown {
  fn text(self) -> Text {
    if @line_number is some(number) { "line {number}: {@message}" } else { @message }
  }
}

pub const byte_order_mark = "\u{feff}"

table Keyword | form: Str {
  length      | "length 30000 mm"
  width       | "width 600 mm"
  spacing     | "spacing 150 mm"
  shortest    | "shortest 500 mm"
  fabric      | "fabric NAME 0.9 mm 1750 g/m2"
  pattern     | "pattern FABRIC/0 FABRIC/45 ..."
  needs       | "needs 4 at 0 deg over 0..12000"
  ply         | "ply ID FABRIC/0 0..12000 [locked]"
  note        | "note thickness at 500 = ? mm` or `note weight [over 0..500] = ? kg"
}

fn Keyword.misuse(self) -> BadWord { BadWord { message: "expected `{@form}`" } }

type Statement { line: Size, keyword: Keyword, operands: List<Text> }

fn statements_of(lines: [Text]) -> List<Statement> {
  var statements = List<Statement>()
  for line, text in lines {
    if words.looks_like_two_lines(text) {
      fail Unreadable {
        line_number: line + 1,
        message: "it has a line break that isn't LF or CR LF",
      }
    }

    all_words = words_of(text)
    first = all_words.first() else continue
    keyword = Keyword.from_name(first) else {
      known = Keyword.all.map(keyword => keyword.name).join(", ")
      fail Unreadable { line_number: line + 1, message: "`{first}` isn't one of {known}" }
    }

    statements.push(Statement { line, keyword, operands: all_words[1..].map(word => Text(word)) })
  }

  statements
}

// Reads each statement with this keyword, in order.
fn read_each<T>(
  statements: [Statement],
  keyword: Keyword,
  parse: fn(Statement) -> T fails BadWord,
) -> List<T> {
  var values = List<T>()
  for statement in statements {
    if statement.keyword != keyword { continue }
    value = parse(statement) catch e {
      fail Unreadable { line_number: statement.line + 1, message: e.message }
    }

    values.push(value)
  }

  values
}

// Reads a statement that may appear at most once.
fn read_optional<T>(
  statements: [Statement],
  keyword: Keyword,
  parse: fn(Statement) -> T fails BadWord,
) -> T? {
  if statements.filter(statement => statement.keyword == keyword).get(1) is some(second) {
    fail Unreadable { line_number: second.line + 1, message: "`{keyword.name}` is given twice" }
  }

  var values = read_each(statements, keyword, parse)
  values.pop()
}

// Reads a statement that has to appear exactly once.
fn read_one<T>(
  statements: [Statement],
  keyword: Keyword,
  parse: fn(Statement) -> T fails BadWord,
) -> T {
  read_optional(statements, keyword, parse) else fail Unreadable {
    line_number: none,
    message: "a line such as `{keyword.form}` is missing",
  }
}

fn Statement.millimetres(self) -> Str {
  [number, "mm"] = @operands else fail @keyword.misuse()
  number
}

fn Statement.fabric(self) -> Fabric {
  [name, thickness, "mm", weight, "g/m2"] = @operands else fail @keyword.misuse()
  Fabric {
    name: words.name(name),
    thickness: words.thickness(thickness),
    grams_per_square_metre: words.amount(weight),
  }
}

fn read_kind(word: Str, fabrics: [Fabric]) -> Kind {
  (name, some(degrees)) = word.cut('/')
    else fail BadWord { message: "expected FABRIC/DEGREES, but found `{word}`" }
  fabric = fabrics.first_where(known => known.name == name)
    else fail BadWord { message: "no `fabric` line declares `{name}`" }
  Kind { fabric, direction: words.direction(degrees) }
}

fn Statement.pattern(self, fabrics: [Fabric]) -> Pattern {
  if @operands.is_empty() { fail @keyword.misuse() }
  @operands.map(word => read_kind(word, fabrics))
}

fn Statement.requirement(self, length: Amount) -> Requirement {
  [count, "at", degrees, "deg", "over", span] = @operands else fail @keyword.misuse()
  Requirement {
    count: words.amount(count),
    direction: words.direction(degrees),
    span: words.span(span, length),
  }
}

fn Statement.ply(self, fabrics: [Fabric], length: Amount) -> Ply {
  ([id, kind, span] | [id, kind, span, "locked"]) = @operands else fail @keyword.misuse()
  Ply {
    id: words.name(id),
    kind: read_kind(kind, fabrics),
    span: words.span(span, length),
    is_locked: @operands.size == 4,
  }
}

fn Statement.note(self, length: Amount) -> Note {
  subject: Subject = match @operands {
    ["thickness", "at", position, "=", _, "mm"] => :thickness(words.distance(position, length))
    ["weight", "over", span, "=", _, "kg"] => :weight(words.span(span, length))
    ["weight", "=", _, "kg"] => :weight(none)
    else => fail @keyword.misuse()
  }

  Note { line: @line, subject, written: words.note_value(@operands[@operands.size - 2]) }
}

// Fails if two statements with this keyword declare the same name.
fn check_names_differ(statements: [Statement], keyword: Keyword) {
  var names = Set<Text>()
  _ = read_each(statements, keyword, statement => {
    name = statement.operands.first() else fail keyword.misuse()
    if names.has(name) {
      fail BadWord { message: "there's already a {keyword.name} `{name}`" }
    }

    names.add(name)
  })
}

pub fn parse(text: Str) -> Schedule {
  lines = text.trim_prefix(byte_order_mark).split_inclusive('\n').map(line => Text(line))
  statements = statements_of(lines)
  check_names_differ(statements, :fabric)
  check_names_differ(statements, :ply)
  length = read_one(statements, :length, statement => words.amount(statement.millimetres()))
  fabrics = read_each(statements, :fabric, statement => statement.fabric())
  shortest = read_optional(statements, :shortest, statement => {
    words.distance(statement.millimetres(), length)
  })

  layup = Layup {
    length,
    width: read_one(statements, :width, statement => words.amount(statement.millimetres())),
    spacing: read_one(statements, :spacing, statement => words.distance(statement.millimetres())),
    shortest: shortest else 0,
    pattern: read_one(statements, :pattern, statement => statement.pattern(fabrics)),
    requirements: read_each(statements, :needs, statement => statement.requirement(length)),
    plies: read_each(statements, :ply, statement => statement.ply(fabrics, length)),
  }

  Schedule {
    has_byte_order_mark: text.starts_with(byte_order_mark),
    lines,
    layup,
    ply_lines: read_each(statements, :ply, statement => statement.line),
    notes: read_each(statements, :note, statement => statement.note(length)),
  }
}
