import random
import ./generated {
  all_pairs, grams_over, length, plies_at, possible_offcuts, random_request, random_schedule,
}
import ./plan { Request }
import ./planner { plan_set }
import ./proposal { propose, propose_join }
import ./samples { sample_text }
import ./words

fn listing(statements: Str, count: Size) -> Text {
  before = schedule.parse(sample_text(statements))
  stretch = Span { start: 4000, end: 6000 }
  list(before, plan_set(before, Request { stretch, count }), stretch)
}

test "added plies are listed with the counts and notes that they change" {
  plies = "ply P1 UD/0 0..9000; ply P2 UD/0 0..5000"
  expect listing("{plies}; note thickness at 0 = 2 mm; note thickness at 5000 = 1 mm", 3) == """
    Plies
      extend  P2  UD/0   0..6100     was 0..5000
      insert  P3  BX/45  4000..6000  above P2
    Ply count
      4000..5000  2 -> 3
      5000..6000  1 -> 3
      6000..6100  1 -> 2
    Notes
      thickness at 5000  1 -> 2.500 mm
    Weight: 14.000 -> 15.900 kg

    """
}

test "plies that are cut, shifted and removed are listed" {
  expect listing("ply P1 UD/0 0..9000; ply P2 UD/0 4500..5000; ply P3 UD/0 5500..6050", 0) == """
    Plies
      shorten  P1  UD/0  0..4000     was 0..9000
      split    P4  UD/0  5900..9000  from P1
      shift    P3  UD/0  6000..6100  was 5500..6050
      remove   P2  UD/0  4500..5000
    Ply count
      4000..4500  1 -> 0
      4500..5000  2 -> 0
      5000..5500  1 -> 0
      5500..5900  2 -> 0
      5900..6000  2 -> 1
      6050..6100  1 -> 2
    Weight: 10.050 -> 7.200 kg

    """
}

// The words of each row under this title.
fn rows_under(listing: Str, title: Str) -> List<List<Text>> {
  var rows = List<List<Text>>(), is_under = false
  for line in listing.lines() {
    if not line.starts_with("  ") {
      is_under = line == title
    } else if is_under {
      rows.push(line.words().map(word => Text(word)))
    }
  }

  rows
}

type Origin = kept | edited | added

// A line of the file, as someone would expect it to be after reading the list.
data Line { text: Text, origin: Origin }

fn plain(line: Str) -> Text { line.words().list().join(" ") }

fn find_line(lines: [Line], start: Str) -> Size {
  lines.find_where(line => "{plain(line.text)} ".starts_with("{start} "))
    else panic("the list names a line that the file doesn't have")
}

fn edit_line(edit lines: List<Line>, start: Str, new_start: Str) {
  edit line = lines[find_line(lines, start)]
  expect start != new_start
  line = Line { text: new_start + plain(line.text).trim_prefix(start), origin: :edited }
}

fn replay_ply_row(edit lines: List<Line>, row: [Text]) {
  [action, id, kind, span, ..] = row else panic("a row has an action and a ply")
  statement = "ply {id} {kind} {span}"
  match ([action] + row[4..]) {
    ["extend" | "shorten" | "shift", "was", was] => {
      (old_span, new_span) = (words.span(was, length), words.span(span, length))
      has_gained = new_span.start < old_span.start or new_span.end > old_span.end
      has_lost = new_span.start > old_span.start or new_span.end < old_span.end
      expect (has_gained, has_lost) == (action != "shorten", action != "extend")
      edit_line(edit lines, "ply {id} {kind} {was}", statement)
    }
    ["insert", "above", below] =>
      lines.insert(find_line(lines, "ply {below}") + 1, Line { text: statement, origin: :added })
    ["insert", "at", "the", "bottom"] => {
      place = lines.find_where(line => line.text.starts_with("ply ")) else lines.size
      lines.insert(place, Line { text: statement, origin: :added })
    }
    ["split", "from", whole] => {
      // The rows go from the mold upward, so it lies above any that have been added there.
      var place = find_line(lines, "ply {whole}") + 1
      while lines.get(place)?.origin == :added { place += 1 }
      lines.insert(place, Line { text: "{statement} # split from {whole}", origin: :added })
    }
    ["remove"] => edit_line(edit lines, statement, "# removed: {statement}")
    else => panic("a row has a known action")
  }
}

// Makes the changes that the list names, with nothing else to go on.
fn replayed(text: Str, listing: Str) -> List<Line> {
  var lines = text.lines().map(line => Line { text: line, origin: :kept })
  for row in rows_under(listing, "Plies") { replay_ply_row(edit lines, row) }
  for row in rows_under(listing, "Notes") {
    [.., was, "->", now, unit] = row else panic("a row has two values and a unit")
    note = "note {row[..row.size - 4].join(" ")}"
    edit_line(edit lines, "{note} = {was} {unit}", "{note} = {now} {unit}")
  }

  lines
}

fn expect_lines_listed(listing: Str, old_text: Str, new_text: Str) {
  expected = replayed(old_text, listing)
  written = new_text.lines()
  expect written.size == expected.size
  for i, line in expected {
    expect line.text == if line.origin == :kept { Text(written[i]) } else { plain(written[i]) }
  }
}

fn expect_totals_listed(listing: Str, before: Layup, after: Layup, stretch: Span?) {
  var listed = List<Text>(), counted = List<Text>()
  for row in rows_under(listing, "Ply count") {
    span = words.span(row[0], length)
    for position in span.start..span.end { listed.push("{position}: {row[1..].join(" ")}") }
  }

  for position in 0..length {
    (was, now) = (plies_at(before, position).size, plies_at(after, position).size)
    if was != now or (stretch is some(span) and span.start <= position < span.end) {
      counted.push("{position}: {was} -> {now}")
    }
  }

  expect listed == counted

  weights = [grams_over(before, 0, length), grams_over(after, 0, length)].map(
    grams => "{grams / 1000}.{(grams % 1000).zero_pad(3)}"
  )
  expect listing.ends_with("\nWeight: {weights.join(" -> ")} kg\n")
}

fn expect_offcuts_listed(listing: Str, before: Layup, plan: Plan, stretch: Span) {
  lost = possible_offcuts(before, stretch).filter(part => {
    pieces = plan.plies.filter(ply => (plan.split_from.get(ply.id) else ply.id) == part.id)
    any position in part.span.start..part.span.end { count_at(pieces, position) == 0 }
  })

  expect rows_under(listing, "Offcuts dropped").map(row => row.join(" "))
    == lost.map(part => "{part.id} {part.kind} {part.span} {part.span.end - part.span.start} mm")
}

test "the list names every difference between the old file and the new one" (
  seed: u64,
  is_kept_sound: Bool,
  has_limit: Bool,
) {
  var rng = random.new(seed)
  var text = random_schedule(edit rng, is_kept_sound, has_limit)
  for _ in 0..4 {
    before = schedule.parse(text)
    request = random_request(edit rng)
    proposal = propose(before, request) catch _ { continue }
    listing = list(before, proposal.plan, request.stretch)
    expect_lines_listed(listing, text, proposal.text)

    after = schedule.parse(proposal.text).layup
    expect_totals_listed(listing, before.layup, after, request.stretch)
    expect_offcuts_listed(listing, before.layup, proposal.plan, request.stretch)
    text = proposal.text
  }
}

test "so does the list for a join" (seed: u64) {
  var rng = random.new(seed)
  text = random_schedule(edit rng, true)
  before = schedule.parse(text)
  for pair in all_pairs(before.layup) {
    proposal = propose_join(before, pair) catch _ { continue }
    listing = list(before, proposal.plan, none)
    expect_lines_listed(listing, text, proposal.text)
    expect_totals_listed(listing, before.layup, schedule.parse(proposal.text).layup, none)
  }
}
