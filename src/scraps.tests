import random
import ./generated { is_sound, length, random_request, random_schedule }
import ./layup { Ply }
import ./recount { recount }
import ./samples { listed, sample }
import ./words
import ./schedule

// What's left when every ply is cut out of 4000..6000.
fn after_dropping(statements: Str) -> Text {
  layup = sample("shortest 500 mm; {statements}")
  stretch = Span { start: 4000, end: 6000 }
  listed(drop_offcuts(recount(layup, stretch, 0), layup, stretch))
}

test "a piece of exactly the limit is no offcut" {
  expect after_dropping("ply A UD/0 3501..6500") == "A 6000..6500"
}

test "the highest offcuts go first, for as long as the requirements are met" {
  plies =
    "ply A UD/0 5000..6200; ply B BX/0 5000..6300; ply C UD/0 5000..6400; ply D BX/45 5000..6400"
  for (needs, kept) in [
    ("1 at 0 deg over 6000..6200", "A 6000..6200"),
    ("2 at 0 deg over 6000..6200", "A 6000..6200, B 6000..6300"),
    ("1 at 0 deg over 6000..6201", "B 6000..6300"),
    ("1 at 0 deg over 6399..6400", "C 6000..6400"),
    ("1 at 45 deg over 6100..6101", "D 6000..6400"),
  ] {
    expect after_dropping("needs {needs}; {plies}") == kept
  }
}

test "a short piece is brought to the limit, and stays on the blade" {
  layup = sample("shortest 500 mm")
  for (stretch, was, now) in [
    ("4000..6000", "3900..4000", "3500..4000"),
    ("4000..6000", "6000..6001", "6000..6500"),
    ("300..9800", "100..300", "0..500"),
    ("300..9800", "9800..9900", "9500..10000"),
    ("4000..6000", "3900..4001", "3701..4201"),
    ("4000..6000", "5000..5499", "5000..5500"),
    ("0..10000", "100..200", "0..500"),
    ("0..10000", "9800..9900", "9500..10000"),
  ] {
    expect "{lengthened(words.span(was, 10000), layup, words.span(stretch, 10000))}" == now
  }
}

fn meets_requirements(pieces: [Piece], layup: Layup) -> Bool {
  plies = pieces.map(piece => Ply { id: "", kind: piece.kind, span: piece.span })
  is_sound(Layup { ..layup, spacing: 0, plies })
}

// The owner's rules, one offcut and one millimetre at a time.
fn plainly_mended(take pieces: List<Piece>, layup: Layup, stretch: Span) -> List<Piece> {
  for i in reverse 0..pieces.size {
    piece = pieces.remove(i)
    Span { start, end } = piece.span
    is_outside = end <= stretch.start or stretch.end <= start
    is_offcut = is_outside and not piece.is_locked() and end - start < layup.shortest
    if not (is_offcut and meets_requirements(pieces, layup)) { pieces.insert(i, piece) }
  }

  for edit piece in pieces {
    (is_before, is_after) = (piece.span.end <= stretch.start, stretch.end <= piece.span.start)
    if piece.is_locked() { continue }
    for step in 0..layup.shortest - piece.span.size() {
      prefers_tip = is_after or (not is_before and step % 2 == 0)
      if piece.span.start == 0 or (prefers_tip and piece.span.end < length) {
        piece.span.end += 1
      } else {
        piece.span.start -= 1
      }
    }
  }

  pieces
}

test "dropping and lengthening match a plain model" (seed: u64) {
  var rng = random.new(seed)
  layup = schedule.parse(random_schedule(edit rng, true, has_limit: true)).layup
  for _ in 0..4 {
    request = random_request(edit rng)
    stretch = request.stretch
    chosen = recount(layup, stretch, request.count) catch _ { continue }
    expect listed(lengthen(drop_offcuts(chosen, layup, stretch), layup, stretch))
      == listed(plainly_mended(chosen, layup, stretch))
  }
}
