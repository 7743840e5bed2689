// The thickness and weight notes in a schedule, and the values that they should have.
import ./layup { Layup, Ply, Position, Span }
import ./rules { covers }

// Millimetres or kilograms, to the micrometre or the gram.
pub type Measure = Decimal(3)

pub type Subject = thickness(at: Position) | weight(over: Span?)

pub Subject is Shown {
  fn text(self) -> Text {
    match self {
      :thickness(position) => "thickness at {position}"
      :weight(some(span)) => "weight over {span}"
      :weight(none) => "weight"
    }
  }
}

pub fn Subject.unit(self) -> Str {
  match self {
    :thickness(_) => "mm"
    :weight(_) => "kg"
  }
}

// `written` is a number as it stands in the file, or `?`.
pub data Note { line: Size, subject: Subject, written: Text }

// A note whose written value isn't the true one.
pub data Correction { note: Note, value: Measure }

// The stack's thickness at a position. At the tip, it's that of the plies that reach the tip.
pub spec fn micrometres_at(layup: Layup, position: Int) -> Int {
  layup.plies.sum(ply => {
    is_there = if position == layup.length {
      covers(ply, position - 1)
    } else {
      covers(ply, position)
    }

    if is_there { ply.kind.fabric.thickness.units } else { 0 }
  })
}

spec fn length_in(ply: Ply, start: Int, end: Int) -> Int {
  range_list(start, end).count(position => covers(ply, position))
}

// A square millimetre of fabric weighs as many micrograms as a square metre does grams.
spec fn micrograms_over(layup: Layup, start: Int, end: Int) -> Int {
  layup.plies.sum(
    ply => length_in(ply, start, end) * layup.width * ply.kind.fabric.grams_per_square_metre
  )
}

// Half a gram rounds up.
pub spec fn is_weight(layup: Layup, start: Int, end: Int, grams: Int) -> Bool {
  -500_000 <= micrograms_over(layup, start, end) - grams * 1_000_000 < 500_000
}

spec fn is_right(layup: Layup, subject: Subject, value: Measure) -> Bool {
  match subject {
    :thickness(position) => value.units == micrometres_at(layup, position)
    :weight(some(span)) => is_weight(layup, span.start, span.end, value.units)
    :weight(none) => is_weight(layup, 0, layup.length, value.units)
  }
}

spec fn is_true(note: Note, layup: Layup) -> Bool {
  Measure.read(note.written) is some(value) and is_right(layup, note.subject, value)
}

pub spec fn notes_hold(notes: [Note], layup: Layup) -> Bool {
  every note in notes { is_true(note, layup) }
}

proof fn length_is_overlap(ply: Ply, start: Int, end: Int) {
  require start <= end
  claim length_in(ply, start, end) == max(min(ply.span.end, end) - max(ply.span.start, start), 0)
}

pub fn thickness_at(layup: Layup, position: Position) -> Measure {
  claim result.units == micrometres_at(layup, position)

  // No ply includes its own end, so the tip takes the thickness just inside it.
  inside = if position == layup.length { position - 1 } else { position }
  plies = layup.plies.filter(ply => ply.span.has(inside))
  Measure.units(plies.sum(ply => ply.kind.fabric.thickness.units))
}

// Adds up exactly, and rounds once, to the nearest gram.
pub fn weight_over(layup: Layup, span: Span) -> Measure {
  claim is_weight(layup, span.start, span.end, result.units)

  prove every ply in layup.plies {
    length_in(ply, span.start, span.end) == ply.span.overlap(span)
  } by {
    length_is_overlap(ply, span.start, span.end)
  }

  var micrograms: i128 = 0
  for ply in layup.plies {
    micrograms += ply.span.overlap(span) * layup.width * ply.kind.fabric.grams_per_square_metre
  }

  Measure.units(Int((micrograms + 500_000) / 1_000_000))
}

fn Subject.value(self, layup: Layup) -> Measure {
  claim is_right(layup, self, result)

  match self {
    :thickness(position) => thickness_at(layup, position)
    :weight(span) => weight_over(layup, span else layup.whole())
  }
}

pub fn corrections(notes: [Note], layup: Layup) -> List<Correction> {
  claim result.is_empty() == notes_hold(notes, layup)
  claim every note in notes {
    is_true(note, layup) or result.any(correction => correction.note == note)
  }

  claim every correction in result {
    notes.has(correction.note)
      and not is_true(correction.note, layup)
      and is_right(layup, correction.note.subject, correction.value)
  }

  notes
    .map(note => Correction { note, value: note.subject.value(layup) })
    .filter(correction => Measure.read(correction.note.written) != correction.value)
}
