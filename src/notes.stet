// The thickness and weight notes in a schedule, and the values that they should have.
import ./layup { Layup, Position, Span }

// Millimetres or kilograms, to the micrometre or the gram.
pub type Measure = Decimal(3)

pub type Subject = thickness(at: Position) | weight(over: Span?)

pub Subject is Shown {
  fn text(self) -> Text {
    match self {
      :thickness(position) => "thickness at {position}"
      :weight(some(span)) => "weight over {span}"
      :weight(none) => "weight"
    }
  }
}

pub fn Subject.unit(self) -> Str {
  match self {
    :thickness(_) => "mm"
    :weight(_) => "kg"
  }
}

// `written` is a number as it stands in the file, or `?`.
pub data Note { line: Size, subject: Subject, written: Text }

// A note whose written value isn't the true one.
pub data Correction { note: Note, value: Measure }

pub fn thickness_at(layup: Layup, position: Position) -> Measure {
  // No ply includes its own end, so the tip takes the thickness just inside it.
  inside = if position == layup.length { position - 1 } else { position }
  plies = layup.plies.filter(ply => ply.span.has(inside))
  Measure.units(plies.sum(ply => ply.kind.fabric.thickness.units))
}

// Adds up exactly, and rounds once, to the nearest gram.
pub fn weight_over(layup: Layup, span: Span) -> Measure {
  var micrograms: i128 = 0
  for ply in layup.plies {
    micrograms += ply.span.overlap(span) * layup.width * ply.kind.fabric.grams_per_square_metre
  }

  Measure.units(Int((micrograms + 500_000) / 1_000_000))
}

fn Subject.value(self, layup: Layup) -> Measure {
  match self {
    :thickness(position) => thickness_at(layup, position)
    :weight(span) => weight_over(layup, span else layup.whole())
  }
}

pub fn corrections(notes: [Note], layup: Layup) -> List<Correction> {
  notes
    .map(note => Correction { note, value: note.subject.value(layup) })
    .filter(correction => Measure.read(correction.note.written) != correction.value)
}
