// Small schedules for the tests of every module.
import ./draft { Piece }
import ./layup { Layup }
import ./schedule

// The first six lines of a schedule.
pub fn header(pattern: Str = "UD/0 UD/0 BX/45", spacing: Int = 100) -> Text {
  """
    length 10000 mm
    width 500 mm
    spacing {spacing} mm
    fabric UD 1 mm 2000 g/m2
    fabric BX 0.5 mm 800 g/m2
    pattern {pattern}

    """
}

// Makes a schedule from statements with `; ` between them.
pub fn sample_text(statements: Str, pattern: Str = "UD/0 UD/0 BX/45", spacing: Int = 100) -> Text {
  header(pattern, spacing) + statements.replace("; ", "\n") + "\n"
}

pub fn sample(statements: Str, pattern: Str = "UD/0 UD/0 BX/45", spacing: Int = 100) -> Layup {
  schedule.parse(sample_text(statements, pattern, spacing)).layup
}

// Names each piece by its ply, or by its kind if it's new.
pub fn listed(pieces: [Piece]) -> Text {
  pieces.map(piece => "{piece.original?.id else "{piece.kind}"} {piece.span}").join(", ")
}
