// Small schedules for the tests of every module.
import ./draft { Piece }
import ./layup { Layup }
import ./schedule

pub const example: [u8] = embed "../examples/spar-cap.plies"

const usual_pattern = "UD/0 UD/0 BX/45"
const usual_fabrics = "fabric UD 1 mm 2000 g/m2; fabric BX 0.5 mm 800 g/m2"
pub const light_ud = "fabric UD 1 mm 1000 g/m2"
pub const light_fabrics = "{light_ud}; fabric BX 0.5 mm 500 g/m2"

// The first lines of a schedule. With two fabrics, there are six.
pub fn header(
  pattern: Str = usual_pattern,
  spacing: Int = 100,
  length: Int = 10000,
  fabrics: Str = usual_fabrics,
) -> Text {
  """
    length {length} mm
    width 500 mm
    spacing {spacing} mm
    {fabrics.replace("; ", "\n")}
    pattern {pattern}

    """
}

// Makes a schedule from statements with `; ` between them.
pub fn sample_text(
  statements: Str,
  pattern: Str = usual_pattern,
  spacing: Int = 100,
  length: Int = 10000,
  fabrics: Str = usual_fabrics,
) -> Text {
  header(pattern, spacing, length, fabrics) + statements.replace("; ", "\n") + "\n"
}

// A blade of 30 m.
pub fn long_blade(statements: Str, pattern: Str = "UD/0") -> Text {
  sample_text(statements, pattern, length: 30000, fabrics: light_fabrics)
}

// A schedule whose shortest ply is 500 mm, with one ply from root to tip and then these statements.
pub fn limited(statements: Str) -> Text {
  sample_text("shortest 500 mm; ply P1 UD/0 0..10000; {statements}", "UD/0", fabrics: light_ud)
}

pub fn sample(statements: Str, pattern: Str = usual_pattern, spacing: Int = 100) -> Layup {
  schedule.parse(sample_text(statements, pattern, spacing)).layup
}

// Names each piece by its ply, or by its kind if it's new.
pub fn listed(pieces: [Piece]) -> Text {
  pieces.map(piece => "{piece.original?.ply.id else "{piece.kind}"} {piece.span}").join(", ")
}
