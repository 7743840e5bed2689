import ./plan { Request }
import ./samples { sample_text }

fn listing(statements: Str, count: Size) -> Text {
  before = schedule.parse(sample_text(statements))
  stretch = Span { start: 4000, end: 6000 }
  list(before, plan.make(before, Request { stretch, count }), stretch)
}

test "added plies are listed with the counts and notes that they change" {
  plies = "ply P1 UD/0 0..9000; ply P2 UD/0 0..5000"
  expect listing("{plies}; note thickness at 0 = 2 mm; note thickness at 5000 = 1 mm", 3) == """
    Plies
      extend  P2  UD/0   0..6100     was 0..5000
      insert  P3  BX/45  4000..6000  above P2
    Ply count
      4000..5000  2 -> 3
      5000..6000  1 -> 3
      6000..6100  1 -> 2
    Notes
      thickness at 5000  1 -> 2.500 mm
    Weight: 14.000 -> 15.900 kg

    """
}

test "plies that are cut, shifted and removed are listed" {
  expect listing("ply P1 UD/0 0..9000; ply P2 UD/0 4500..5000; ply P3 UD/0 5500..6050", 0) == """
    Plies
      shorten  P1  UD/0  0..4000     was 0..9000
      split    P4  UD/0  5900..9000  from P1
      shift    P3  UD/0  6000..6100  was 5500..6050
      remove   P2  UD/0  4500..5000
    Ply count
      4000..4500  1 -> 0
      4500..5000  2 -> 0
      5000..5500  1 -> 0
      5500..5900  2 -> 0
      5900..6000  2 -> 1
      6050..6100  1 -> 2
    Weight: 10.050 -> 7.200 kg

    """
}
