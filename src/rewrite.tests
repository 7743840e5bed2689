import ./layup { Span }
import ./plan { Request }
import ./planner { plan_set }
import ./samples { header }

// Sets the count over 4000..6000.
fn edited(text: Str, count: Size) -> Text {
  parsed = schedule.parse(text)
  apply(parsed, plan_set(parsed, Request { stretch: Span { start: 4000, end: 6000 }, count }))
}

const annotated = """
  # Load carrying
    ply P8   UD/0   0..10000      # keep dry
    ply P9   UD/0   4500..5000    # patch
  # Cover
    ply S    BX/90  0..10000      locked

  note thickness at 5000 =  1.5 mm   # at the web
  note weight = ?       kg

  """

test "new plies line up with the others, and only wrong notes are rewritten" {
  expect edited(header() + annotated, 4) == header() + """
    # Load carrying
      ply P8   UD/0   0..10000      # keep dry
      ply P9   UD/0   3900..6100    # patch
      ply P10  BX/45  4000..6000
    # Cover
      ply S    BX/90  0..10000      locked

    note thickness at 5000 =  3.000 mm   # at the web
    note weight = 17.000  kg

    """
}

test "a removed ply stays as a comment, and a split one says where it came from" {
  expect edited(header() + annotated, 1) == header() + """
    # Load carrying
      ply P8   UD/0   0..4000       # keep dry
      ply P10  UD/0   6000..10000  # split from P8
    # removed:   ply P9   UD/0   4500..5000    # patch
    # Cover
      ply S    BX/90  0..10000      locked

    note thickness at 5000 =  0.500 mm   # at the web
    note weight = 12.000  kg

    """
}

test "line endings, tabs and a byte-order mark are kept" {
  start = byte_order_mark + header().replace("\n", "\r\n")
  expect edited(start + "ply\tA\tUD/0\t0..9000", 2)
    == start + "ply\tA\tUD/0\t0..9000\r\nply\tP1\tUD/0\t4000..6000\r\n"
  expect edited(start + "ply A UD/0 0..5000", 1) == start + "ply A UD/0 0..6000"
}

test "the first ply of an empty schedule goes at the end" {
  expect edited(header(), 1) == header() + "ply P1 UD/0 4000..6000\n"
}
