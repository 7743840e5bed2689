import ./samples { sample, sample_text }
import ./schedule

const two_plies = "ply A UD/0 0..10000; ply B BX/45 2000..5000"

test "thickness adds up the plies at a position, including the root and the tip" {
  layup = sample(two_plies)
  thicknesses = [0, 1999, 2000, 4999, 5000, 10000].map(position => thickness_at(layup, position))
  expect "{thicknesses}" == "[1.000, 1.000, 1.500, 1.500, 1.000, 1.000]"
}

test "weight is each ply's area in the span times its fabric's weight" {
  layup = sample(two_plies)
  expect weight_over(layup, layup.whole()) == 11.2  // 5 m2 at 2 kg, and 1.5 m2 at 0.8 kg
  expect weight_over(layup, Span { start: 4000, end: 6000 }) == 2.4
}

test "weight is rounded once, and not for each ply" {
  layup = sample("ply A BX/0 0..1; ply B BX/0 0..1")  // 0.4 g each
  expect weight_over(layup, layup.whole()) == 0.001
}

test "half a gram rounds up" {
  layup = sample("fabric X 1 mm 1000 g/m2; fabric Y 1 mm 999 g/m2; ply A X/0 0..1; ply B Y/0 1..2")
  expect weight_over(layup, Span { start: 0, end: 1 }) == 0.001
  expect weight_over(layup, Span { start: 1, end: 2 }) == 0
}

test "the heaviest plies don't overflow" {
  var layup = sample("fabric X 1000000 mm 1000000 g/m2; ply A X/0 0..1")
  layup.length = 1_000_000
  layup.width = 1_000_000
  layup.plies[0].span = layup.whole()
  layup.plies = List.filled(100, layup.plies[0])
  expect weight_over(layup, layup.whole()) == 100_000_000_000
}

test "only wrong and unknown values are corrected" {
  parsed = schedule.parse(
    sample_text(
      "{two_plies}; note thickness at 3000 = 1.5 mm; note thickness at 0 = 1.5 mm; "
        + "note weight = ? kg; note weight over 0..1000 = 1.000 kg"
    )
  )
  found = corrections(parsed.notes, parsed.layup)
  expect found.map(correction => "{correction.note.subject}: {correction.value}")
    == ["thickness at 0: 1.000", "weight: 11.200"]
}
