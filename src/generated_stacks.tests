// Generates stacks on the sample blade, for tests of which plies an edit chooses.
import random
import ./layup { Layup, Ply, Position, Span }
import ./samples { sample, sample_text }
import ./schedule { Schedule }

const kinds: List<Text> = ["UD/0", "BX/45", "BX/-45", "BX/90"]

// A pattern, and plies that either run right through 4000..6000 or lie far from it.
pub fn random_stack(edit rng: random.Rng) -> Schedule {
  pattern = List.filled_by(1 + rng.below(5), _ => copy kinds[rng.below(3)]).join(" ")
  plies = List.filled_by(rng.below(10), i => {
    end = if rng.below(4) == 0 { 100 + 100 * i } else { 10000 - 100 * i }
    "ply P{i} {kinds[rng.below(4)]} 0..{end} {if rng.below(4) == 0 { "locked" } else { "" }}"
  })

  schedule.parse(sample_text(plies.join("; "), pattern))
}

// Replaces a stack's whole plies with one or two on each side of it, and returns those skins.
// They're of any kind, but the inner ones are of a fabric that the cover has.
pub fn add_skins(edit rng: random.Rng, edit layup: Layup) -> (List<Ply>, List<Ply>) {
  outer = List.filled_by(1 + rng.below(2), _ => copy kinds[rng.below(4)])
  alike = kinds.filter(kind => outer.any(other => other.cut('/').0 == kind.cut('/').0))
  inner = List.filled_by(1 + rng.below(2), _ => copy alike[rng.below(alike.size)])
  both = inner + outer
  lines = List.filled_by(both.size, i => "ply S{i} {both[i]} 0..10000 locked")
  skins = sample(lines.join("; ")).plies

  // The patch keeps the skins apart, even if there's no other ply.
  patch = sample("ply patch BX/90 0..2000").plies
  others = layup.plies.filter(ply => ply.span != layup.whole() or not ply.is_locked)
  layup.plies = skins[..inner.size] + others + patch + skins[inner.size..]
  (copy skins[..inner.size], copy skins[inner.size..])
}

// Divides a ply at one or two places in 4000..6000. A joint overlaps, is butted or may be left
// open.
pub fn in_pieces(edit rng: random.Rng, ply: Ply, may_be_open: Bool) -> List<Ply> {
  joints: List<Position> = [4200 + rng.below(500), 5300 + rng.below(500)]
  ply.span.split_at(joints.filter(_ => rng.below(2) == 0)).map(span => {
    shift = if span.start == 0 {
      0
    } else {
      50 * (rng.below(if may_be_open { 3 } else { 2 }) - 1)
    }

    Ply { ..ply, id: "{ply.id}-{span.start}", span: Span { ..span, start: span.start + shift } }
  })
}
