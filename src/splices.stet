// Decides when two plies are one layer, such as the halves of a splice.
//
// They always have to be of one kind and lie end to end. What else parts them depends on who asks:
//
// - `rules.all_fit_across` judges the plies from before the edit by `are_one_layer`, which is the
//   definition in NOTES.md. A ply between the two parts them if it overlaps both, however little.
// - `layers.layer_beside` judges the pieces as they lie midway through an edit, by `are_stacked`. A
//   layer between the two parts them if the later one is stacked on it, wherever the earlier one
//   lies. Two that both run right through the section are never one layer.
// - `recount.were_one_layer` uses `are_one_layer` on the spans from before the edit, but on
//   neighbors from after it, so a ply that was removed parts nothing. Two pieces of one ply are
//   always one layer.
import ./layup { Layup, Ply, Position, Span }

// A plateau is a part of the blade that has no ply end, and is too long to be a step of a stagger.
pub type Splices { plateaus: List<Span> }

// `ends` are those of every ply on the blade.
pub fn Splices.new(ends: [Position], layup: Layup) -> Splices {
  parts = layup.whole().split_at(ends)
  Splices { plateaus: parts.filter(part => part.size() >= 3 * layup.spacing) }
}

// A splice is short beside its plies. Staggering may draw it out, but leaves no plateau in it.
fn Splices.are_end_to_end(self, a: Span, b: Span) -> Bool {
  overlap = a.shared(b) else return true
  shorter = min(a.size(), b.size())
  10 * overlap.size() < shorter
    or (2 * overlap.size() < shorter and not @plateaus.any(plateau => overlap.holds(plateau)))
}

pub fn Splices.are_one_layer(self, lower: Ply, upper: Ply, between: [Ply]) -> Bool {
  lower.kind == upper.kind
    and not between.any(
      ply => ply.span.overlap(lower.span) > 0 and ply.span.overlap(upper.span) > 0
    )
    and @are_end_to_end(lower.span, upper.span)
}

pub fn Splices.are_stacked(self, a: Span, b: Span, section: Span) -> Bool {
  (a.holds(section) and b.holds(section)) or not @are_end_to_end(a, b)
}
