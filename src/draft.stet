// The plies while an edit is being worked out, before new ones have identifiers.
import ./layup { Kind, Layup, Ply, Position, Span, ends_of_spans }

// What was settled for a piece over the whole stretch, before its sections were laid.
pub type Role =
  | across       // It runs right across, and no section may cut it.
  | passed_over  // It's cut back, unless the pattern or a requirement calls for it.

// A ply that was there before, and its index in the ply list. The planner tells plies apart by
// that, since it also works on its own results, whose plies have no identifiers yet.
pub data Original { index: Size, ply: Ply }

// `original` is the ply that it's all or part of, and is none if it was inserted.
// `least_span` is one that tidying has to leave it, such as the one that it was lengthened to.
pub data Piece {
  original: Original?,
  kind: Kind,
  span: Span,
  least_span: Span? = none,
  role: Role? = none,
}

// Each ply as a piece that nothing has changed yet.
pub fn pieces_of(layup: Layup) -> List<Piece> {
  List.filled_by(layup.plies.size, index => {
    ply = layup.plies[index]
    Piece { original: Original { index, ply }, kind: ply.kind, span: ply.span }
  })
}

// The layup as if the pieces were its plies, in the same order and with no identifiers.
pub fn as_layup(pieces: [Piece], layup: Layup) -> Layup {
  plies = pieces.map(piece => {
    Ply { id: "", kind: piece.kind, span: piece.span, is_locked: piece.is_locked() }
  })

  Layup { ..layup, plies }
}

pub fn Piece.is_locked(self) -> Bool { @original?.ply is some(ply) and ply.is_locked }

pub fn Piece.is_short(self, layup: Layup) -> Bool {
  @span.size() < layup.shortest and not @is_locked()
}

// A ply that lay short outside the stretch refuses the edit, so only a cut leaves such a piece.
pub fn Piece.is_offcut(self, layup: Layup, stretch: Span) -> Bool {
  @is_short(layup) and @span.overlap(stretch) == 0
}

// Whether it's unlocked, and touches the span or lies in it.
pub fn Piece.can_extend_across(self, span: Span) -> Bool {
  span.start <= @span.end and @span.start <= span.end and not @is_locked()
}

// Whether it's in the stretch, and is new or was extended from outside.
pub fn Piece.is_added_to(self, stretch: Span) -> Bool {
  @span.overlap(stretch) > 0 and not (@original?.ply is some(ply) and ply.span.overlap(stretch) > 0)
}

// Whether both are pieces of one ply, with no gap between them.
pub fn Piece.meets(self, other: Piece) -> Bool {
  @original is some(original)
    and original.index == other.original?.index
    and @span.start <= other.span.end
    and other.span.start <= @span.end
}

// What a later layout makes of this piece. If that extends it, it may not need its old lengthening.
pub fn Piece.laid_as(self, later: Piece) -> Piece {
  earlier = if @span.holds(later.span) { @least_span } else { none }
  Piece { ..self, span: later.span, least_span: later.least_span else earlier }
}

// Whether it's only what a stagger added outside the stretch, which tidying takes away.
pub fn Piece.is_overhang(self, stretch: Span) -> Bool {
  @span.overlap(stretch) == 0 and @span.overlap(@original?.ply.span else stretch) == 0
}

// The piece without the ends that stick out of the stretch, its original ply and its least span, as
// far as that leaves it long enough. It's none for an overhang.
pub fn Piece.core(self, layup: Layup, stretch: Span) -> Piece? {
  in_stretch = @span.shared(stretch)
  in_original = @span.shared(@original?.ply.span else stretch)
  span = try (in_stretch else in_original)
  least = @span.shared(@least_span else span) else span
  core = Piece { ..self, span: span.hull(in_original else span).hull(least) }
  if not core.is_short(layup) { return core }
  Piece { ..self, span: core.span.grown_to(layup.shortest, @span) }
}

pub fn length_within(pieces: [Piece], span: Span) -> Int {
  pieces.sum(piece => piece.span.overlap(span))
}

pub fn ends_of_pieces(pieces: [Piece]) -> List<Position> {
  ends_of_spans(pieces.map(piece => piece.span))
}
