// Groups the pieces in a section into layers, and picks the layers to start its stack from.
import ./draft { Piece, ends_of_pieces }
import ./layup { Kind, Layup, Pattern, Span }
import ./pattern { gaps_in }
import ./sections { Section }
import ./splices { Splices }

// A piece of a layer, by its index. It's carried on if it stops where the section before this one
// does, and so has no length here yet.
pub data Member { index: Size, span: Span, is_carried_on: Bool }
pub type Members = List<Member> where it.size > 0

// Its members go from the mold upward.
pub data Layer { kind: Kind, members: Members }

fn Layer.has(self, position: Int) -> Bool { @members.any(member => member.span.has(position)) }

pub fn Layer.covers(self, span: Span) -> Bool {
  span.split_at(@members.map(member => member.span.end)).all(part => @has(part.start))
}

// The index of the piece that stands for the layer: one that runs through the span, or else one
// that's in it already. Taking the lowest keeps layers in their order.
pub fn Layer.main_piece(self, span: Span) -> Size {
  main = @members.min_by(member => (not member.span.holds(span), member.is_carried_on))
  (main else panic("a layer has a member")).index
}

// A piece that's carried on is given the section's first millimetre. So it counts as a layer that's
// there at the start, and is extended before a new ply is inserted, which would need a splice.
fn members_in(pieces: [Piece], section: Section) -> List<Member> {
  var members = List<Member>()
  for index, piece in pieces {
    is_carried_on =
      not section.is_first() and piece.span.end == section.span.start and not piece.is_locked()
    span = if is_carried_on { Span { ..piece.span, end: piece.span.end + 1 } } else { piece.span }
    if span.overlap(section.span) > 0 { members.push(Member { index, span, is_carried_on }) }
  }

  members
}

// The lowest layer of the piece's kind that's above everything that the piece lies on.
fn layer_beside(layers: [Layer], piece: Piece, section: Span, splices: Splices) -> Size? {
  var lowest: Size? = none
  for level, layer in reverse layers {
    if layer.members.any(member => splices.are_stacked(member.span, piece.span, section)) { break }
    if layer.kind == piece.kind { lowest = level }
  }

  lowest
}

// Two plies stay separate layers if their direction would otherwise be short.
pub fn all_layers(pieces: [Piece], layup: Layup, section: Section) -> List<Layer> {
  splices = Splices(ends_of_pieces(pieces), layup)
  present = members_in(pieces, section)
  var spare = section.spare(present.map(member => copy pieces[member.index].kind))
  var layers = List<Layer>()
  for member in present {
    piece = pieces[member.index]
    is_needed = spare.get(piece.kind.direction) is some(extra) and extra <= 0
    beside = layer_beside(layers, piece, section.span, splices)
    if is_needed or (beside is none and piece.role != :passed_over) {
      layers.push(Layer { kind: piece.kind, members: [member] })
    } else {
      if beside is some(level) { layers[level].members.push(member) }
      if edit spare.get(piece.kind.direction) is some(extra) { extra -= 1 }
    }
  }

  layers
}

// Takes each piece for a layer of its own.
pub fn separate_layers(pieces: [Piece], section: Section) -> List<Layer> {
  members_in(pieces, section)
    .map(member => Layer { kind: pieces[member.index].kind, members: [member] })
}

// The layers at the thickest place, and any that the pattern doesn't name. Returns none if another
// place has more plies of some kind.
pub fn thickest_stack(layers: [Layer], pattern: Pattern, span: Span) -> List<Layer>? {
  starts = layers.flat_map(layer => layer.members.map(member => member.span.start))
  places = span.split_at(starts).map(part => part.start)
  thickest = places.max_by(
    place => layers.count(layer => layer.has(place) and pattern.has(layer.kind))
  ) else panic("a span has a part")
  stack = layers.filter(layer => layer.has(thickest) or not pattern.has(layer.kind))
  for kind in pattern {
    alike = layers.filter(layer => layer.kind == kind)
    most = alike.count(layer => layer.has(thickest))
    if most < alike.size and places.any(place => alike.count(layer => layer.has(place)) > most) {
      return none
    }
  }

  stack
}

// Layers from different places may skip slots of the pattern once they're brought together, or be
// too many. Then it's better to start from a stack that the blade really has.
pub fn best_start(layers: [Layer], pattern: Pattern, span: Span, count: Int) -> List<Layer> {
  stack = thickest_stack(layers, pattern, span) else return layers
  gaps = gaps_in(pattern, layers.map(layer => copy layer.kind))
  own_gaps = gaps_in(pattern, stack.map(layer => copy layer.kind))
  if own_gaps < gaps or (own_gaps == gaps and layers.size > count) { stack } else { layers }
}

pub fn starting_layers(pieces: [Piece], layup: Layup, section: Section, count: Int) -> List<Layer> {
  best_start(all_layers(pieces, layup, section), layup.pattern, section.span, count)
}
