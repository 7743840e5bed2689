// Finds the layers in a section. Plies of one kind that lie end to end are one layer, such as the
// halves of a splice, or what's left of a ply that was cut.
import ./draft { Piece, ends_of_pieces }
import ./layup { Kind, Layup, Pattern, Span }
import ./pattern { gaps_in }
import ./rules { all_fit_across }
import ./sections { Section }
import ./splices { Splices }

// A piece that's carried on from the section before counts as reaching a millimetre into this one.
type Member { index: Size, span: Span, is_carried_on: Bool }
type Members = List<Member> where it.size > 0

// Its members are pieces, from the mold upward.
pub type Layer { pub readonly kind: Kind, members: Members }

fn Layer.has(self, position: Int) -> Bool { @members.any(member => member.span.has(position)) }

pub fn Layer.covers(self, span: Span) -> Bool {
  span.split_at(@members.map(member => member.span.end)).all(part => @has(part.start))
}

// The index of the piece that stands for the layer: one that runs through the span, or else one
// that's in it already. Taking the lowest keeps layers in their order.
pub fn Layer.main_piece(self, span: Span) -> Size {
  main = @members.min_by(member => (not member.span.holds(span), member.is_carried_on))
  (main else panic("a layer has a member")).index
}

fn members_in(pieces: [Piece], section: Section) -> List<Member> {
  var members = List<Member>()
  for index, piece in pieces {
    is_carried_on =
      not section.is_first() and piece.span.end == section.span.start and not piece.is_locked()
    span = if is_carried_on { Span { ..piece.span, end: piece.span.end + 1 } } else { piece.span }
    if span.overlap(section.span) > 0 { members.push(Member { index, span, is_carried_on }) }
  }

  members
}

// The lowest layer of the piece's kind that's above everything that the piece lies on.
fn layer_beside(layers: [Layer], piece: Piece, section: Span, splices: Splices) -> Size? {
  var lowest: Size? = none
  for level, layer in reverse layers {
    if layer.members.any(member => splices.are_stacked(member.span, piece.span, section)) { break }
    if layer.kind == piece.kind { lowest = level }
  }

  lowest
}

// Two plies stay separate layers if their direction would otherwise be short.
fn all_layers(pieces: [Piece], layup: Layup, section: Section) -> List<Layer> {
  splices = Splices(ends_of_pieces(pieces), layup)
  present = members_in(pieces, section)
  var spare = section.spare(present.map(member => copy pieces[member.index].kind))
  var layers = List<Layer>()
  for member in present {
    piece = pieces[member.index]
    is_needed = spare.get(piece.kind.direction) is some(extra) and extra <= 0
    beside = layer_beside(layers, piece, section.span, splices)
    if is_needed or (beside is none and piece.role != :passed_over) {
      layers.push(Layer { kind: piece.kind, members: [member] })
    } else {
      if beside is some(level) { layers[level].members.push(member) }
      if edit spare.get(piece.kind.direction) is some(extra) { extra -= 1 }
    }
  }

  layers
}

// The layers at the thickest place, and any that the pattern doesn't name. Returns none if another
// place has more plies of some kind.
fn thickest_stack(layers: [Layer], pattern: Pattern, span: Span) -> List<Layer>? {
  starts = layers.flat_map(layer => layer.members.map(member => member.span.start))
  places = span.split_at(starts).map(part => part.start)
  thickest = places.max_by(
    place => layers.count(layer => layer.has(place) and pattern.has(layer.kind))
  ) else panic("a span has a part")
  stack = layers.filter(layer => layer.has(thickest) or not pattern.has(layer.kind))
  for kind in pattern {
    alike = layers.filter(layer => layer.kind == kind)
    most = alike.count(layer => layer.has(thickest))
    if most < alike.size and places.any(place => alike.count(layer => layer.has(place)) > most) {
      return none
    }
  }

  stack
}

// Layers from different places may skip slots of the pattern once they're brought together, or be
// too many. Then it's better to start from a stack that the blade really has.
fn best_start(layers: [Layer], pattern: Pattern, span: Span, count: Int) -> List<Layer> {
  stack = thickest_stack(layers, pattern, span) else return layers
  gaps = gaps_in(pattern, layers.map(layer => copy layer.kind))
  own_gaps = gaps_in(pattern, stack.map(layer => copy layer.kind))
  if own_gaps < gaps or (own_gaps == gaps and layers.size > count) { stack } else { layers }
}

pub fn starting_layers(pieces: [Piece], layup: Layup, section: Section, count: Int) -> List<Layer> {
  best_start(all_layers(pieces, layup, section), layup.pattern, section.span, count)
}

// The stretch's layers as if this section's locked plies ran right across it, and there were no
// others. A piece that's spliced to one of those doesn't count again.
fn with_locks_of(layers: [Layer], pieces: [Piece], section: Section) -> List<Layer> {
  var parted = List<Layer>()
  for layer in layers {
    locked = layer.members.filter(member => {
      pieces[member.index].is_locked() and member.span.holds(section.span)
    })

    for member in locked {
      parted.push(Layer { kind: layer.kind, members: [Member { ..member, span: section.stretch }] })
    }

    members = layer.members.filter(member => {
      is_spliced = locked.any(other => layer.covers(member.span.hull(other.span)))
      not pieces[member.index].is_locked()
        and (member.span.holds(section.stretch) or not is_spliced)
    })

    if not members.is_empty() { parted.push(Layer { kind: layer.kind, members }) }
  }

  parted.sorted_by(layer => layer.members[0].index)
}

// `passed_over` has the identifiers of the plies that are cut back unless they're called for.
pub data Start { layers: List<Layer>, passed_over: Set<Text> }

// The layers to start from over the whole stretch, beside this section's locked plies.
pub fn start_across(layup: Layup, section: Section, count: Int) -> Start {
  (pattern, stretch) = (layup.pattern, section.stretch)
  pieces = layup.plies.map(Piece.of)
  whole = Section { ..section, span: stretch }
  found = if all_fit_across(layup, stretch, count) {
    members_in(pieces, whole)
      .map(member => Layer { kind: pieces[member.index].kind, members: [member] })
  } else {
    all_layers(pieces, layup, whole)
  }

  // A thickest place has to stand out with the locked plies where they really lie, too.
  layers = with_locks_of(found, pieces, section)
  has_thickest = thickest_stack(found, pattern, stretch) is not none
  starting = if has_thickest { best_start(layers, pattern, stretch, count) } else { copy layers }

  // A layer that this section has no room for may still be of use in another.
  usable = if starting.size < count { starting[..] } else { layers[..] }
  mains = Set.of(usable.map(layer => layer.main_piece(stretch)))
  indexes = layers.flat_map(layer => layer.members.map(member => member.index))
  ids = indexes.filter(index => not mains.has(index)).map(index => copy layup.plies[index].id)
  Start { layers: starting, passed_over: Set.of(ids) }
}
