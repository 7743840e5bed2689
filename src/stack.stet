// Chooses the stack of pieces that runs across one section, by inserting and cutting as the pattern
// says.
import ./draft { Original, Piece, pieces_of }
import ./layers { Layer, starting_layers }
import ./layup { Direction, Kind, Layup, Pattern, Span }
import ./pattern { Insertion, gaps_without_each, next_insertion }
import ./sections { Section }

// A requirement calls for more plies in a direction that the pattern doesn't have.
pub data NotInPattern { direction: Direction }

// The pieces that are to run across a section, from the mold upward.
type Stack { indexes: List<Size>, kinds: List<Kind> }

// Takes one piece from each layer. If splices carry a layer right through the section, that piece
// is extended, so that it isn't taken for a ply that ends there.
fn start_stack(edit pieces: List<Piece>, layers: [Layer], span: Span) -> Stack {
  var stack = Stack { indexes: [], kinds: [] }
  for layer in layers {
    index = layer.main_piece(span)
    if layer.covers(span) { pieces[index].span = pieces[index].span.hull(span) }
    stack.add(index, layer.kind)
  }

  stack
}

fn Stack.add(edit self, index: Size, kind: Kind) {
  level = @indexes.partition_point(other => other < index)
  @indexes.insert(level, index)
  @kinds.insert(level, kind)
}

fn Stack.remove(edit self, level: Size) {
  _ = @indexes.remove(level)
  _ = @kinds.remove(level)
}

// With nothing in the section to follow, a ply goes above the pattern's plies elsewhere, or else
// directly beneath the cover. With no cover, it goes beneath the top ply, unless that's the one
// against the mold.
fn first_place(pieces: [Piece], stack: Stack, pattern: Pattern) -> Size {
  if pieces.find_last_where(piece => pattern.has(piece.kind)) is some(i) { return i + 1 }
  if pieces.find_where(piece => piece.kind.skin == :cover) is some(i) { return i }
  if stack.indexes.last() is some(top) and top > 0 { top } else { pieces.size }
}

// A ply that isn't in the stack, but touches the section or lies in it, is extended if it has the
// right kind and place, since a new one there would need a splice.
fn insert(
  edit pieces: List<Piece>,
  edit stack: Stack,
  pattern: Pattern,
  insertion: Insertion,
  span: Span,
) {
  (lowest, highest) = match insertion.above {
    some(i) => (stack.indexes[i] + 1, stack.indexes.get(i + 1) else pieces.size)
    none => (0, pieces.size)
  }

  for i in lowest..highest {
    edit piece = pieces[i]
    if piece.can_extend_across(span) and piece.kind == insertion.kind {
      piece.span = piece.span.hull(span)
      return stack.add(i, insertion.kind)
    }
  }

  place = if insertion.above is not none { lowest } else { first_place(pieces, stack, pattern) }
  pieces.insert(place, Piece { original: none, kind: insertion.kind, span })
  for edit index in stack.indexes {
    if index >= place { index += 1 }
  }

  stack.add(place, insertion.kind)
}

// Inserts plies until there are at least `count`, and no direction is short.
fn fill(
  edit pieces: List<Piece>,
  edit stack: Stack,
  pattern: Pattern,
  section: Section,
  count: Int,
) {
  loop {
    spare = section.spare(stack.kinds)
    short = spare.filter_map((direction, extra) => if extra < 0 { direction } else { none })
    missing = spare.values().sum(extra => max(-extra, 0))
    has_room = stack.kinds.size + missing < count
    if short.is_empty() and not has_room { return }

    insertion = next_insertion(pattern, stack.kinds, kind => has_room or short.has(kind.direction))
      else fail NotInPattern { direction: short[0] }
    insert(edit pieces, edit stack, pattern, insertion, section.span)
  }
}

// Returns the level of the piece to cut next. Those that would only be carried on into the section
// go first, then those that end inside it, and kinds that the pattern doesn't name go last. Then
// it's whichever leaves the fewest gaps in the pattern, then the shortest, and then the highest.
fn choose_cut(pieces: [Piece], pattern: Pattern, stack: Stack, section: Section) -> Size {
  spare = section.spare(stack.kinds)
  gaps = gaps_without_each(pattern, stack.kinds)
  candidates = List.filled_by(stack.kinds.size, level => level).filter(level => {
    piece = pieces[stack.indexes[level]]
    is_needed = spare.get(piece.kind.direction) is some(extra) and extra <= 0
    not is_needed
      and piece.role != :across
      and not (piece.original?.ply is some(ply) and section.must_keep(ply))
  })

  chosen = candidates.min_by(level => {
    piece = pieces[stack.indexes[level]]
    overlap = piece.span.overlap(section.span)
    reach = (overlap > 0, overlap == section.span.size())
    (reach, not pattern.has(piece.kind), gaps[level], overlap, -level)
  })

  chosen else panic("a section's needs fit in the count, so some ply is spare")
}

// Takes pieces out of the stack until there are at most `count`, and returns their indexes in turn.
fn cut_down(
  pieces: [Piece],
  edit stack: Stack,
  pattern: Pattern,
  section: Section,
  count: Int,
) -> List<Size> {
  var cut = List<Size>()
  while stack.indexes.size > count {
    level = choose_cut(pieces, pattern, stack, section)
    cut.push(stack.indexes[level])
    stack.remove(level)
  }

  cut
}

// Runs the stack's pieces across the span, and cuts all others out of it. This leaves locked plies
// as they are, since none of them ends inside a section.
fn lay(pieces: [Piece], stack: Stack, span: Span) -> List<Piece> {
  kept = Set.of(stack.indexes)
  var laid = List<Piece>()
  for i, piece in pieces {
    if kept.has(i) {
      role = if piece.role == :passed_over { none } else { piece.role }
      laid.push(Piece { ..piece, span: piece.span.hull(span), role })
    } else {
      for left in piece.span.without(span) { laid.push(Piece { ..piece, span: left }) }
    }
  }

  laid
}

// Gives the section exactly `count` plies from end to end.
pub fn level_section(edit pieces: List<Piece>, layup: Layup, section: Section, count: Int) {
  layers = starting_layers(pieces, layup, section, count)
  var stack = start_stack(edit pieces, layers, section.span)
  fill(edit pieces, edit stack, layup.pattern, section, count)
  _ = cut_down(pieces, edit stack, layup.pattern, section, count)
  pieces = lay(pieces, stack, section.span)
}

// The old, unlocked plies that this section would use if all of these layers reached it.
// Those that it would keep come first, and then the rest, ending with the first that it would cut.
pub fn preferred_plies(
  layers: [Layer],
  layup: Layup,
  section: Section,
  count: Int,
) -> List<Original> {
  (pattern, stretch) = (layup.pattern, section.stretch)
  var pieces = pieces_of(layup)
  var stack = start_stack(edit pieces, layers, stretch)

  // Filling is slow, and only shows which other old plies the pattern calls for. Each section makes
  // up its own needs when it's laid.
  used = stack.indexes.count(index => not pieces[index].is_locked())
  if used < pieces.count(piece => piece.can_extend_across(stretch)) {
    whole = Section { ..section, span: stretch, needs: Map() }
    fill(edit pieces, edit stack, pattern, whole, count)
  }

  cut = cut_down(pieces, edit stack, pattern, section, count)
  (stack.indexes + cut.reversed())
    .filter_map(index => copy pieces[index].original)
    .filter(original => not original.ply.is_locked)
}
