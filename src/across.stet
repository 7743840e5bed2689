// Finds the plies to extend right across the stretch before any is inserted.
//
// Sections are laid one at a time, and can't see the plies that lie beyond them. So laying them is
// at first only a trial. If that has new plies where old ones had room, they're laid again with
// those already extended.
import ./draft { Original, Piece, Role, pieces_of }
import ./layers { Layer, Member, all_layers, best_start, separate_layers, thickest_stack }
import ./layup { Direction, Layup, Span, count_at }
import ./rules { all_fit_across }
import ./sections { Section }
import ./stack { preferred_plies }

// The stretch's layers as if this section's locked plies ran right across it, and there were no
// others. A piece that's spliced to one of those doesn't count again.
fn with_locks_of(layers: [Layer], pieces: [Piece], section: Section) -> List<Layer> {
  var parted = List<Layer>()
  for layer in layers {
    locked = layer.members.filter(member => {
      pieces[member.index].is_locked() and member.span.holds(section.span)
    })

    for member in locked {
      parted.push(Layer { kind: layer.kind, members: [Member { ..member, span: section.stretch }] })
    }

    members = layer.members.filter(member => {
      is_spliced = locked.any(other => layer.covers(member.span.hull(other.span)))
      not pieces[member.index].is_locked()
        and (member.span.holds(section.stretch) or not is_spliced)
    })

    if not members.is_empty() { parted.push(Layer { kind: layer.kind, members }) }
  }

  parted.sorted_by(layer => layer.members[0].index)
}

// `roles` says which plies are passed over, by their indexes.
type Start { layers: List<Layer>, roles: Map<Size, Role> }

// The layers to start from over the whole stretch, beside this section's locked plies.
fn start_across(layup: Layup, section: Section, count: Int) -> Start {
  (pattern, stretch) = (layup.pattern, section.stretch)
  pieces = pieces_of(layup)
  whole = Section { ..section, span: stretch }
  found = if all_fit_across(layup, stretch, count) {
    separate_layers(pieces, whole)
  } else {
    all_layers(pieces, layup, whole)
  }

  // A thickest place has to stand out with the locked plies where they really lie, too.
  layers = with_locks_of(found, pieces, section)
  has_thickest = thickest_stack(found, pattern, stretch) is not none
  starting = if has_thickest { best_start(layers, pattern, stretch, count) } else { copy layers }

  // A layer that this section has no room for may still be of use in another.
  usable = if starting.size < count { starting[..] } else { layers[..] }
  mains = Set.of(usable.map(layer => layer.main_piece(stretch)))
  indexes = layers.flat_map(layer => layer.members.map(member => member.index))
  others = indexes.filter(index => not mains.has(index))
  roles = Map.of(others, index => (index, Role.passed_over))
  Start { layers: starting, roles }
}

// What a section has left for plies to run across it, beside those that it must keep.
type Room {
  reserved: Map<Direction, Int>,  // places for the directions that it needs
  free: Int,                      // places for any direction
  settled: Set<Size>,             // the plies of the stretch's layers that the trial has here
  vacant: Int,                    // how many others can come in without displacing one of those
}

fn Room.new(
  section: Section,
  trial: [Piece],
  layup: Layup,
  roles: Map<Size, Role>,
  count: Int,
) -> Room {
  kept = layup.plies.filter(ply => section.must_keep(ply) and ply.span.holds(section.span))
  spare = section.spare(kept.map(ply => copy ply.kind))

  // An edit that has to cut plies anyway may displace any of them.
  settled = trial
    .filter(
      piece => section.only_adds
        and piece.span.holds(section.span)
        and not piece.is_added_to(section.stretch)
    )
    .filter_map(piece => piece.original?.index)
    .filter(index => roles.get(index) != :passed_over)
  Room {
    reserved: Map.of_pairs(spare.map((direction, extra) => (direction, -extra))),
    free: count - section.fewest_plies(),
    settled: Set.of(settled),
    vacant: count - settled.size,
  }
}

fn Room.admits(self, original: Original) -> Bool {
  (@free > 0 or (@reserved.get(original.ply.kind.direction) is some(left) and left > 0))
    and (@vacant > 0 or @settled.has(original.index))
}

fn Room.add(edit self, original: Original) {
  if edit @reserved.get(original.ply.kind.direction) is some(left) and left > 0 {
    left -= 1
  } else {
    @free -= 1
  }

  if not @settled.has(original.index) { @vacant -= 1 }
}

// Takes the plies in turn, and keeps each that every section still has room for.
fn with_room(candidates: [Original], take rooms: List<Room>) -> List<Original> {
  var kept = List<Original>()
  for original in candidates {
    if not rooms.all(room => room.admits(original)) { continue }
    for edit room in rooms { room.add(original) }
    kept.push(original)
  }

  kept
}

// Whether the trial runs fewer plies across than were chosen, or has room for another of
// them that lay in the stretch. Otherwise its own choice does just as well.
fn misses_any(across: [Original], chosen: [Original], rooms: List<Room>, stretch: Span) -> Bool {
  inside = across.filter(original => original.ply.is_unlocked_in(stretch))
  missed =
    chosen.filter(original => original.ply.is_unlocked_in(stretch) and not across.has(original))
  across.size < chosen.size or with_room(inside + missed, rooms).size > inside.size
}

// Returns the pieces to start again from, or none if the trial can stand.
pub fn extend_first(trial: [Piece], layup: Layup, sections: [Section], count: Int) -> List<Piece>? {
  stretch = sections[0].stretch
  if not trial.any(piece => piece.is_added_to(stretch)) { return none }
  locked = layup.locked_plies()
  has_locked_end = locked.any(ply => 0 < ply.span.overlap(stretch) < stretch.size())
  if not has_locked_end and not all_fit_across(layup, stretch, count) { return none }

  tightest = sections.max_by(
    section => (count_at(locked, section.span.start), section.fewest_plies())
  ) else panic("a stretch has a section")
  start = start_across(layup, tightest, count)
  rooms = sections.map(section => Room(section, trial, layup, start.roles, count))

  // A ply that only stops at an edge of the stretch comes after those that lie in it.
  candidates = preferred_plies(start.layers, layup, tightest, count)
    .filter(original => not tightest.must_keep(original.ply))
    .sorted_by(original => original.ply.span.overlap(stretch) == 0)
  chosen = with_room(candidates, rooms)
  across = trial
    .filter(piece => piece.span.holds(stretch))
    .filter_map(piece => copy piece.original)
    .filter(original => not tightest.must_keep(original.ply))
  if not misses_any(across, chosen, rooms, stretch) { return none }

  var pieces = pieces_of(layup)
  for index, role in start.roles { pieces[index].role = role }
  for original in chosen {
    edit piece = pieces[original.index]
    piece.span = piece.span.hull(stretch)
    piece.role = :across
  }

  pieces
}
