// Divides a stretch into sections, in each of which the same plies can run from end to end.
import ./faults { is_only_thin }
import ./layup { Direction, Kind, Layup, Ply, Position, Span, ends_of, ends_of_spans }

// `needs` is the fewest plies that each direction can have, given the requirements and the plies
// that mustn't be cut. `only_adds` is true if no ply of the stretch has to go.
pub data Section { span: Span, stretch: Span, only_adds: Bool, needs: Map<Direction, Int> = Map() }

pub data CountTooLow { position: Position, fewest: Int }

fn raise(edit needs: Map<Direction, Int>, direction: Direction, count: Int) {
  edit need = needs.get_or_insert(direction, 0)
  need = max(need, count)
}

pub fn Section.is_first(self) -> Bool { @span.start == @stretch.start }

pub fn Section.must_keep(self, ply: Ply) -> Bool {
  ply.is_locked or (@only_adds and ply.span.holds(@stretch))
}

// No locked ply or requirement may end inside the span.
fn Section.part(self, span: Span, layup: Layup) -> Section {
  var needs = Map<Direction, Int>()
  for ply in layup.plies {
    if @must_keep(ply) and ply.span.has(span.start) { needs.increment(ply.kind.direction) }
  }

  for requirement in layup.requirements {
    if requirement.span.has(span.start) {
      raise(edit needs, requirement.direction, requirement.count)
    }
  }

  Section { ..self, span, needs }
}

pub fn Section.fewest_plies(self) -> Int { @needs.values().sum() }

// How many more plies each needed direction has than it needs, which is negative if it's short.
pub fn Section.spare(self, stack: [Kind]) -> Map<Direction, Int> {
  Map.of_pairs(@needs.map((direction, need) => {
    (direction, stack.count(kind => kind.direction == direction) - need)
  }))
}

fn Section.joined(self, next: Section) -> Section {
  var needs = copy @needs
  for direction, count in next.needs { raise(edit needs, direction, count) }
  Section { ..self, span: @span.hull(next.span), needs }
}

// Each boundary may cost a splice, so there's one only where a locked ply ends, or where `count`
// plies can't meet the needs on both sides at once.
pub fn divide(layup: Layup, stretch: Span, count: Int) -> List<Section> {
  locked_ends = ends_of(layup.locked_plies())
  boundaries = locked_ends + ends_of_spans(layup.requirements.map(requirement => requirement.span))
  whole = Section { span: stretch, stretch, only_adds: is_only_thin(layup, stretch, count) }
  parts = stretch.split_at(boundaries).map(span => whole.part(span, layup))
  if parts.max_by(part => part.fewest_plies()) is some(part) and part.fewest_plies() > count {
    fail CountTooLow { position: part.span.start, fewest: part.fewest_plies() }
  }

  var sections = List<Section>()
  for part in parts {
    if sections.last() is some(last) and not locked_ends.has(part.span.start) {
      joined = last.joined(part)
      if joined.fewest_plies() <= count {
        sections[sections.size - 1] = joined
        continue
      }
    }

    sections.push(part)
  }

  sections
}
