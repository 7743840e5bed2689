// Compares a stack of plies with the stacking pattern.
//
// The stack is read from the mold upward, and each ply takes the next slot of the repeating pattern
// that's of its kind. The slots that it passes on the way are gaps. The stack may begin at any
// slot, and plies of a kind that the pattern doesn't name, such as skins, are ignored.
import ./layup { Kind, Pattern }

// `above` is an index in the stack. It's none if the stack has no ply that the pattern names.
pub data Insertion { kind: Kind, above: Size? }

// How far up the pattern a stack has got.
type Cursor { next_slot: Size, gaps: Int = 0 }

fn Cursor.after(self, pattern: Pattern, kind: Kind) -> Cursor {
  for gaps in 0..pattern.size {
    slot = (@next_slot + gaps) % pattern.size
    if pattern[slot] == kind {
      return Cursor { next_slot: (slot + 1) % pattern.size, gaps: @gaps + gaps }
    }
  }

  self
}

// The result's `[i][slot]` is the number of gaps in `stack[i..]`, if it begins at that slot.
fn gap_table(pattern: Pattern, stack: [Kind]) -> List<List<Int>> {
  var gaps = List.filled(stack.size + 1, List.filled(pattern.size, 0))
  for i, kind in reverse stack {
    for slot in 0..pattern.size {
      cursor = Cursor { next_slot: slot }.after(pattern, kind)
      gaps[i][slot] = cursor.gaps + gaps[i + 1][cursor.next_slot]
    }
  }

  gaps
}

pub fn gaps_in(pattern: Pattern, stack: [Kind]) -> Int {
  gap_table(pattern, stack)[0].min() else panic("a pattern has a slot")
}

// Chooses the lowest gap that an allowed kind can fill, or else carries the pattern on at the top.
// Returns none if the pattern has no allowed kind.
pub fn next_insertion(pattern: Pattern, stack: [Kind], is_allowed: fn(Kind) -> Bool) -> Insertion? {
  first_slot =
    gap_table(pattern, stack)[0].find_min_by(gaps => gaps) else panic("a pattern has a slot")
  var slot = first_slot, above: Size? = none
  for i, kind in stack {
    if not pattern.has(kind) { continue }
    while pattern[slot] != kind {
      if is_allowed(pattern[slot]) { return Insertion { kind: pattern[slot], above } }
      slot = (slot + 1) % pattern.size
    }

    slot = (slot + 1) % pattern.size
    above = i
  }

  upcoming = pattern[slot..] + pattern[..slot]
  Insertion { kind: try upcoming.first_where(is_allowed), above }
}

// For each ply of the stack, the number of gaps that there would be without it.
pub fn gaps_without_each(pattern: Pattern, stack: [Kind]) -> List<Int> {
  gaps_above = gap_table(pattern, stack)
  var cursors = List.filled_by(pattern.size, slot => Cursor { next_slot: slot })
  var fewest_gaps = List<Int>()
  for i, kind in stack {
    totals = cursors.map(cursor => cursor.gaps + gaps_above[i + 1][cursor.next_slot])
    fewest_gaps.push(totals.min() else panic("a pattern has a slot"))
    for edit cursor in cursors { cursor = cursor.after(pattern, kind) }
  }

  fewest_gaps
}
