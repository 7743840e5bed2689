// A slow, plain model of how a stack follows the pattern. It shares no code with pattern.stet.
import ./layup { Kind, Ply }

// The slots of the repeating pattern, from the stack's first ply to its last. Those that the stack
// skips are none.
pub data Slots { first: Int, plies: List<Ply?> }

pub fn Slots.skipped(self) -> Int { @plies.count(ply => ply is none) }

pub fn slots_of(pattern: [Kind], stack: [Ply]) -> Slots {
  choices = List.filled_by(pattern.size, first => {
    var plies = List<Ply?>()
    for ply in stack.filter(ply => pattern.has(ply.kind)) {
      while pattern[(first + plies.size) % pattern.size] != ply.kind { plies.push(none) }
      plies.push(ply)
    }

    Slots { first, plies }
  })

  choices.min_by(slots => slots.skipped()) else panic("a pattern has a slot")
}
