// Makes identifiers for new plies, in the style of the engineer's own.
import ./draft { Piece }
import ./layup { Ply }
import ./plan { Plan }
import ./schedule { Schedule }
import ./skins
import ./words { name_characters }

const digits = ascii_set("0123456789")
const separators = ascii_set_where(byte => not name_characters.has(byte))

pub type Namer { prefix: Text, width: Int, number: Int, used: Set<Text> }

// Counts on from the highest numbered ply. Any word in the file is avoided, so that an old comment
// or a removed ply is never taken to mean a new one.
pub fn Namer.new(schedule: Schedule) -> Namer {
  var namer = Namer { prefix: "P", width: 1, number: 0, used: Set() }
  for ply in schedule.layup.plies {
    prefix = ply.id.trim_end_chars(digits)
    suffix = ply.id[prefix.size..]
    if suffix.to_int() is some(number) and u32.of(number) is not none and number > namer.number {
      namer = Namer { prefix, width: suffix.size, number, used: Set() }
    }
  }

  for line in schedule.lines {
    for word in line.split_in(separators) { namer.used.extend([word, word.trim_end_chars(".")]) }
  }

  namer
}

pub fn Namer.next(edit self) -> Text {
  loop {
    @number += 1
    id = "{@prefix}{@number.zero_pad(@width)}"
    if not @used.has(id) { return id }
  }
}

// Of a ply's pieces, the one nearest the root keeps the identifier.
pub fn name_pieces(pieces: [Piece], take namer: Namer) -> Plan {
  var plan = Plan { plies: [] }, kept_ids = Set<Text>()
  for piece in pieces {
    if piece.original?.ply is some(ply) and not kept_ids.has(ply.id) {
      kept_ids.add(ply.id)
      plan.plies.push(Ply { ..skins.unmarked(ply), span: piece.span })
    } else {
      id = namer.next()
      if piece.original?.ply is some(ply) { plan.split_from[id] = ply.id }
      plan.plies.push(Ply { id, kind: piece.kind, span: piece.span })
    }
  }

  plan
}
