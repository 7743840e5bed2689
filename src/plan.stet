// What an edit is asked to do, and what it does.
import ./layup { Ply, Span }

// The stretch has to lie on the blade.
pub data Request { stretch: Span, count: Size }

// `split_from` gives, for each new ply that's a piece of an old one, the old one's identifier.
// `dropped` has each offcut that's lost, as its old ply with the offcut's span.
pub data Plan { plies: List<Ply>, split_from: Map<Text, Text> = Map(), dropped: List<Ply> = [] }
