// A verb as a choice of parts. It has no spelling here, since teachers may change that at any time.
import ./grammar { Grammar, Part }

// A part's id, with the name of the slot that it fills.
pub data Piece { slot: Text, part: Text }

// One piece for each slot, sorted by the slot's name. So it's still the same verb, with the same
// key, after a writer reorders the slots.
pub data Verb { pieces: List<Piece> }

// Returns none unless `ids` has exactly one part of each slot. They may be in any order.
pub fn Verb.of(grammar: Grammar, ids: [Text]) -> Verb? {
  if ids.size != grammar.slots.size { return none }
  var pieces = List<Piece>()
  for slot in grammar.slots {
    part = try slot.parts.first_where(part => ids.has(part.id))
    pieces.push(Piece { slot: slot.name, part: part.id })
  }

  Verb { pieces: pieces.sorted_by(piece => piece.slot[..]) }
}

// Reads a list of ids such as "we,past,you,see".
pub fn Verb.parse(grammar: Grammar, ids: Str) -> Verb? {
  Verb.of(grammar, ids.split(',').map(id => Text(id)))
}

pub fn Verb.key(self) -> Text { @pieces.map(piece => piece.part).join(",") }

pub fn Verb.has(self, piece: Piece) -> Bool { @pieces.has(piece) }

// Returns the verb with `piece` in its slot.
pub fn Verb.changed(self, piece: Piece) -> Verb {
  claim result.pieces.size == @pieces.size
  claim every at, was in @pieces {
    result.pieces[at] == if was.slot == piece.slot { piece } else { was }
  }

  Verb { pieces: @pieces.map(was => if was.slot == piece.slot { piece } else { was }) }
}

// Returns none if the grammar has no such part in that slot.
pub fn Piece.find_in(self, grammar: Grammar) -> Part? {
  slot = try grammar.slots.first_where(slot => slot.name == @slot)
  slot.parts.first_where(part => part.id == @part)
}

// Returns the parts in the order that they're written. The verb has to be one of this grammar's.
pub fn Verb.parts(self, grammar: Grammar) -> List<Part> {
  grammar.slots.map(slot => {
    piece = @pieces.first_where(piece => piece.slot == slot.name) else panic("a slot is unfilled")
    piece.find_in(grammar) else panic("a verb has a part that its grammar lacks")
  })
}
