// A verb as a choice of parts. It has no spelling here, since teachers may change that at any time.
import error
import ./grammar { Grammar, Part, Slot }

// A part's id, with the name of the slot that it fills.
pub data Piece { slot: Text, part: Text }

// One piece for each slot, sorted by the slot's name. So it's still the same verb, with the same
// key, after a writer reorders the slots.
pub data Verb { pieces: List<Piece> }

// Reads a list of ids such as "we,past,you,see", in any order. Fails with 400 unless it has exactly
// one part of each slot.
pub fn Verb.parse(grammar: Grammar, text: Str) -> Verb {
  ids = text.split(',').list()
  if ids.size != grammar.slots.size { fail not_a_verb() }
  pieces = grammar.slots.map(slot => {
    part = slot.parts.first_where(part => ids.has(part.id)) else fail not_a_verb()
    Piece { slot: slot.name, part: part.id }
  })

  Verb { pieces: pieces.sorted_by(piece => piece.slot[..]) }
}

fn not_a_verb() -> error.Error {
  error.bad_request("A verb needs exactly one part from each slot.", code: "not_a_verb")
}

pub fn Verb.key(self) -> Text { @pieces.map(piece => piece.part).join(",") }

pub fn Verb.has(self, piece: Piece) -> Bool { @pieces.has(piece) }

pub fn Verb.has_slot(self, name: Str) -> Bool { @pieces.any(piece => piece.slot == name) }

// Returns the verb with `piece` in its slot.
pub fn Verb.changed(self, piece: Piece) -> Verb {
  claim never panics
  claim result.pieces.size == @pieces.size
  claim every at, was in @pieces {
    result.pieces[at] == if was.slot == piece.slot { piece } else { was }
  }

  claim result.has(piece) == @has_slot(piece.slot)
  claim every was in @pieces {
    result.has_slot(was.slot) and (was.slot == piece.slot or result.has(was))
  }

  Verb { pieces: @pieces.map(was => if was.slot == piece.slot { piece } else { was }) }
}

// Returns the pieces in the order that they're written. The verb has to be one of this grammar's.
pub fn Verb.in_order(self, grammar: Grammar) -> List<Piece> {
  grammar.slots.map(slot => {
    @pieces.first_where(piece => piece.slot == slot.name) else panic("a verb has an unfilled slot")
  })
}

pub spec fn Piece.is_in(self, slots: [Slot]) -> Bool {
  any slot in slots {
    slot.name == @slot and any part in slot.parts { part.id == @part }
  }
}

// The piece has to be one of this grammar's.
pub fn Piece.part_in(self, grammar: Grammar) -> Part {
  slot = grammar.slots.first_where(slot => slot.name == @slot) else panic("a slot in use is gone")
  slot.parts.first_where(part => part.id == @part) else panic("a part in use is gone")
}
