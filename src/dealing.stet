// Deals a team its hand, and a target that the hand can reach.
import random { Rng }
import ./barriers { Barriers }
import ./grammar { Grammar, Slot }
import ./language { Language, Rulings }
import ./verb { Piece, Verb }

pub type HandSize = Int where 2 <= it <= 12

// How many moves away a target is when it's dealt.
pub type Steps = Int where 1 <= it <= 2

// A target is met by any verb that has all of its pieces.
pub data Target { pieces: List<Piece>, points: Steps }

pub fn Target.is_met_by(self, verb: Verb) -> Bool {
  claim result == every piece in @pieces { verb.pieces.has(piece) }

  @pieces.all(piece => verb.has(piece))
}

// A team's secrets. It may have no target if it has no turn left, or while no move is open.
pub data Deal { hand: List<Piece> = [], target: Target? = none }

// Whether the piece is one of these slots' parts, and putting it into the verb would change that.
pub spec fn is_change(slots: [Slot], verb: Verb, piece: Piece) -> Bool {
  piece.is_in(slots) and verb.has_slot(piece.slot) and not verb.has(piece)
}

// Whether some part of the language would make a new verb that no teacher has rejected.
pub spec fn has_open_move(language: Language, verb: Verb) -> Bool {
  any piece: Piece {
    is_change(language.grammar.slots, verb, piece)
      and language.rulings().is_open(verb.changed(piece))
  }
}

// Returns whether this one piece would make such a verb.
pub fn is_playable(language: Language, verb: Verb, piece: Piece) -> Bool {
  claim if result { has_open_move(language, verb) }

  is_known = language.grammar.slots.any(slot => {
    slot.name == piece.slot and slot.parts.any(part => part.id == piece.part)
  })

  is_known
    and verb.has_slot(piece.slot)
    and not verb.has(piece)
    and language.rulings().allows(verb.changed(piece))
}

// Works out `has_open_move`, by trying every part.
pub fn search_for_move(language: Language, verb: Verb) -> Bool {
  claim result == has_open_move(language, verb)

  rulings = language.rulings()
  barriers = Barriers(rulings, verb)
  language.grammar.slots.any(
    slot => verb.has_slot(slot.name) and slot.parts.any(part => {
      piece = Piece { slot: slot.name, part: part.id }
      not verb.has(piece) and barriers.allows(rulings, verb, piece)
    })
  )
}

// What it means for a hand to reach its target in at most that many moves. The target isn't met
// yet, playing one or two of its own pieces from the hand meets it, and neither makes a rejected
// verb.
pub spec fn Deal.reaches_in(self, moves: Int, rulings: Rulings, verb: Verb) -> Bool {
  target = @target else return false
  moves >= 1 and not target.is_met_by(verb) and any first in @hand {
    target.pieces.has(first)
      and rulings.is_open(verb.changed(first))
      and (target.is_met_by(verb.changed(first))
        or (moves >= 2 and any second in @hand {
          target.pieces.has(second)
            and rulings.is_open(verb.changed(first).changed(second))
            and target.is_met_by(verb.changed(first).changed(second))
        }))
  }
}

// Returns whether there's a target that isn't met yet, and that playing its own pieces would meet.
pub fn Deal.is_in_reach(self, rulings: Rulings, verb: Verb) -> Bool {
  claim result == @reaches_in(2, rulings, verb)

  target = @target else return false
  if target.is_met_by(verb) { return false }
  @hand.any(first => {
    target.pieces.has(first)
      and rulings.allows(verb.changed(first))
      and (target.is_met_by(verb.changed(first)) or @hand.any(second => {
        target.pieces.has(second)
          and can_finish(rulings, verb.changed(first).changed(second), target)
      }))
  })
}

fn can_finish(rulings: Rulings, verb: Verb, target: Target) -> Bool {
  target.is_met_by(verb) and rulings.allows(verb)
}

// Deals a target that's `steps` moves away, or else one move. It's worth a point for each move,
// unless `points` says otherwise.
pub fn deal(
  language: Language,
  verb: Verb,
  size: HandSize,
  steps: Steps,
  points: Steps?,
  edit rng: Rng,
) -> Deal {
  claim (result.target is not none) == has_open_move(language, verb)
  claim result.target is none or result.reaches_in(steps, language.rulings(), verb)
  claim if result.target is some(target) { target.points == (points else target.pieces.size) }
  claim result.hand.size <= size

  deck = shuffled_deck(language.grammar, verb, edit rng)
  route = find_route(language, verb, deck, steps) else return Deal {}
  spares = deck.filter(piece => not route.has(piece))
  var hand = route + spares.first_items(size - route.size)
  rng.shuffle(edit hand)

  // The hand has the whole route, and playing it in order leaves all of it in the verb.
  prove hand.has(route[0]) and verb.changed(route[0]).has(route[0])
  prove if route is [first, second] {
    end = verb.changed(first).changed(second)
    hand.has(second) and end.has(first) and end.has(second)
  }

  Deal { hand, target: Target { points: points else route.size, pieces: route } }
}

// Returns every piece that isn't in the verb. The slots take turns, so that a hand isn't all roots.
fn shuffled_deck(grammar: Grammar, verb: Verb, edit rng: Rng) -> List<Piece> {
  claim every piece: Piece { result.has(piece) == is_change(grammar.slots, verb, piece) }

  var ranked = List<(Int, Piece)>()
  for at, slot in grammar.slots {
    invariant every piece: Piece {
      is_ranked(ranked, piece) == is_change(grammar.slots[..at], verb, piece)
    }

    ranked.append(shuffled_pile(slot, verb, edit rng))
  }

  rng.shuffle(edit ranked)
  ranked.sort_by_int(((depth, _)) => depth)
  ranked.map(((_, piece)) => piece)
}

spec fn is_ranked(ranked: [(Int, Piece)], piece: Piece) -> Bool {
  any entry in ranked { entry.1 == piece }
}

// Returns the pieces that could replace the verb's in this slot, each with its depth in their pile.
fn shuffled_pile(slot: Slot, verb: Verb, edit rng: Rng) -> List<(Int, Piece)> {
  claim every piece: Piece { is_ranked(result, piece) == is_change([slot], verb, piece) }

  if not verb.has_slot(slot.name) { return [] }
  var pile = slot.parts.map(part => Piece { slot: slot.name, part: part.id })
  pile.retain(piece => not verb.has(piece))
  rng.shuffle(edit pile)
  var ranked = List<(Int, Piece)>()
  for depth, piece in take pile { ranked.push((depth, piece)) }
  ranked
}

// Returns the earliest pieces of the deck that can be played one after the other.
fn find_route(language: Language, verb: Verb, deck: [Piece], steps: Steps) -> List<Piece>? {
  claim match result {
    none => every piece in deck { not language.rulings().is_open(verb.changed(piece)) }
    some([only]) => deck.has(only) and language.rulings().is_open(verb.changed(only))
    some([first, second]) => steps == 2
      and deck.has(first)
      and deck.has(second)
      and first.slot != second.slot
      and language.rulings().is_open(verb.changed(first))
      and language.rulings().is_open(verb.changed(first).changed(second))
    else => false
  }

  rulings = language.rulings()
  barriers = Barriers(rulings, verb)
  if steps == 2 {
    positions = barriers.worth_trying(rulings, verb, deck)
    for first_at in positions {
      first = deck[first_at]
      if not barriers.allows(rulings, verb, first) { continue }
      halfway = verb.changed(first)
      for second_at in positions {
        second = deck[second_at]
        if second.slot != first.slot and barriers.allows(rulings, halfway, second) {
          return [first, second]
        }
      }
    }
  }

  [try deck.first_where(piece => barriers.allows(rulings, verb, piece))]
}
