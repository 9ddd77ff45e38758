// Deals a team its hand, and a target that the hand can reach.
import random { Rng }
import ./grammar { Grammar }
import ./language { Language }
import ./verb { Piece, Verb }

pub type HandSize = Int where 2 <= it <= 12

// How many moves away a target is when it's dealt.
pub type Steps = Int where 1 <= it <= 2

// A target is met by any verb that has all of its pieces.
pub data Target { pieces: List<Piece>, points: Steps }

pub fn Target.is_met_by(self, verb: Verb) -> Bool { @pieces.all(piece => verb.has(piece)) }

// A team's secrets. It has no target if it has no turn left, or the verb allows no move at all.
pub data Deal { hand: List<Piece> = [], target: Target? = none }

// What it means for a hand to reach a target: one or two moves from it make a verb that meets the
// target, and neither makes one that a teacher has rejected.
pub spec fn reaches(language: Language, verb: Verb, hand: [Piece], target: Target) -> Bool {
  any first in hand {
    language.allows(verb.changed(first))
      and (target.is_met_by(verb.changed(first)) or any second in hand {
        language.allows(verb.changed(first).changed(second))
          and target.is_met_by(verb.changed(first).changed(second))
      })
  }
}

pub spec fn Deal.is_fair(self, language: Language, verb: Verb) -> Bool {
  if @target is some(target) {
    not target.is_met_by(verb) and reaches(language, verb, @hand, target)
  }
}

// Returns whether there's a target that isn't met yet, and that playing its own pieces would meet.
pub fn Deal.is_in_reach(self, language: Language, verb: Verb) -> Bool {
  claim if result { @is_fair(language, verb) }

  target = @target else return false
  if target.is_met_by(verb) { return false }
  @hand.any(first => {
    target.pieces.has(first)
      and language.allows(verb.changed(first))
      and (target.is_met_by(verb.changed(first)) or @hand.any(second => {
        target.pieces.has(second)
          and can_finish(language, verb.changed(first).changed(second), target)
      }))
  })
}

fn can_finish(language: Language, verb: Verb, target: Target) -> Bool {
  target.is_met_by(verb) and language.allows(verb)
}

// Deals a target that's `steps` moves away, or else one move. It's worth a point for each move,
// unless `points` says otherwise.
pub fn deal(
  language: Language,
  verb: Verb,
  size: HandSize,
  steps: Steps,
  points: Steps?,
  edit rng: Rng,
) -> Deal {
  claim result.is_fair(language, verb)
  claim if result.target is some(target) and points is some(owed) { target.points == owed }

  deck = shuffled_deck(language.grammar, verb, edit rng)
  route = find_route(language, verb, deck, steps) else return Deal {}
  spares = deck.filter(piece => not route.has(piece))
  var hand = route + spares.first_items(size - route.size)
  rng.shuffle(edit hand)

  dealt = Deal { hand, target: Target { points: points else route.size, pieces: route } }
  if not dealt.is_in_reach(language, verb) { panic("a route doesn't reach its own target") }
  dealt
}

// Returns every piece that isn't in the verb. The slots take turns, so that a hand isn't all roots.
fn shuffled_deck(grammar: Grammar, verb: Verb, edit rng: Rng) -> List<Piece> {
  var ranked = List<(Int, Piece)>()
  for slot in grammar.slots {
    var pile = slot.parts.map(part => Piece { slot: slot.name, part: part.id })
    pile.retain(piece => not verb.has(piece))
    rng.shuffle(edit pile)
    for depth, piece in take pile { ranked.push((depth, piece)) }
  }

  rng.shuffle(edit ranked)
  ranked.sort_by_int(((depth, _)) => depth)
  ranked.map(((_, piece)) => piece)
}

// Returns the earliest pieces of the deck that can be played one after the other.
fn find_route(language: Language, verb: Verb, deck: [Piece], steps: Steps) -> List<Piece>? {
  if steps == 2 {
    for first in deck {
      halfway = verb.changed(first)
      if not language.allows(halfway) { continue }
      for second in deck {
        if second.slot != first.slot and language.allows(halfway.changed(second)) {
          return [first, second]
        }
      }
    }
  }

  [try deck.first_where(piece => language.allows(verb.changed(piece)))]
}
