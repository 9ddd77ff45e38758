// Speeds up the search for a target. A few families can reject thousands of moves, and so millions
// of pairs of them, which is too many to try against every family.
import ./family { Decision }
import ./language { Rulings }
import ./verb { Piece, Verb }

// The rejected families that hold some verb within two moves of the one where a search starts.
pub type Barriers {
  near: List<Frozen<Decision>>,
  holding: List<Int>,            // the positions in `near` of those that hold the start itself
  naming: Map<Text, List<Int>>,  // by part id, the positions of those that name it
}

pub fn Barriers.new(rulings: Rulings, start: Verb) -> Barriers {
  claim result.are_from(rulings)

  near = rulings.decisions().filter(decision => {
    decision.verdict is :rejected(_) and decision.family.moves_from(start) <= 2
  })

  var holding = List<Int>(), naming = Map<Text, List<Int>>()
  for at, decision in near {
    if decision.family.holds(start) { holding.push(at) }
    for group in decision.family.groups {
      for part in group { naming.get_or_insert(part, []).push(at) }
    }
  }

  Barriers { near, holding, naming }
}

pub spec fn Barriers.are_from(self, rulings: Rulings) -> Bool {
  every decision in @near { rulings.has_decision(decision) }
}

// Gives the same answer as `rulings.allows`, but first tries the families that are likely to reject
// this move.
pub fn Barriers.allows(self, rulings: Rulings, verb: Verb, piece: Piece) -> Bool {
  proved require @are_from(rulings)
  claim result == rulings.is_open(verb.changed(piece))

  next = verb.changed(piece)
  is_barred = @any_rejects(@holding, next)
    or (@naming.get(piece.part) is some(positions) and @any_rejects(positions, next))
  if is_barred and rulings.on(next) is none { false } else { rulings.allows(next) }
}

fn Barriers.any_rejects(self, positions: [Int], verb: Verb) -> Bool {
  positions.any(at => @near[at].rejects(verb))
}

// Returns the positions of the deck's pieces that a search for two moves has to try. Pieces of one
// slot that no family or exception tells apart are open or rejected together, so the first will do.
pub fn Barriers.worth_trying(self, rulings: Rulings, start: Verb, deck: [Piece]) -> List<Int> {
  if @near.is_empty() { return List.filled_by(deck.size, at => at) }
  excepted = parts_toward_exceptions(rulings, start)
  var kinds = Set<(Text, List<Int>)>(), kept = List<Int>()
  for at, piece in deck {
    if not excepted.has(piece.part) {
      kind = (piece.slot, @naming.get(piece.part) else [])

      // A family of one slot rejects its parts wherever they're played.
      if kinds.has(kind) or kind.1.any(by => @near[by].family.groups.size == 1) { continue }
      kinds.add(kind)
    }

    kept.push(at)
  }

  kept
}

// Returns the parts that lead, in one or two moves, to a verb that has an exception.
fn parts_toward_exceptions(rulings: Rulings, start: Verb) -> Set<Text> {
  present = Set.of(start.pieces.map(piece => piece.part))
  var parts = Set<Text>()
  for (_, key) in rulings.exceptions.all().under(rulings.language_id).keys() {
    new = key.split(',').filter(part => not present.has(part))
    if new.size <= 2 { parts.extend(new.map(part => Text(part))) }
  }

  parts
}
