import ./language { Exception, Rejected, Spelled }
import ./samples { TestLanguage, rejected_family, spelled, swahili, swahili_verb }

// Three slots of two parts. Its eight verbs are the corners of a cube, numbered by three bits.
fn cube() -> Grammar {
  var grammar = swahili()
  grammar.slots.truncate(3)
  for edit slot in grammar.slots { slot.parts.truncate(2) }
  grammar
}

fn corner(grammar: Grammar, bits: Int) -> Verb {
  ids = List.filled_by(3, i => grammar.slots[i].parts[(bits >> i) & 1].id)
  Verb.parse(grammar, ids.join(","))
}

test "whichever verbs are rejected, a target is as far away as was asked and is possible" {
  grammar = cube()
  start = corner(grammar, 0)
  for rejected in 0..256 {
    is_open = List.filled_by(8, bits => ((rejected >> bits) & 1) == 0)
    var source = TestLanguage { grammar }, rng = random.new(rejected)
    for bits in 0..8 {
      if not is_open[bits] { source.record(corner(grammar, bits), :rejected(Rejected {})) }
    }

    near = [1, 2, 4].filter(bits => is_open[bits])
    far = [3, 5, 6].filter(bits => is_open[bits] and near.any(via => (bits & via) != 0))
    for steps in 1..=2 {
      dealt = deal(source.language(), start, 2, steps, none, edit rng)
      target = dealt.target else {
        expect near.is_empty()
        continue
      }

      var end = copy start
      for piece in target.pieces {
        expect dealt.hand.has(piece)
        end = end.changed(piece)
      }

      is_far = steps == 2 and not far.is_empty()
      expect (if is_far { far } else { near }).any(bits => corner(grammar, bits) == end)
      expect target.points == if is_far { 2 } else { 1 }
    }
  }
}

test "a hand has different parts from every slot, and none that's in the verb" (seed: u16) {
  (source, verb) = (TestLanguage {}, swahili_verb("I,now,you,see"))
  var rng = random.new(seed)
  hand = deal(source.language(), verb, 5, 2, none, edit rng).hand
  expect hand.size == 5 and Set.of(hand.map(piece => piece.part)).size == 5
  expect Set.of(hand.map(piece => piece.slot)).size == 4
  expect not hand.any(piece => verb.has(piece))
}

test "a target is out of reach without its parts, or once each way to it is rejected" {
  (we, past) = (Piece { slot: "who acts", part: "we" }, Piece { slot: "when", part: "past" })
  (hand, rejected, expected): (List<Piece>, List<Text>, Bool) = each(
    ([we, past], [], true),
    ([we], [], false),
    ([we, past], ["we,now,you,see"], true),
    ([we, past], ["we,now,you,see", "I,past,you,see"], false),
    ([we, past], ["we,past,you,see"], false),
  )

  var source = TestLanguage {}
  for ids in rejected { source.record(swahili_verb(ids), :rejected(Rejected {})) }
  language = source.language()
  dealt = Deal { hand, target: Target { pieces: [we, past], points: 2 } }
  expect dealt.is_in_reach(language.rulings(), swahili_verb("I,now,you,see")) == expected
}

// Tries every pair, and then every piece.
fn plain_route(language: Language, verb: Verb, deck: [Piece]) -> List<Piece>? {
  open = deck.filter(piece => language.rulings().allows(verb.changed(piece)))
  for first in open {
    for second in deck.filter(piece => piece.slot != first.slot) {
      if language.rulings().allows(verb.changed(first).changed(second)) { return [first, second] }
    }
  }

  [try open.first()]
}

test "whatever families and exceptions there are, the search finds what a plain one does" (
  seed: u32,
) {
  (grammar, start) = (swahili(), swahili_verb("I,now,you,see"))
  var rng = random.new(seed)
  deck = shuffled_deck(grammar, start, edit rng)
  var source = TestLanguage { grammar }, pieces = deck + start.pieces
  for _ in 0..30 {
    rng.shuffle(edit pieces)
    named = pieces.first_items(rng.between(1, 6))
    if rng.chance(0.7) {
      source.decide(rejected_family(grammar, named.map(piece => piece.part).join(",")))
    } else {
      var verb = copy start
      for piece in named.first_items(2) { verb = verb.changed(piece) }
      exception: Exception = if rng.chance(0.7) {
        :spelled(Spelled { spelling: spelled("sawa") })
      } else {
        :rejected(Rejected {})
      }

      source.record(verb, exception)
    }

    language = source.language()
    expect find_route(language, start, deck, 2) == plain_route(language, start, deck)
  }
}
