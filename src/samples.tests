// What the tests play with.
import json
import ./family { Decision, Family }
import ./grammar { Grammar }
import ./language { Rejected }
import ./spelling { Spelling }
import ./verb { Verb }

const swahili_bytes: [u8] = embed "../examples/swahili.json"

pub fn swahili_json() -> Text { swahili_bytes.utf8_lossy() }

pub fn swahili() -> Grammar { json.decode<Grammar>(swahili_bytes) }

pub fn swahili_verb(ids: Str) -> Verb { Verb.parse(swahili(), ids) }

pub fn spelled(letters: Str) -> Spelling { Spelling.read(letters) else panic("too long") }

pub fn rejected_family(grammar: Grammar, ids: Str) -> Frozen<Decision> {
  Frozen.of(Decision(Family.parse(grammar, ids), :rejected(Rejected {})))
}

// Each verb's ids, in the order that they're written.
pub fn every_verb(grammar: Grammar) -> List<List<Text>> {
  var verbs: List<List<Text>> = [[]]
  for slot in grammar.slots {
    verbs = verbs.flat_map(ids => slot.parts.map(part => ids + [Text(part.id)]))
  }

  verbs
}
