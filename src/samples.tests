// What the tests play with.
import json
import ./family { Decision, Families, Family }
import ./grammar { Grammar }
import ./language { Exception, Exceptions, Language, Rejected }
import ./spelling { Spelling }
import ./verb { Verb }

const swahili_bytes: [u8] = embed "../examples/swahili.json"

pub fn swahili_json() -> Text { swahili_bytes.utf8_lossy() }

pub fn swahili() -> Grammar { json.decode<Grammar>(swahili_bytes) }

pub fn swahili_verb(ids: Str) -> Verb { Verb.parse(swahili(), ids) }

pub fn spelled(letters: Str) -> Spelling { Spelling.read(letters) else panic("too long") }

pub fn rejected_family(grammar: Grammar, ids: Str) -> Frozen<Decision> {
  Frozen.of(Decision(Family.parse(grammar, ids), :rejected(Rejected {})))
}

// Owns the tables that a Language borrows, as the store does in the server.
pub data TestLanguage {
  grammar: Grammar = swahili(),
  exceptions: Exceptions = Exceptions(),
  families: Families = Families(),
}

pub fn TestLanguage.language(self) -> Language {
  Language { id: "", grammar: @grammar, exceptions: @exceptions, families: @families }
}

pub fn TestLanguage.record(edit self, verb: Verb, exception: Exception) {
  @exceptions.put(("", verb.key()), exception)
}

pub fn TestLanguage.withdraw(edit self, verb: Verb) { @exceptions.remove(("", verb.key())) }

pub fn TestLanguage.decide(edit self, decision: Frozen<Decision>) {
  @families.put(("", decision.family.name()), decision)
}

pub fn TestLanguage.withdraw_family(edit self, name: Str) { @families.remove(("", name)) }

// Each verb's ids, in the order that they're written.
pub fn every_verb(grammar: Grammar) -> List<List<Text>> {
  var verbs: List<List<Text>> = [[]]
  for slot in grammar.slots {
    verbs = verbs.flat_map(ids => slot.parts.map(part => ids + [Text(part.id)]))
  }

  verbs
}
