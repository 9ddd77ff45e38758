// Families of verbs, each of which a teacher decides at once.
import error
import json { Json }
import server/store
import ./grammar { Grammar, Note }
import ./language { Rejected }
import ./spelling { Spelling }
import ./verb { Verb }

const max_parts = 50

// The named parts' ids, in a group for each slot that they come from. It has no slot names, so it's
// still the same family after a writer adds, renames or reorders slots.
pub data Family { groups: List<Set<Text>> }

pub type Verdict = shaped(Shaped) | rejected(Rejected)
pub Verdict is Json { tag = :member("verdict") }

// `shapes` is by part id.
pub data Shaped is Json { shapes: Map<Text, Spelling>, note: Note = "" }
  where not shapes.is_empty(), "needs at least one shape"

pub data Decision { family: Family, verdict: Verdict }

// By the language's id and the family's name.
pub type Families = store.Table<(Text, Text), Frozen<Decision>>

// Reads a list of ids such as "me,you,eat", in any order. Fails with 400 unless they're different
// parts of the grammar.
pub fn Family.parse(grammar: Grammar, text: Str) -> Family {
  ids = text.split(',').list()
  if ids.size > max_parts { fail not_a_family() }
  var groups = List<Set<Text>>()
  for slot in grammar.slots {
    named = slot.parts.filter(part => ids.has(part.id)).map(part => Text(part.id))
    if not named.is_empty() { groups.push(Set.of(named)) }
  }

  if groups.sum(group => group.size) != ids.size { fail not_a_family() }
  Family { groups }
}

fn not_a_family() -> error.Error {
  error.bad_request("A family needs 1 to 50 different parts of the language.", code: "not_a_family")
}

pub fn Family.name(self) -> Text { @groups.flat_map(group => group.keys()).sorted().join(",") }

pub fn Family.names(self, part: Str) -> Bool { @groups.any(group => group.has(part)) }

pub fn Family.holds(self, verb: Verb) -> Bool {
  claim never panics
  claim result == every group in @groups {
    any piece in verb.pieces { group.has(piece.part) }
  }

  @groups.all(group => verb.pieces.any(piece => group.has(piece.part)))
}

// How many of the verb's parts would have to change for the family to hold it.
pub fn Family.moves_from(self, verb: Verb) -> Int {
  @groups.count(group => not verb.pieces.any(piece => group.has(piece.part)))
}

pub fn Decision.rejects(self, verb: Verb) -> Bool {
  @verdict is :rejected(_) and @family.holds(verb)
}

// Fails with 400 if the verdict shapes a part that the family doesn't name.
pub fn Decision.new(take family: Family, take verdict: Verdict) -> Decision {
  if verdict is :shaped(shaped) and not shaped.shapes.all((part, _) => family.names(part)) {
    fail error.with_field(error.bad_request("a shape is for a part that isn't named"), "shapes")
  }

  Decision { family, verdict }
}

// Returns the decision whose family names the most slots, and then the first of those.
pub fn foremost(decisions: [Frozen<Decision>]) -> Frozen<Decision>? {
  decisions.min_by(decision => -decision.family.groups.size)
}

pub fn Decision.note(self) -> Text {
  match @verdict {
    :shaped(Shaped { note, .. }) | :rejected(Rejected { note }) => note
  }
}

fn Decision.shape(self, part: Str) -> Spelling? {
  if @verdict is :shaped(shaped) { shaped.shapes.get(part) } else { none }
}

// Whether it gives the part a shape, and none of the others that do names more slots.
spec fn Decision.has_say_on(self, part: Str, decisions: [Frozen<Decision>]) -> Bool {
  @shape(part) is not none and every other in decisions {
    other.shape(part) is none or other.family.groups.size <= @family.groups.size
  }
}

// What a verb's families make of one of its parts.
pub type Shaping = ordinary | shaped(Spelling, Frozen<Decision>) | disputed

// `decisions` are those on the verb's families, as they're listed.
pub fn shaping_of(part: Str, decisions: [Frozen<Decision>]) -> Shaping {
  claim (result is :ordinary) == every decision in decisions { decision.shape(part) is none }
  claim if result is :shaped(shape, by) {
    by.has_say_on(part, decisions)
      and any decision in decisions { identical(decision, by) }
      and every decision in decisions {
        if decision.has_say_on(part, decisions) { decision.shape(part) == shape }
      }
  }

  claim if result is :disputed {
    any one in decisions {
      one.has_say_on(part, decisions) and any other in decisions {
        other.has_say_on(part, decisions) and one.shape(part) != other.shape(part)
      }
    }
  }

  givers = decisions.filter(decision => decision.shape(part) is not none)
  best = foremost(givers) else return :ordinary
  shape = best.shape(part) else panic("each giver has a shape")
  tied = givers.filter(giver => giver.family.groups.size == best.family.groups.size)
  rival = tied.first_where(giver => giver.shape(part) != shape) else return :shaped(shape, best)
  prove best.has_say_on(part, decisions) and rival.has_say_on(part, decisions)
  :disputed
}
