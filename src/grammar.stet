// What curriculum writers enter: a verb's parts, their order, and the spelling changes where they
// meet.
import error
import json { Json }
import unicode
import ./spelling { Spelling }

pub type Label = Text
  where not it.is_blank() and it.size <= 200, "must be 1 to 200 bytes, and not blank"

pub type Note = Text where it.size <= 1_000

// An id has no comma, so that a list of them can go in a path or a key.
pub type PartId = Text where is_part_id(it), "must be 1 to 40 of a-z, A-Z, 0-9, - and _"

fn is_part_id(text: Str) -> Bool {
  1 <= text.size <= 40 and text.bytes.all(b => b.is_letter() or b.is_digit() or b is '-' | '_')
}

// A part may have no letters, which is how a slot is left empty.
pub data Part { id: PartId, spelling: Spelling, meaning: Label, is_doubtful: Bool = false }

// A position in the verb, such as "who acts". A verb has one part from each slot.
pub data Slot { name: Label, parts: Parts }

// Where a word that ends with `left` meets a part that starts with `right`, both are replaced by
// `becomes`. A rule that names a part applies only when that part is on that side.
pub data Rule {
  left: Spelling,
  right: Spelling,
  becomes: Spelling,
  left_part: PartId? = none,
  right_part: PartId? = none,
  note: Note = "",
  is_doubtful: Bool = false,
}

pub type Parts = List<Part> where 1 <= it.size <= 500
pub type Slots = List<Slot> where 1 <= it.size <= 20
pub type Rules = List<Rule> where it.size <= 1_000

// The slots are in the order that they're written in a verb. The server counts the revisions.
pub data Grammar is Json { name: Label, revision: Int = 0, slots: Slots, rules: Rules = [] }

// Fails with a 400 that names the first field which clashes with the rest of the grammar.
pub fn Grammar.validate(self) {
  var names = Set<Text>(), ids = Set<Text>()
  for s, slot in @slots {
    if names.has(slot.name) {
      fail invalid("slots[{s}].name", "another slot has this name")
    }

    names.add(slot.name)

    // A target is shown by its meanings, so each has to tell one part from the rest of its slot.
    var meanings = Set<Text>()
    for p, part in slot.parts {
      (field, meaning) = ("slots[{s}].parts[{p}]", unicode.nfc(unicode.trim(part.meaning)))
      if ids.has(part.id) { fail invalid("{field}.id", "another part has this id") }
      if meanings.has(meaning) {
        fail invalid("{field}.meaning", "the slot has this meaning twice")
      }

      ids.add(part.id)
      meanings.add(meaning)
    }
  }

  // Each copy of a rule would be tried at every joint, to see whether it disagrees.
  var seen = Set<(Text, Text, Text, Text?, Text?)>()
  for r, rule in @rules {
    effect =
      (rule.left.letters, rule.right.letters, rule.becomes.letters, rule.left_part, rule.right_part)
    if seen.has(effect) { fail invalid("rules[{r}]", "this repeats an earlier rule") }
    seen.add(effect)
    for (side, named) in [("left_part", rule.left_part), ("right_part", rule.right_part)] {
      if named is some(id) and not ids.has(id) {
        fail invalid("rules[{r}].{side}", "no part has this id")
      }
    }
  }
}

fn invalid(field: Str, take reason: error.Sentence) -> error.Error {
  error.with_field(error.bad_request(reason), field)
}

// Returns the parts whose verbs wouldn't be verbs of `revised`. A new slot leaves every old verb
// incomplete, so that drops them all.
pub fn Grammar.parts_dropped_by(self, revised: Grammar) -> Set<Text> {
  var dropped = Set<Text>()
  for slot in @slots {
    var kept = Set<Text>()
    if revised.slots.size == @slots.size
        and revised.slots.first_where(new => new.name == slot.name) is some(same) {
      for part in same.parts { kept.add(part.id) }
    }

    for part in slot.parts {
      if not kept.has(part.id) { dropped.add(part.id) }
    }
  }

  dropped
}

// Returns the parts that `revised` removes, or has in another slot. Renaming a slot moves none.
pub fn Grammar.parts_moved_by(self, revised: Grammar) -> Set<Text> {
  var moved = Set<Text>()
  for slot in @slots {
    same = revised.slots.first_where(new => new.name == slot.name)
      else revised.slots.first_where(new => @is_renamed(slot, new, revised))
    kept = same.map(new => ids_in([new])) else Set<Text>()
    moved.add_all(ids_in([slot]).difference(kept))
  }

  moved
}

// Whether `new` has a new name and most of the slot's remaining parts, and got most of its old
// parts from that slot. So a revision can't pass off a split or a merger as new names.
fn Grammar.is_renamed(self, slot: Slot, new: Slot, revised: Grammar) -> Bool {
  if @slots.any(was => was.name == new.name) { return false }
  2 * count_shared([slot], [new])
    > max(count_shared([slot], revised.slots), count_shared([new], @slots))
}

fn count_shared(few: [Slot], many: [Slot]) -> Int {
  ids = ids_in(few)
  many.sum(slot => slot.parts.count(part => ids.has(part.id)))
}

fn ids_in(slots: [Slot]) -> Set<Text> {
  Set.of(slots.flat_map(slot => slot.parts.map(part => Text(part.id))))
}
