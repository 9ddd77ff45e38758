import ./samples { swahili, swahili_json }

// Returns the field that's refused once the sample has been edited.
fn refused_field(original: Str, replacement: Str) -> Text? {
  grammar = json.decode<Grammar>(swahili_json().replace(original, replacement))
  grammar.validate() catch e { return error.field_of(e) }
  none
}

test "the sample grammar is valid" { swahili().validate() }

test "a clash is reported at its field" {
  expect refused_field(`"name": "when"`, `"name": "who acts"`) == "slots[1].name"
  expect refused_field(`"id": "them"`, `"id": "they"`) == "slots[2].parts[4].id"
  expect refused_field(`"meaning": "like"`, `"meaning": "see "`) == "slots[3].parts[1].meaning"
  expect refused_field(`"left_part": "her"`, `"left_part": "him"`) == "rules[0].left_part"
  expect refused_field(`"left_part": "her"`, `"right_part": "him"`) == "rules[0].right_part"
}

test "a rule can't be entered twice" {
  again = `"rules": [{"left_part": "her", "left": "m", "right": "o", "becomes": "mwo"},`
  expect refused_field(`"rules": [`, again) == "rules[1]"
  expect refused_field(`"rules": [`, again.replace("mwo", "muo")) is none
}

test "two slots may have the same meaning" {
  expect refused_field(`"meaning": "them"`, `"meaning": "they"`) is none
}

expect not is_part_id(each("", "a,b", "a/b", "é"))

fn dropped_by(revise: fn(edit Grammar)) -> List<Text> {
  var revised = swahili()
  revise(edit revised)
  swahili().parts_dropped_by(revised).keys()
}

test "a part is dropped if it leaves its slot, or the verb's slots change" {
  expect dropped_by(grammar => grammar.slots.reverse()).is_empty()
  expect dropped_by(grammar => grammar.slots[3].parts.truncate(3)) == ["eat"]
  expect dropped_by(grammar => grammar.slots[1].name = "tense") == ["now", "past", "future"]
  expect dropped_by(grammar => grammar.slots.push(Slot { ..grammar.slots[0], name: "mood" })).size
    == 16
}

fn moved_by(revise: fn(edit Grammar)) -> List<Text> {
  var revised = swahili()
  revise(edit revised)
  swahili().parts_moved_by(revised).keys().sorted()
}

// Puts the slot's parts, from that position on, in a new slot.
fn Grammar.split(edit self, slot: Int, first: Int) {
  parts = @slots[slot].parts.split_off(first)
  @slots.push(Slot { name: "new", parts })
}

test "a part is moved if it leaves its slot, and not if that's renamed" {
  expect moved_by(grammar => grammar.slots.reverse()).is_empty()
  expect moved_by(grammar => grammar.slots[1].name = "tense").is_empty()
  expect moved_by(grammar => grammar.slots[3].parts.truncate(3)) == ["eat"]
  expect moved_by(grammar => grammar.slots.remove_range(1, 2)) == ["future", "now", "past"]
  expect moved_by(grammar => grammar.split(1, 1)) == ["future", "past"]
  expect moved_by(grammar => {
    grammar.slots[1].name = "tense"
    grammar.slots[1].parts.truncate(1)
  }) == ["future", "past"]
}

test "new names don't hide a split or a merger" {
  expect moved_by(grammar => {
    grammar.slots[0].name = "subject"
    grammar.split(0, 2)
  }) == ["I", "she", "they", "we"]

  expect moved_by(grammar => {
    tenses = grammar.slots.remove(1)
    grammar.slots[0] = Slot { name: "prefix", parts: grammar.slots[0].parts + tenses.parts }
  }) == ["future", "now", "past"]
}
