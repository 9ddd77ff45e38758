// Compares every form with a plain model of README.md's rules for families. The model keeps them in
// the order that they were recorded, and never sees those of another language.
import random { Rng }
import ./family { Decision, Families, Family, Shaped, Verdict }
import ./grammar { Grammar, Part }
import ./joining { Doubt }
import ./language { Exceptions, Explained, Form, Language, Rejected, Spelled }
import ./samples { every_verb, spelled, swahili }
import ./verb { Verb }

// It's a rejection if it has no shapes.
data Said { ids: List<Text>, shapes: Map<Text, Text>, note: Text }

type Model { grammar: Grammar, said: List<Said> = [] }

fn Said.name(self) -> Text { @ids.sorted().join(",") }

// For each slot that the family names, whether the verb has one of the named parts there.
fn Model.matches(self, said: Said, verb: [Text]) -> List<Bool> {
  var matches = List<Bool>()
  for at, slot in @grammar.slots {
    if slot.parts.any(part => said.ids.has(part.id)) { matches.push(said.ids.has(verb[at])) }
  }

  matches
}

// Those of the verb's families that pass and name the most slots, by name.
fn Model.deciding(self, verb: [Text], passes: fn(Said) -> Bool) -> List<Said> {
  for slots in reverse 1..=verb.size {
    found = @said.filter(said => passes(said) and @matches(said, verb) == List.filled(slots, true))
    if not found.is_empty() { return found.sorted_by(said => said.name()) }
  }

  []
}

fn Model.form(self, verb: [Text], is_excepted: Bool) -> Form {
  var parts = List<Part>(), form = Form { verb: verb.join(","), status: :rejected, pieces: [] }
  for at, slot in @grammar.slots {
    part = slot.parts.first_where(part => part.id == verb[at]) else panic("not a verb")
    parts.push(part)
    (spelling, meaning) = (part.spelling.letters, part.meaning)
    form.pieces.push(Explained { slot: slot.name, part: part.id, spelling, meaning })
  }

  if is_excepted { return Form { ..form, status: :exception, spelling: "sawa" } }
  if @deciding(verb, said => said.shapes.is_empty()) is [first, ..] {
    return Form { ..form, family: first.name(), note: first.note }
  }

  var disputes = List<Doubt>()
  for at, id in verb {
    givers = @deciding(verb, said => said.shapes.has(id))
    shapes = Set.of(givers.filter_map(said => said.shapes.get(id))).keys()
    if shapes.size > 1 { disputes.push(:shapes_disagree(id)) }
    if shapes is [spelling] {
      parts[at] = Part { ..parts[at], spelling: spelled(spelling), is_doubtful: false }
      form.pieces[at] = Explained {
        ..form.pieces[at],
        spelling,
        family: givers[0].name(),
        note: givers[0].note,
      }
    }
  }

  word = joining.generate(parts, @grammar.rules)
  form.doubts = word.doubts + disputes
  form.status = if form.doubts.is_empty() { :generated } else { :doubtful }
  Form { ..form, spelling: word.spelling, joins: word.joins }
}

// It draws on few parts and shapes, so that families often overlap, tie and agree.
fn say_anything(edit rng: Rng) -> Said {
  var ids: List<Text> = ["I", "we", "now", "past", "none", "her", "see", "eat"]
  rng.shuffle(edit ids)
  ids.truncate(rng.between(1, 4))
  var shapes = Map<Text, Text>()
  for id in ids.first_items(rng.below(5)) { shapes[id] = ["", "m", "ota"][rng.below(3)] }
  Said { ids, shapes, note: "{rng.below(1000)}" }
}

fn Said.verdict(self) -> Verdict {
  if @shapes.is_empty() { return :rejected(Rejected { note: @note }) }
  shapes = Map.of(@shapes.entry_list(), entry => (entry.key, spelled(entry.value)))
  :shaped(Shaped { shapes, note: @note })
}

test "every form agrees with the model, whatever was recorded and in whichever order" (seed: u32) {
  set_time_limit(120s)
  var model = Model { grammar: swahili() }, families = Families(), rng = random.new(seed)
  for _ in 0..rng.below(24) {
    (said, id) = (say_anything(edit rng), ["s", "sw", "sw", "sw", "sw", "swa"][rng.below(6)])
    named = Family.parse(model.grammar, said.ids.join(","))
    families.put((id, named.name()), Frozen.of(Decision(named, said.verdict())))
    if id == "sw" {
      model.said.retain(earlier => earlier.name() != said.name())
      model.said.push(said)
    }
  }

  var exceptions = Exceptions()
  for ids in every_verb(model.grammar) {
    (verb, is_excepted) = (Verb.parse(model.grammar, ids.join(",")), rng.chance(0.1))
    if is_excepted {
      exceptions.put(("sw", verb.key()), :spelled(Spelled { spelling: spelled("sawa") }))
    }

    language = Language { id: "sw", grammar: model.grammar, exceptions, families }
    expected = model.form(ids, is_excepted)
    expect language.form(verb) == expected
    expect language.rulings().allows(verb) == (expected.status != :rejected)
  }
}
