// A grammar together with its teachers' exceptions and families. Every form that anyone sees is
// made here.
import json { Json }
import server/store
import ./family { Decision, Families }
import ./grammar { Grammar, Note, Part }
import ./joining { Doubt, Join }
import ./spelling { Spelling }
import ./verb { Piece, Verb }

// What a teacher has recorded about one verb: how it's spelled, or that there's no such word.
pub type Exception = spelled(Spelled) | rejected(Rejected)
pub Exception is Json { tag = :member("verdict") }

pub data Spelled is Json { spelling: Spelling, note: Note = "" }
  where not spelling.letters.is_blank(), "needs a spelling that isn't blank"

pub data Rejected is Json { note: Note = "" }

// By the language's id and the verb's key.
pub type Exceptions = store.Table<(Text, Text), Exception>

// One language's exceptions and families. Whether a target is in reach depends on these alone, so
// the store's rules can test that without copying a grammar.
pub data Rulings { language_id: Str, exceptions: read Exceptions, families: read Families }

// `returns` leaves out a key that wouldn't fit in memory, so that these two have a value for any
// verb.
pub spec fn Rulings.is_undecided(self, verb: Verb) -> Bool {
  if verb.key() returns key {
    @exceptions.row((@language_id, key)) is none and not @has_rejected_family(verb)
  }
}

pub spec fn Rulings.is_open(self, verb: Verb) -> Bool {
  if verb.key() returns key {
    match @exceptions.row((@language_id, key)) {
      some(exception) => exception is :spelled(_)
      none => not @has_rejected_family(verb)
    }
  }
}

pub spec fn Rulings.has_decision(self, decision: Frozen<Decision>) -> Bool {
  any key, row in @families.contents() { key.0 == @language_id and identical(row, decision) }
}

pub spec fn Rulings.has_rejected_family(self, verb: Verb) -> Bool {
  any key, decision in @families.contents() { key.0 == @language_id and decision.rejects(verb) }
}

pub fn Rulings.on(self, verb: Verb) -> Exception? {
  claim result == @exceptions.row((@language_id, verb.key()))
  claim (result is none and not @has_rejected_family(verb)) == @is_undecided(verb)

  @exceptions.get((@language_id, verb.key()))
}

pub fn Rulings.allows(self, verb: Verb) -> Bool {
  claim result == @is_open(verb)

  if @on(verb) is some(exception) { return exception is :spelled(_) }
  not @decisions().any(decision => decision.rejects(verb))
}

// In byte order of their families' names.
pub fn Rulings.decisions(self) -> List<Frozen<Decision>> {
  claim every decision in result { @has_decision(decision) }
  claim every key, row in @families.contents() {
    if key.0 == @language_id {
      any decision in result { identical(decision, row) }
    }
  }

  @families.all().under(@language_id).values()
}

// A form is made from these, so it can't depend on a family that it isn't in.
fn Rulings.decisions_on(self, verb: Verb) -> List<Frozen<Decision>> {
  claim every decision in result { @has_decision(decision) and decision.family.holds(verb) }
  claim every key, row in @families.contents() {
    if key.0 == @language_id and row.family.holds(verb) {
      any decision in result { identical(decision, row) }
    }
  }

  @decisions().filter(decision => decision.family.holds(verb))
}

pub data Language {
  id: Text,
  grammar: Grammar,
  exceptions: read Exceptions,
  families: read Families,
}

pub fn Language.rulings(self) -> Rulings {
  Rulings { language_id: @id, exceptions: @exceptions, families: @families }
}

pub fn Language.exception(self, verb: Verb) -> Exception? { @rulings().on(verb) }

pub type Status = exception | rejected | generated | doubtful

// A piece has a `family` and its `note` if that gave it a shape.
pub data Explained is Json {
  slot: Text,
  part: Text,
  spelling: Text,
  meaning: Text,
  family: Text? = none,
  note: Text? = none,
}

// A verb as it's shown. `verb` is its parts' ids as a path takes them. A rejected form has no
// spelling, and has a `family` if that's what rejected it.
pub data Form is Json {
  verb: Text,
  status: Status,
  spelling: Text? = none,
  pieces: List<Explained>,
  joins: List<Join> = [],
  doubts: List<Doubt> = [],
  family: Text? = none,
  note: Text = "",
}

pub fn Language.form(self, verb: Verb) -> Form {
  // An exception outranks whatever the families and rules would make, and leaves nothing in doubt.
  claim match @exceptions.row((@id, verb.key())) {
    some(:spelled(recorded)) =>
      result.status is :exception and result.spelling == recorded.spelling.letters
    some(:rejected(_)) => result.status is :rejected and result.spelling is none
    none if @rulings().has_rejected_family(verb) =>
      result.status is :rejected and result.spelling is none
    none => result.status is :generated | :doubtful
  }

  claim (result.status is :rejected) == not @rulings().is_open(verb)
  claim (result.status is :doubtful) == not result.doubts.is_empty()

  in_order = verb.in_order(@grammar)
  ids = in_order.map(piece => piece.part).join(",")
  pieces = in_order.map(piece => @explain(piece))
  match @exception(verb) {
    some(:spelled(Spelled { spelling, note })) => Form {
      verb: ids,
      status: :exception,
      spelling: spelling.letters,
      pieces,
      note,
    }
    some(:rejected(Rejected { note })) => Form { verb: ids, status: :rejected, pieces, note }
    none => {
      decisions = @rulings().decisions_on(verb)
      rejections = decisions.filter(decision => decision.verdict is :rejected(_))
      by = family.foremost(rejections) else return @generate(ids, in_order, decisions)
      Form { verb: ids, status: :rejected, pieces, family: by.family.name(), note: by.note() }
    }
  }
}

// Joins the pieces, each in the shape that the verb's families give it.
fn Language.generate(self, ids: Str, in_order: [Piece], decisions: [Frozen<Decision>]) -> Form {
  claim result.status is :generated | :doubtful
  claim (result.status is :doubtful) == not result.doubts.is_empty()

  var parts = List<Part>(), pieces = List<Explained>(), disputes = List<Doubt>()
  for piece in in_order {
    var part = piece.part_in(@grammar), shown = @explain(piece)
    match family.shaping_of(piece.part, decisions) {
      :ordinary => {}
      :disputed => disputes.push(:shapes_disagree(piece.part))
      :shaped(shape, by) => {
        part = Part { ..part, spelling: shape, is_doubtful: false }
        shown = Explained {
          ..shown,
          spelling: shape.letters,
          family: by.family.name(),
          note: by.note(),
        }
      }
    }

    parts.push(part)
    pieces.push(shown)
  }

  word = joining.generate(parts, @grammar.rules)
  doubts = word.doubts + disputes
  status: Status = if doubts.is_empty() { :generated } else { :doubtful }
  Form { verb: ids, status, spelling: word.spelling, pieces, joins: word.joins, doubts }
}

// Gives the part's ordinary spelling.
pub fn Language.explain(self, piece: Piece) -> Explained {
  part = piece.part_in(@grammar)
  Explained {
    slot: piece.slot,
    part: part.id,
    spelling: part.spelling.letters,
    meaning: part.meaning,
  }
}
