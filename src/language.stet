// A grammar together with its teachers' exceptions and families. Every form that anyone sees is
// made here.
import json { Json }
import server/store
import ./family { Decision, Families }
import ./grammar { Grammar, Note }
import ./joining { Doubt, Join }
import ./spelling { Spelling }
import ./verb { Piece, Verb }

// What a teacher has recorded about one verb: how it's spelled, or that there's no such word.
pub type Exception = spelled(Spelled) | rejected(Rejected)
pub Exception is Json { tag = :member("verdict") }

pub data Spelled is Json { spelling: Spelling, note: Note = "" }
  where not spelling.letters.is_blank(), "needs a spelling that isn't blank"

pub data Rejected is Json { note: Note = "" }

// By the language's id and the verb's key.
pub type Exceptions = store.Table<(Text, Text), Exception>

// One language's exceptions and families. Whether a target is in reach depends on these alone, so
// the store's rules can test that without copying a grammar.
pub data Rulings { language_id: Str, exceptions: read Exceptions, families: read Families }

// `returns` leaves out a key that wouldn't fit in memory, so that these two have a value for any
// verb.
pub spec fn Rulings.is_undecided(self, verb: Verb) -> Bool {
  if verb.key() returns key {
    @exceptions.row((@language_id, key)) is none and not @has_rejected_family(verb)
  }
}

pub spec fn Rulings.is_open(self, verb: Verb) -> Bool {
  if verb.key() returns key {
    match @exceptions.row((@language_id, key)) {
      some(exception) => exception is :spelled(_)
      none => not @has_rejected_family(verb)
    }
  }
}

pub spec fn Rulings.has_rejected_family(self, verb: Verb) -> Bool {
  any name: Text {
    @families.row((@language_id, name)) is some(decision) and decision.rejects(verb)
  }
}

pub fn Rulings.on(self, verb: Verb) -> Exception? {
  claim result == @exceptions.row((@language_id, verb.key()))

  @exceptions.get((@language_id, verb.key()))
}

pub fn Rulings.allows(self, verb: Verb) -> Bool {
  claim result == @is_open(verb)

  if @on(verb) is some(exception) { return exception is :spelled(_) }
  not @decisions().any(decision => decision.rejects(verb))
}

// In byte order of their families' names.
fn Rulings.decisions(self) -> List<Frozen<Decision>> {
  @families.all().under(@language_id).values()
}

// Returns the decisions on the verb's families. Those that name the most slots come first, and then
// the first listed.
fn Rulings.decisions_on(self, verb: Verb) -> List<Frozen<Decision>> {
  own = @decisions().filter(decision => decision.family.holds(verb))
  own.sorted_by(decision => -decision.family.groups.size)
}

pub data Language {
  id: Text,
  grammar: Grammar,
  exceptions: read Exceptions,
  families: read Families,
}

pub fn Language.rulings(self) -> Rulings {
  Rulings { language_id: @id, exceptions: @exceptions, families: @families }
}

pub fn Language.exception(self, verb: Verb) -> Exception? { @rulings().on(verb) }

pub fn Language.allows(self, verb: Verb) -> Bool { @rulings().allows(verb) }

pub type Status = exception | rejected | generated | doubtful

pub data Explained is Json { slot: Text, part: Text, spelling: Text, meaning: Text }

// A verb as it's shown. `verb` is its parts' ids as a path takes them. A rejected form has no
// spelling, and has a `family` if that's what rejected it.
pub data Form is Json {
  verb: Text,
  status: Status,
  spelling: Text? = none,
  pieces: List<Explained>,
  joins: List<Join> = [],
  doubts: List<Doubt> = [],
  family: Text? = none,
  note: Text = "",
}

pub fn Language.form(self, verb: Verb) -> Form {
  // An exception outranks whatever the families and rules would make, and leaves nothing in doubt.
  claim match @exceptions.row((@id, verb.key())) {
    some(:spelled(recorded)) =>
      result.status is :exception and result.spelling == recorded.spelling.letters
    some(:rejected(_)) => result.status is :rejected and result.spelling is none
    none if @rulings().has_rejected_family(verb) =>
      result.status is :rejected and result.spelling is none
    none => result.status is :generated | :doubtful
  }

  claim (result.status is :doubtful) == not result.doubts.is_empty()

  in_order = verb.in_order(@grammar)
  ids = in_order.map(piece => piece.part).join(",")
  pieces = in_order.map(piece => @explain(piece))
  match @exception(verb) {
    some(:spelled(Spelled { spelling, note })) => Form {
      verb: ids,
      status: :exception,
      spelling: spelling.letters,
      pieces,
      note,
    }
    some(:rejected(Rejected { note })) => Form { verb: ids, status: :rejected, pieces, note }
    none => {
      decisions = @rulings().decisions_on(verb)
      for decision in decisions {
        if decision.verdict is :rejected(Rejected { note }) {
          return Form { verb: ids, status: :rejected, pieces, family: decision.family.name(), note }
        }
      }

      parts = in_order.map(piece => piece.part_in(@grammar))
      joining.Generated { spelling, joins, doubts } = joining.generate(parts, @grammar.rules)
      status: Status = if doubts.is_empty() { :generated } else { :doubtful }
      Form { verb: ids, status, spelling, pieces, joins, doubts }
    }
  }
}

pub fn Language.explain(self, piece: Piece) -> Explained {
  part = piece.part_in(@grammar)
  Explained {
    slot: piece.slot,
    part: part.id,
    spelling: part.spelling.letters,
    meaning: part.meaning,
  }
}
