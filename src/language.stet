// A grammar together with its teachers' exceptions. Every form that anyone sees is made here.
import json { Json }
import server/store
import ./grammar { Grammar, Note }
import ./joining { Doubt, Join }
import ./spelling { Spelling }
import ./verb { Piece, Verb }

// What a teacher has recorded about one verb: how it's spelled, or that there's no such word.
pub type Exception = spelled(Spelled) | rejected(Rejected)
pub Exception is Json { tag = :member("verdict") }

pub data Spelled is Json { spelling: Spelling, note: Note = "" }
  where not spelling.letters.is_blank(), "needs a spelling that isn't blank"

pub data Rejected is Json { note: Note = "" }

// By the language's id and the verb's key.
pub type Exceptions = store.Table<(Text, Text), Exception>

// One language's exceptions. Whether a target is in reach depends on these alone, so the store's
// rules can test that without copying a grammar.
pub data Rulings { language_id: Str, exceptions: read Exceptions }

// `returns` leaves out a key that wouldn't fit in memory, so that these two have a value for any
// verb.
pub spec fn Rulings.is_undecided(self, verb: Verb) -> Bool {
  if verb.key() returns key { @exceptions.row((@language_id, key)) is none }
}

pub spec fn Rulings.is_open(self, verb: Verb) -> Bool {
  if verb.key() returns key {
    @exceptions.row((@language_id, key)) is not some(:rejected(_))
  }
}

pub fn Rulings.on(self, verb: Verb) -> Exception? {
  claim result == @exceptions.row((@language_id, verb.key()))
  claim (result is none) == @is_undecided(verb)

  @exceptions.get((@language_id, verb.key()))
}

pub fn Rulings.allows(self, verb: Verb) -> Bool {
  claim result == @is_open(verb)

  @on(verb) is not some(:rejected(_))
}

pub data Language { id: Text, grammar: Grammar, exceptions: read Exceptions }

pub fn Language.rulings(self) -> Rulings { Rulings { language_id: @id, exceptions: @exceptions } }

pub fn Language.exception(self, verb: Verb) -> Exception? { @rulings().on(verb) }

pub fn Language.allows(self, verb: Verb) -> Bool { @rulings().allows(verb) }

pub type Status = exception | rejected | generated | doubtful

pub data Explained is Json { slot: Text, part: Text, spelling: Text, meaning: Text }

// A verb as it's shown. `verb` is its parts' ids as a path takes them, and a rejected form has no
// spelling.
pub data Form is Json {
  verb: Text,
  status: Status,
  spelling: Text? = none,
  pieces: List<Explained>,
  joins: List<Join> = [],
  doubts: List<Doubt> = [],
  note: Text = "",
}

pub fn Language.form(self, verb: Verb) -> Form {
  // An exception outranks whatever the rules would make, and leaves nothing in doubt.
  claim match @exceptions.row((@id, verb.key())) {
    some(:spelled(recorded)) =>
      result.status is :exception and result.spelling == recorded.spelling.letters
    some(:rejected(_)) => result.status is :rejected and result.spelling is none
    none => result.status is :generated | :doubtful
  }

  claim (result.status is :doubtful) == not result.doubts.is_empty()

  in_order = verb.in_order(@grammar)
  ids = in_order.map(piece => piece.part).join(",")
  pieces = in_order.map(piece => @explain(piece))
  match @exception(verb) {
    some(:spelled(Spelled { spelling, note })) => Form {
      verb: ids,
      status: :exception,
      spelling: spelling.letters,
      pieces,
      note,
    }
    some(:rejected(Rejected { note })) => Form { verb: ids, status: :rejected, pieces, note }
    none => {
      parts = in_order.map(piece => piece.part_in(@grammar))
      joining.Generated { spelling, joins, doubts } = joining.generate(parts, @grammar.rules)
      status: Status = if doubts.is_empty() { :generated } else { :doubtful }
      Form { verb: ids, status, spelling, pieces, joins, doubts }
    }
  }
}

pub fn Language.explain(self, piece: Piece) -> Explained {
  part = piece.part_in(@grammar)
  Explained {
    slot: piece.slot,
    part: part.id,
    spelling: part.spelling.letters,
    meaning: part.meaning,
  }
}
