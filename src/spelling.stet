// Letters of the language being taught.
import unicode

const max_characters = 200

// Keyboards send "á" as one character or as two. A Spelling is always in Unicode's composed form,
// so that a rule typed on one keyboard matches a part typed on another.
pub type Spelling { pub readonly letters: Text }

pub Spelling is Shown {
  fn text(self) -> Text { @letters }
}

pub Spelling is FromText {
  misfit = "must have at most 200 characters"

  fn read(text: Str) -> Spelling? {
    letters = unicode.nfc(text)
    if letters.char_count() <= max_characters { Spelling { letters } } else { none }
  }
}

expect Spelling.read("a\u{301}")?.letters == "\u{e1}"
expect Spelling.read("\u{e1}".repeat(200)) is not none
expect Spelling.read("a".repeat(201)) is none
