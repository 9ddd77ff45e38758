// Spells a verb from its parts and the joining rules, and notes each reason to doubt the result.
import json { Json }
import unicode
import ./grammar { Part, PartId, Rule }

// Two neighboring parts, by id.
pub data Joint { left_part: Text, right_part: Text }

// A spelling change that was made, in which the letters `was` were replaced by `becomes`.
pub data Join is Json { at: Joint, was: Text, becomes: Text, note: Text }

pub type Doubt =
  | doubtful_part(Text)
  | doubtful_rule(Joint)
  | rules_disagree(Joint)
  | no_letters
  | shapes_disagree(Text)

pub Doubt is Json

pub data Generated { spelling: Text = "", joins: List<Join> = [], doubts: List<Doubt> = [] }

// A rule, with its `left` in Unicode's decomposed form if that begins with a mark.
data Pattern { rule: read Rule, marked_left: Text? }

// A rule that applies at a joint, what it keeps of the word so far, and its `specificity`.
data Match { rule: read Rule, stem: Str, rank: (Int, Int) }

// Joins the parts from left to right. Each meets the last one with letters, and the empty ones
// since.
pub fn generate(parts: [Part], rules: [Rule]) -> Generated {
  patterns = rules.map(rule => {
    left = rule.left.letters
    Pattern { rule, marked_left: if begins_with_mark(left) { unicode.nfd(left) } else { none } }
  })

  var word = Generated {}, first_neighbor = 0
  for at, part in parts {
    if part.is_doubtful { word.doubts.push(:doubtful_part(part.id)) }
    word.attach(parts[first_neighbor..at], part, patterns)
    if not part.spelling.letters.is_empty() { first_neighbor = at }
  }

  if word.spelling.is_blank() { word.doubts.push(:no_letters) }
  word
}

fn Generated.attach(edit self, neighbors: [Part], part: Part, patterns: [Pattern]) {
  (word, next) = (copy @spelling, part.spelling.letters)
  has_marks = patterns.any(pattern => pattern.marked_left is not none)
  decomposed = if has_marks { unicode.nfd(word) } else { Text("") }
  var matching = List<Match>()
  for pattern in patterns {
    rule = pattern.rule
    if not fits(part, rule.right_part) { continue }
    if @part_on_left(neighbors, rule) is none { continue }
    stem = pattern.stem_of(word, decomposed) else continue
    if not starts_with_letters(next, rule.right.letters) { continue }
    matching.push(Match { rule, stem, rank: specificity(rule) })
  }

  chosen = matching.max_by(each => each.rank) else {
    @spelling = unicode.nfc(word + next)
    return
  }

  best = chosen.rule
  left_part = @part_on_left(neighbors, best) else panic("a matching rule has a part on its left")
  joint = Joint { left_part, right_part: part.id }
  spelling = chosen.apply(next)
  tied = matching.filter(each => each.rank == chosen.rank)
  if tied.any(each => each.apply(next) != spelling) { @doubts.push(:rules_disagree(joint)) }
  if tied.any(each => each.rule.is_doubtful) { @doubts.push(:doubtful_rule(joint)) }
  was = "{best.left}{best.right}"
  @joins.push(Join { at: joint, was, becomes: best.becomes.letters, note: best.note })
  @spelling = spelling
}

// Returns the id of the part that the rule would join the next one to. If only rules have given the
// word letters, those count as the part's that was joined last.
fn Generated.part_on_left(self, neighbors: [Part], rule: Rule) -> Str? {
  if neighbors.first_where(each => fits(each, rule.left_part)) is some(part) { return part.id }
  if rule.left_part is not none or @spelling.is_empty() { return none }
  @joins.last()?.at.right_part
}

// Whether a part can be on one side of a rule. An empty one is passed over unless it's named there.
fn fits(part: Part, named: PartId?) -> Bool {
  match named {
    some(id) => id == part.id
    none => not part.spelling.letters.is_empty()
  }
}

// Returns the word without the rule's `left`, if it ends with that. Leading marks come off the
// letter that carries them. Otherwise only whole letters match, so a rule for "a" leaves "á" alone.
fn Pattern.stem_of(self, word: Str, decomposed: Str) -> Str? {
  if @marked_left is some(left) { return decomposed.strip_suffix(left) }
  stem = try word.strip_suffix(@rule.left.letters)
  if is_between_letters(word, stem.size) { stem } else { none }
}

fn starts_with_letters(text: Str, letters: Str) -> Bool {
  text.starts_with(letters) and is_between_letters(text, letters.size)
}

// In every script, a letter is a character that isn't a mark, with all the marks that follow it.
// The marks that begin a text are together one letter.
fn is_between_letters(text: Str, at: Int) -> Bool { at == 0 or not begins_with_mark(text[at..]) }

fn letter_count(text: Str) -> Int {
  var count = 0
  for (at, _) in unicode.char_indices(text) {
    if is_between_letters(text, at) { count += 1 }
  }

  count
}

// Unicode files the Thai and Lao vowel sign "am" under letters, though a consonant carries it too.
fn begins_with_mark(text: Str) -> Bool {
  (first, _) = text.decode_char(0) else return false
  unicode.category(first) is :nonspacing_mark | :spacing_mark | :enclosing_mark
    or first is '\u{e33}' | '\u{eb3}'
}

// The rule that names more parts wins, and then the one that matches more letters. Those are
// counted in halves, since the marks that begin a `left` together count as half a letter.
fn specificity(rule: Rule) -> (Int, Int) {
  named = [rule.left_part is not none, rule.right_part is not none].count(is_named => is_named)
  halves = 2 * (letter_count(rule.left.letters) + letter_count(rule.right.letters))
  (named, if begins_with_mark(rule.left.letters) { halves - 1 } else { halves })
}

fn Match.apply(self, next: Str) -> Text {
  unicode.nfc("{@stem}{@rule.becomes}{next.trim_prefix(@rule.right.letters)}")
}
