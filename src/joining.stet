// Spells a verb from its parts and the joining rules, and notes each reason to doubt the result.
import json { Json }
import unicode
import ./grammar { Part, PartId, Rule }

// Two neighboring parts, by id.
pub data Joint { left_part: Text, right_part: Text }

// A spelling change that was made, in which the letters `was` were replaced by `becomes`.
pub data Join is Json { at: Joint, was: Text, becomes: Text, note: Text }

pub type Doubt = doubtful_part(Text) | doubtful_rule(Joint) | rules_disagree(Joint) | no_letters
pub Doubt is Json

pub data Generated { spelling: Text = "", joins: List<Join> = [], doubts: List<Doubt> = [] }

// Joins the parts from left to right. Each meets the last one with letters, and the empty ones
// since.
pub fn generate(parts: [Part], rules: [Rule]) -> Generated {
  var word = Generated {}, first_neighbor = 0
  for at, part in parts {
    if part.is_doubtful { word.doubts.push(:doubtful_part(part.id)) }
    word.attach(parts[first_neighbor..at], part, rules)
    if not part.spelling.letters.is_empty() { first_neighbor = at }
  }

  if word.spelling.is_blank() { word.doubts.push(:no_letters) }
  word
}

fn Generated.attach(edit self, neighbors: [Part], part: Part, rules: [Rule]) {
  next = part.spelling.letters
  matching = rules.filter(rule => {
    fits(part, rule.right_part)
      and neighbors.any(neighbor => fits(neighbor, rule.left_part))
      and matches_letters(rule, @spelling, next)
  })

  best = matching.max_by(specificity) else {
    @spelling = unicode.nfc(@spelling + next)
    return
  }

  left = neighbors.first_where(neighbor => fits(neighbor, best.left_part))
    else panic("a matching rule has a part on its left")
  joint = Joint { left_part: left.id, right_part: part.id }
  spelling = apply(best, @spelling, next)
  is_contested = matching.any(rule => {
    specificity(rule) == specificity(best) and apply(rule, @spelling, next) != spelling
  })

  is_doubted = matching.any(rule => rule.is_doubtful and specificity(rule) == specificity(best))
  if is_contested { @doubts.push(:rules_disagree(joint)) }
  if is_doubted { @doubts.push(:doubtful_rule(joint)) }
  was = "{best.left}{best.right}"
  @joins.push(Join { at: joint, was, becomes: best.becomes.letters, note: best.note })
  @spelling = spelling
}

// Whether a part can be on one side of a rule. An empty one is passed over unless it's named there.
fn fits(part: Part, named: PartId?) -> Bool {
  match named {
    some(id) => id == part.id
    none => not part.spelling.letters.is_empty()
  }
}

// A rule matches whole letters only, so one for "a" leaves alone an "a" that carries a mark.
fn matches_letters(rule: Rule, word: Str, next: Str) -> Bool {
  (left, right) = (rule.left.letters[..], rule.right.letters[..])
  word.ends_with(left)
    and next.starts_with(right)
    and is_between_letters(word, word.size - left.size)
    and is_between_letters(next, right.size)
}

fn is_between_letters(text: Str, at: Int) -> Bool { unicode.grapheme_start(text, at) == at }

// The rule that names more parts wins, and then the one that matches more letters.
fn specificity(rule: Rule) -> (Int, Int) {
  named = [rule.left_part is not none, rule.right_part is not none].count(is_named => is_named)
  (named, unicode.grapheme_count(rule.left.letters) + unicode.grapheme_count(rule.right.letters))
}

fn apply(rule: Rule, word: Str, next: Str) -> Text {
  unicode.nfc(
    "{word.trim_suffix(rule.left.letters)}{rule.becomes}{next.trim_prefix(rule.right.letters)}"
  )
}
