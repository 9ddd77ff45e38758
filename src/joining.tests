import ./samples { spelled }

// Each part's id is its position.
fn parts_of(spellings: [Str]) -> List<Part> {
  List.filled_by(spellings.size, i => Part {
    id: "{i}",
    spelling: spelled(spellings[i]),
    meaning: "{i}",
  })
}

fn rule(left: Str, right: Str, becomes: Str) -> Rule {
  Rule { left: spelled(left), right: spelled(right), becomes: spelled(becomes) }
}

// Returns none if the form is doubtful.
fn sure(spellings: [Str], rules: [Rule]) -> Text? {
  word = generate(parts_of(spellings), rules)
  if word.doubts.is_empty() { word.spelling } else { none }
}

const first_joint = Joint { left_part: "0", right_part: "1" }

test "a rule applies where parts meet, and nowhere else" {
  word = generate(parts_of(["kaika", "itai", "s"]), [rule("a", "i", "en")])
  expect word.spelling == "kaikentais"
  expect word.joins == [Join { at: first_joint, was: "ai", becomes: "en", note: "" }]
}

test "parts meet across one that has no letters" {
  expect sure(["", "ka", "", "it"], [rule("a", "i", "e")]) == "ket"
}

test "a rule sees what the join before it left" {
  expect sure(["ka", "i", "o"], [rule("a", "i", "e"), rule("e", "o", "eyo")]) == "keyo"
}

test "a rule that names a part beats a longer one, which beats a shorter one" {
  (short, long) = (rule("g", "k", "kk"), rule("ng", "k", "nk"))
  named = Rule { ..rule("", "", "i"), right_part: "2" }
  expect sure(["ang", "kang", "ka"], [short, long, named]) == "ankangika"
  expect sure(["a", "b", "c"], [Rule { ..rule("", "", "-"), left_part: "0" }]) == "a-bc"
}

test "equally specific rules raise a doubt only if they disagree" {
  rules = [rule("a", "", "e"), rule("", "i", "y")]
  expect generate(parts_of(["ka", "it"]), rules).doubts == [:rules_disagree(first_joint)]
  expect sure(["ka", "at"], [rule("a", "", ""), rule("", "a", "")]) == "kat"
}

test "a doubtful rule or part raises a doubt only where it's used" {
  unsure = Rule { ..rule("a", "i", "e"), is_doubtful: true }
  expect generate(parts_of(["ka", "it"]), [unsure]).doubts == [:doubtful_rule(first_joint)]
  expect sure(["ko", "it"], [unsure]) == "koit"
  expect sure(["ka", "it"], [unsure, rule("ka", "i", "ki")]) == "kit"

  var parts = parts_of(["ka", ""])
  parts[1].is_doubtful = true
  expect generate(parts, []).doubts == [:doubtful_part("1")]
}

test "a form with no letters is doubtful" {
  expect generate(parts_of(["a", "i"]), [rule("a", "i", "")]).doubts == [:no_letters]
}

test "a letter with a mark is a letter of its own, however it was typed" {
  expect sure(["ka\u{301}", "it"], [rule("\u{e1}", "i", "e")]) == "ket"
  expect sure(["k", "a\u{331}t"], [rule("k", "a", "g")]) == "ka\u{331}t"
  expect sure(["ka", "\u{301}"], []) == "k\u{e1}"
}

test "a rule for a vowel sign applies to the letter that carries it" {
  (parts, glide) = (parts_of(["खा", "आ"]), rule("ा", "आ", "ाया"))
  word = generate(parts, [glide])
  expect word.spelling == "खाया" and word.joins.size == 1 and word.doubts.is_empty()
  unsure = generate(parts, [Rule { ..glide, is_doubtful: true }])
  expect unsure.spelling == "खाया" and unsure.doubts == [:doubtful_rule(first_joint)]
}

test "a rule for an accent beats one for no letter, and loses to one for the whole letter" {
  lower = rule("\u{301}", "a", "\u{300}")
  (glide, whole) = (rule("", "a", "ya"), rule("\u{e1}", "a", "\u{e2}"))
  typed = each("k\u{e1}", "ka\u{301}")
  expect sure([typed, "a"], [lower]) == "k\u{e0}"
  expect sure(["k\u{105}\u{301}", "a"], [lower]) == "k\u{105}\u{300}"
  expect sure(["ka", "a"], [lower]) == "kaa"
  expect sure([typed, "a"], [lower, glide]) == "k\u{e0}"
  expect sure(["ka", "a"], [lower, glide]) == "kaya"
  expect sure([typed, "a"], [lower, glide, whole]) == "k\u{e2}"
}

table Sound | letters: Str {
  nothing   | ""
  a         | "a"
  k         | "k"
  ka        | "ka"
}

fn spellings_of(sounds: [Sound]) -> List<Text> { sounds.map(sound => Text(sound.letters)) }

test "the order of the rules never changes a form that pupils are shown as right" (
  sounds: List<Sound>,
  drawn: List<(Sound, Sound, Sound, Bool)>,
) {
  spellings = spellings_of(sounds)
  rules = drawn.map(((left, right, becomes, is_doubtful)) => {
    Rule { ..rule(left.letters, right.letters, becomes.letters), is_doubtful }
  })

  expect sure(spellings, rules) == sure(spellings, rules.reversed())
}

test "a rule applies between the parts that it names, whatever their letters" (
  before: List<Sound>,
  left: Sound,
  right: Sound,
  after: List<Sound>,
) {
  (head, tail) = (spellings_of(before + [left]), spellings_of([right] + after))
  (names_left, names_right) = each((true, true), (true, false), (false, true))
  var hyphen = Rule { ..rule("", "", "-"), is_doubtful: true }
  if names_left { hyphen.left_part = "{before.size}" }
  if names_right { hyphen.right_part = "{before.size + 1}" }

  // On a side where it names no part, a rule needs one that has letters.
  (start, end) = (head.join(""), tail.join(""))
  has_both_sides = (names_left or start != "") and (names_right or end != "")
  word = generate(parts_of(head + tail), [hyphen])
  expect word.spelling == if has_both_sides { "{start}-{end}" } else { start + end }
  expect word.doubts.any(doubt => doubt is :doubtful_rule(_)) == has_both_sides
}

test "an empty part that no rule names changes nothing" (
  sounds: List<Sound>,
  drawn: List<(Sound, Sound, Sound, u8?, u8?)>,
) {
  parts = parts_of(spellings_of(sounds))
  written = parts.filter(part => not part.spelling.letters.is_empty())
  rules = drawn.map(((left, right, becomes, left_at, right_at)) => Rule {
    ..rule(left.letters, right.letters, becomes.letters),
    left_part: if left_at is some(at) { written.get(at % 4)?.id } else { none },
    right_part: if right_at is some(at) { written.get(at % 4)?.id } else { none },
  })

  expect generate(parts, rules) == generate(written, rules)
}
