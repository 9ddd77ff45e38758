import ./samples { spelled }

// Each part's id is its position.
fn parts_of(spellings: [Str]) -> List<Part> {
  List.filled_by(spellings.size, i => Part {
    id: "{i}",
    spelling: spelled(spellings[i]),
    meaning: "{i}",
  })
}

fn rule(left: Str, right: Str, becomes: Str) -> Rule {
  Rule { left: spelled(left), right: spelled(right), becomes: spelled(becomes) }
}

// Returns none if the form is doubtful.
fn sure(spellings: [Str], rules: [Rule]) -> Text? {
  word = generate(parts_of(spellings), rules)
  if word.doubts.is_empty() { word.spelling } else { none }
}

const first_joint = Joint { left_part: "0", right_part: "1" }

test "a rule applies where parts meet, and nowhere else" {
  word = generate(parts_of(["kaika", "itai", "s"]), [rule("a", "i", "en")])
  expect word.spelling == "kaikentais"
  expect word.joins == [Join { at: first_joint, was: "ai", becomes: "en", note: "" }]
}

test "parts meet across one that has no letters" {
  expect sure(["", "ka", "", "it"], [rule("a", "i", "e")]) == "ket"
}

test "a rule sees what the join before it left" {
  expect sure(["ka", "i", "o"], [rule("a", "i", "e"), rule("e", "o", "eyo")]) == "keyo"
}

test "a part is still on a rule's left after another rule has taken all of its letters" {
  expect sure(["a", "i", "ko"], [rule("a", "i", ""), rule("", "k", "yik")]) == "yiko"
}

test "a rule that names a part beats a longer one, which beats a shorter one" {
  (short, long) = (rule("g", "k", "kk"), rule("ng", "k", "nk"))
  named = Rule { ..rule("", "", "i"), right_part: "2" }
  expect sure(["ang", "kang", "ka"], [short, long, named]) == "ankangika"
  expect sure(["a", "b", "c"], [Rule { ..rule("", "", "-"), left_part: "0" }]) == "a-bc"
}

test "equally specific rules raise a doubt only if they disagree" {
  rules = [rule("a", "", "e"), rule("", "i", "y")]
  expect generate(parts_of(["ka", "it"]), rules).doubts == [:rules_disagree(first_joint)]
  expect sure(["ka", "at"], [rule("a", "", ""), rule("", "a", "")]) == "kat"
}

test "a doubtful rule or part raises a doubt only where it's used" {
  unsure = Rule { ..rule("a", "i", "e"), is_doubtful: true }
  expect generate(parts_of(["ka", "it"]), [unsure]).doubts == [:doubtful_rule(first_joint)]
  expect sure(["ko", "it"], [unsure]) == "koit"
  expect sure(["ka", "it"], [unsure, rule("ka", "i", "ki")]) == "kit"

  var parts = parts_of(["ka", ""])
  parts[1].is_doubtful = true
  expect generate(parts, []).doubts == [:doubtful_part("1")]
}

test "a form with no letters is doubtful" {
  expect generate(parts_of(["a", "i"]), [rule("a", "i", "")]).doubts == [:no_letters]
}

test "a letter with a mark is a letter of its own, however it was typed" {
  expect sure(["ka\u{301}", "it"], [rule("\u{e1}", "i", "e")]) == "ket"
  expect sure(["k", "a\u{331}t"], [rule("k", "a", "g")]) == "ka\u{331}t"
  expect sure(["ka", "\u{301}"], []) == "k\u{e1}"
}

test "a rule for a vowel sign applies to the letter that carries it" {
  (parts, glide) = (parts_of(["खा", "आ"]), rule("ा", "आ", "ाया"))
  word = generate(parts, [glide])
  expect word.spelling == "खाया" and word.joins.size == 1 and word.doubts.is_empty()
  unsure = generate(parts, [Rule { ..glide, is_doubtful: true }])
  expect unsure.spelling == "खाया" and unsure.doubts == [:doubtful_rule(first_joint)]
}

test "a rule for an accent beats one for no letter, and loses to one for the whole letter" {
  lower = rule("\u{301}", "a", "\u{300}")
  (glide, whole) = (rule("", "a", "ya"), rule("\u{e1}", "a", "\u{e2}"))
  typed = each("k\u{e1}", "ka\u{301}")
  expect sure([typed, "a"], [lower]) == "k\u{e0}"
  expect sure(["k\u{105}\u{301}", "a"], [lower]) == "k\u{105}\u{300}"
  expect sure(["ka", "a"], [lower]) == "kaa"
  expect sure([typed, "a"], [lower, glide]) == "k\u{e0}"
  expect sure(["ka", "a"], [lower, glide]) == "kaya"
  expect sure([typed, "a"], [lower, glide, whole]) == "k\u{e2}"
}

table Sound | letters: Str {
  nothing   | ""
  a         | "a"
  k         | "k"
  ka        | "ka"
}

fn spellings_of(sounds: [Sound]) -> List<Text> { sounds.map(sound => Text(sound.letters)) }

test "the order of the rules never changes a form that pupils are shown as right" (
  sounds: List<Sound>,
  drawn: List<(Sound, Sound, Sound, Bool)>,
) {
  spellings = spellings_of(sounds)
  rules = drawn.map(((left, right, becomes, is_doubtful)) => {
    Rule { ..rule(left.letters, right.letters, becomes.letters), is_doubtful }
  })

  expect sure(spellings, rules) == sure(spellings, rules.reversed())
}

test "a rule applies between the parts that it names, whatever their letters" (
  before: List<Sound>,
  left: Sound,
  right: Sound,
  after: List<Sound>,
) {
  (head, tail) = (spellings_of(before + [left]), spellings_of([right] + after))
  (names_left, names_right) = each((true, true), (true, false), (false, true))
  var hyphen = Rule { ..rule("", "", "-"), is_doubtful: true }
  if names_left { hyphen.left_part = "{before.size}" }
  if names_right { hyphen.right_part = "{before.size + 1}" }

  // On a side where it names no part, a rule needs letters.
  (start, end) = (head.join(""), tail.join(""))
  has_both_sides = (names_left or start != "") and (names_right or end != "")
  word = generate(parts_of(head + tail), [hyphen])
  expect word.spelling == if has_both_sides { "{start}-{end}" } else { start + end }
  expect word.doubts.any(doubt => doubt is :doubtful_rule(_)) == has_both_sides
}

test "an empty part that no rule names changes nothing" (
  sounds: List<Sound>,
  drawn: List<(Sound, Sound, Sound, u8?, u8?)>,
) {
  parts = parts_of(spellings_of(sounds))
  written = parts.filter(part => not part.spelling.letters.is_empty())
  rules = drawn.map(((left, right, becomes, left_at, right_at)) => Rule {
    ..rule(left.letters, right.letters, becomes.letters),
    left_part: if left_at is some(at) { written.get(at % 4)?.id } else { none },
    right_part: if right_at is some(at) { written.get(at % 4)?.id } else { none },
  })

  expect generate(parts, rules) == generate(written, rules)
}

// Letters of several scripts, each written out as a base and then its marks in Unicode's order.
table Letter       | characters: Str {
  a                | "a"
  a_acute          | "a\u{301}"
  a_ogonek_acute   | "a\u{328}\u{301}"
  e_dot_circumflex | "e\u{323}\u{302}"
  greek_iota       | "\u{3b9}\u{308}\u{301}"
  devanagari_khaa  | "\u{916}\u{93e}"
  devanagari_kem   | "\u{915}\u{947}\u{902}"
  tamil_ko         | "\u{b95}\u{bc6}\u{bbe}"
  thai_nam         | "\u{e19}\u{e49}\u{e33}"
  japanese_ga      | "\u{304b}\u{3099}"
  devanagari_r     | "\u{930}\u{94d}"
  devanagari_ca    | "\u{91a}"
  burmese_saa      | "\u{1005}\u{102c}\u{1038}"
  malayalam_reph   | "\u{d4e}"
  joiner           | "\u{200d}"
}

data Ending { characters: Text, half_letters: Int }

// Each way for a word to end, from nothing to all of it, and how much that counts for.
fn endings_of(word: [Letter]) -> List<Ending> {
  var endings: List<Ending> = [Ending { characters: "", half_letters: 0 }]
  for letter in word.reversed() {
    after = endings.last() else panic("there's always the empty ending")
    for (at, _) in unicode.char_indices(letter.characters).list().reversed() {
      endings.push(Ending {
        characters: "{letter.characters[at..]}{after.characters}",
        half_letters: after.half_letters + if at == 0 { 2 } else { 1 },
      })
    }
  }

  endings
}

fn written(word: [Letter]) -> Text { word.map(letter => Text(letter.characters)).join("") }

test "a rule replaces its `left` if the word ends with that, and otherwise does nothing" (
  start: Letter,
  end: Letter,
  other: Letter,
) {
  word = written([start, end])
  lefts = endings_of([start, end]) + endings_of([other, end]) + endings_of([other])
  for left in lefts.map(ending => ending.characters) + [Text("\u{323}"), Text("e\u{323}")] {
    expected = if word.strip_suffix(left) is some(stem) { "{stem}-o" } else { "{word}io" }
    expect sure([word, "io"], [rule(left, "i", "-")]) == unicode.nfc(expected)
  }
}

test "of two rules, the one that matches more wins, and leading marks are half a letter" (
  start: Letter,
  end: Letter,
) {
  (word, endings) = (written([start, end]), endings_of([start, end]))
  for first in endings {
    for second in endings {
      for right in ["", "i"] {
        (one, two) = (rule(first.characters, "", "1"), rule(second.characters, right, "2"))
        lead = first.half_letters - (second.half_letters + 2 * right.size)
        form = sure([word, "i"], [one, two])
        if lead == 0 { expect form is none }
        if lead != 0 {
          expect form == sure([word, "i"], [if lead > 0 { one } else { two }])
        }
      }
    }
  }
}

test "a `left` that doesn't begin with a mark never takes part of a letter" {
  (word, left) = each(
    ("k\u{e1}", "a"),
    ("ka\u{331}", "a"),
    ("\u{915}\u{94d}\u{937}\u{93e}", "\u{937}"),  // a conjunct's last consonant, with a vowel sign
    ("\u{d55c}", "\u{11ab}"),                     // the last sound of a Korean syllable
    ("\u{d28}\u{d4d}", "\u{d28}"),
  )

  expect sure([word, "i"], [rule(left, "i", "-"), rule("\u{300}", "i", "+")]) == "{word}i"
}

test "a rule applies to a consonant in a cluster" {
  glide = rule("च", "आ", "चा")
  expect sure(["खर्च", "आ"], [glide]) == "खर्चा"
  unsure = generate(parts_of(["खर्च", "आ"]), [Rule { ..glide, is_doubtful: true }])
  expect unsure.doubts == [:doubtful_rule(first_joint)]
  expect sure(["গর্জ", "আ"], [rule("জ", "আ", "জা")]) == "গর্জা"
  expect sure(["नि", "स्था"], [rule("ि", "स्", "िष्")]) == "निष्था"
}

test "a rule for a bare consonant leaves one that carries marks alone" {
  expect sure(["नि", "स्था"], [rule("ि", "स", "िष")]) == "निस्था"
  expect sure(["မ", "စ"], [rule("မ", "စ", "မဇ")]) == "မဇ"
  expect sure(["မ", "စား"], [rule("မ", "စ", "မဇ")]) == "မစား"
}

test "the rule that matches more wins in a cluster, and beside a Burmese vowel sign" {
  (parts, rules, form) = each(
    (["खर्च", "आ"], [rule("र्च", "आ", "र्चा"), rule("\u{094d}च", "आ", "\u{094d}चया")], "खर्चा"),
    (["လာ", "တယ်"], [rule("ာ", "တ", "Y"), rule("လာ", "", "X")], "လYယ်"),
  )

  expect sure(parts, rules) == form
}

// Returns the characters of a Unicode category, such as "M".
fn characters_in(category: Str) -> List<Char> {
  ranges = unicode.category_ranges(category) else panic("no such category")
  var found = List<Char>()
  for range in ranges.chunks(2) {
    for code in range[0]..=range[1] { found.push(Char.of(u32(code)) else panic("a surrogate")) }
  }

  found
}

// `base` is a letter, and so is `base` with `mark`, wherever a rule meets or counts them.
fn expect_two_letters(base: Char, mark: Char) {
  (bare, marked, sign) = ("{base}", "{base}{mark}", "{mark}")
  word = marked + bare
  if unicode.nfc(word) != word or unicode.nfd(word) != word { return }

  expect sure([word, "i"], [rule(bare, "i", "-")]) == "{marked}-"
  expect sure([marked, "i"], [rule(bare, "i", "-")]) == "{marked}i"
  expect sure(["i", word], [rule("i", marked, "-")]) == "-{bare}"
  expect sure(["i", word], [rule("i", bare, "-")]) == "i{word}"

  // Two rules tie, and so raise a doubt, only if they match as many letters.
  expect sure([word, "xy"], [rule(word, "", "1"), rule("", "xy", "2")]) is none
  expect sure(["xy", word], [rule("", word, "1"), rule("xy", "", "2")]) is none

  // The marks that begin a text are one letter, or half of one in a `left`.
  signs = sign + sign
  expect sure(["x", signs], [rule("", signs, "1"), rule("x", "", "2")]) is none
  expect sure(["x", signs], [rule("x", sign, "-")]) == unicode.nfc("x{signs}")
  expect sure([marked, "i"], [rule(sign, "", "1"), rule("", "", "2")]) == "{bare}1i"
  expect sure([marked, "i"], [rule(sign, "", "1"), rule("", "i", "2")]) == "{marked}2"
}

test "in every script, a letter is a character that isn't a mark, with the marks that follow it" {
  set_time_limit(120s)

  // Each of Unicode's marks is tried on letters from its own block, which is mostly one script's.
  am: List<Char> = ['\u{e33}', '\u{eb3}']
  letters = characters_in("L").filter(letter => not am.has(letter)).group_by(it => Int(it) / 128)
  for mark in characters_in("M") + am {
    expect_two_letters('q', mark)
    near = letters.get(Int(mark) / 128) else continue
    for at in 0..near.size by 16 { expect_two_letters(near[at], mark) }
  }
}

test "a rule sees the letters that the rule before it added at a word's start" {
  glide = Rule { ..rule("", "", "yi"), left_part: "0", right_part: "1" }
  merge = rule("i", "a", "ee")
  expect sure(["da", "", "al"], [glide, merge]) == "dayeel"
  expect sure(["", "", "cha"], [glide, merge]) == "yicha"
  expect sure(["", "", "al"], [rule("", "a", "ya")]) == "al"
  expect sure(["", "", "al"], [glide, merge]) == "yeel"
  expect sure(["", "", "al"], [glide, Rule { ..merge, right_part: "2" }]) == "yeel"

  unsure = generate(parts_of(["", "", "al"]), [glide, Rule { ..merge, is_doubtful: true }])
  expect unsure.spelling == "yeel"
  expect unsure.doubts == [:doubtful_rule(Joint { left_part: "1", right_part: "2" })]
}

// Each part comes with what a rule that names it, and the part before, puts between the two.
test "once a word has letters, a rule that names no left part applies, wherever they came from" (
  first: Sound,
  drawn: List<(Sound, Sound?)>,
  last: Sound,
) {
  var spellings = spellings_of([first]), rules = List<Rule>(), so_far = Text(first.letters)
  for at, (sound, glide) in drawn.first_items(each(1, 2, 4)) {
    if glide is some(added) {
      rules.push(Rule { ..rule("", "", added.letters), left_part: "{at}", right_part: "{at + 1}" })
      so_far.add(added.letters)
    }

    spellings.push(sound.letters)
    so_far.add(sound.letters)
  }

  // The last part is either named, and then may be empty, or the only one that starts with "o".
  ending = so_far.last_bytes(each(0, 1))
  if each(true, false) {
    rules.push(Rule { ..rule(ending, "", "-"), right_part: "{spellings.size}" })
    spellings.push(last.letters)
    joined = if so_far.is_empty() { "" } else { "{so_far.trim_suffix(ending)}-" }
    expect generate(parts_of(spellings), rules).spelling == joined + last.letters
  } else {
    rules.push(rule(ending, "o", "-"))
    spellings.push("o")
    joined = if so_far.is_empty() { "o" } else { "{so_far.trim_suffix(ending)}-" }
    expect generate(parts_of(spellings), rules).spelling == joined
  }
}
