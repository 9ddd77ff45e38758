# Reviews
Since fixed: the first review's bugs 1 and 2, its cases of a wait that ends in fewer points and of a
pupil who knows their old team's target, and all three of the second review's bugs.

## 2027-01-08, of d3b39fe
Tried on the built server:
- 645 random games, with exceptions, families, revisions, pauses and changes of team, against a
  separate model of statuses, scores, reach, `/doubts` and who sees what.
- Joins in Latin, Devanagari, Bengali, Tamil and Korean letters, blank questions, odd names and ids,
  the longest keys in pages, and bad cursors.
- Strangers, removed accounts, repeats, moves that race with changes of team, and kills.
- 200 games of 1,200 pupils, 20,000 recordings of exceptions, and 1,000 rules that all match. The
  slowest change to a language took 2.6 s.

Turns that run out and disk faults were only read, and not tried.

### Bugs
**1. A rule misses a consonant that's part of a cluster, and pupils are shown the result as right.**
- Input: one slot has "बच" and "खर्च", and the next has "आ". A rule has `left` "च", `right` "आ" and
  `becomes` "चा". A game starts on "बच" + "आ", which is "बचा", and Red plays "खर्च".
- Right: "खर्चा". The word ends with "च", a whole letter with no mark: the virama before it belongs to
  "र". README.md says that a rule applies there, and it does in the Tamil cluster of "நக்க".
- Seen: "खर्चआ", `generated`, with no join. The move scores, and `/doubts` is empty. The form is still
  `generated` if the rule is marked doubtful. A rule for "জ" misses the Bengali "গর্জ" in the same way.
  So does a `right`: "ि" + "स्" → "िष्" joins "नि" and "स्था" as "निस्था", and not as "निष्था".

**2. In such a cluster, the rule that matches less wins.**
- Input: the parts "खर्च" and "आ", and the rules "र्च" + "आ" → "र्चा" and "्च" + "आ" → "्चया".
- Right: "खर्चा". The first rule matches all that the second does, and "र" too. README.md says that the
  one which matches more letters wins.
- Seen: "खर्चया", `generated`, with no doubt.

**3. Once a game is deleted, a pupil who was taken out of it gets their old team's secrets again.**
- Input: in the sample grammar, Red has Ann and Cy. Cy plays `eat` with `idempotency-key: k1`, and a
  teacher records "ninakula" and takes Cy out. Cy's repeat gets 404. The teacher deletes the game, and
  Cy repeats the move again.
- Right: 404, which NOTES.md gives for a pupil who's out.
- Seen: 200 with the first reply, which has Red's hand and target. The harm is slight, since Cy had
  seen them and the game is gone.

### For the owner to decide
Each of these was tried, and most are deliberate.
- **A wait can end in fewer points.** On its last turn, Red waits on `I,past,none,eat`, which would
  score 2. A teacher rejects the families `I,past` and `none,see`, and then withdraws both. Red's
  target is now worth 1. NOTES.md allows that when no move is open, but its rule 3 reads otherwise.
- **A target that needs a third move is replaced.** Red wants "we" and "past", and holds every part.
  Rejecting the family `see` replaces that target, though `like`, `we` and `past` would meet it.
  NOTES.md says that a team keeps a target which its hand can reach.
- **A pupil who's moved to a rival knows their old team's target,** which stays as it was.
- **A rival can read a part of our hand in the exceptions.** Once Red's `eat` is rejected, Blue finds
  `I,now,none,eat` there, one part away from the word.
- **A team can be left with only a removed account.** Taking out its last real pupil gets 204 and not
  `last_pupil`. Its clock runs on, with nobody to move.
- **Some rules miss, or match too much, with no doubt raised.** One for the ogonek applies to "ką" but
  not to "ką́". One for the Korean final "ᆸ" doesn't apply to "춥". The Bengali "া" + "ল" → "েল" also takes
  half of the vowel "ো", and so joins "শো" and "ল" as "শেেল".

## 2027-01-08, of 4836d8f
This looked where the review above didn't. The code hasn't changed since, so that one's bugs stand.

Tried on the built server:
- 24,000 forms of random grammars with many empty parts, against a separate model of README.md's
  joining rules. The 4 that differed were all bug 1. Also joins in Burmese and Persian letters.
- 400 languages whose slots and parts were added, removed, moved, renamed and reordered at random,
  with games, exceptions and families in them.
- 360 random games saved by three older versions, and then read and played on by this one. Each older
  version refuses the newer data.
- Data files cut short, damaged, missing, linked, replaced while in use, and opened twice. A journal
  that's cut short opens as far as it goes, and only the log says so.
- Passwords, roles, mistyped fields, 100 largest grammars, and 50,000 exceptions with families.

Tried on the real `main`, with a simulated clock and disk: each side of a deadline, turns that run out
around waits, pauses, restarts and changes of team, a wrong date, late repeats, and a full disk.

### Bugs
**1. Letters that a rule adds between empty parts at a word's start are missed by the next rule.**
- Input: three slots have `it` "" and `them` "da"; `he` ""; and `go` "al" and `cry` "cha". Two rules
  turn "" + "" into "yi", with `right_part` `he`, and `left_part` `it` in one and `them` in the other.
  A third turns "i" + "a" into "ee", and names no part. A game starts on `it,he,cry`, which is
  "yicha", and Red plays `go`.
- Right: "yeel". The word so far ends with "i" and the next part starts with "a", which is where
  README.md says that a rule applies. It does in `them,he,go`, which is "dayeel".
- Seen: "yial", `generated`. The move is played, and `/doubts` is empty. The form is still `generated`
  if the third rule is marked doubtful, and the rule is still missed if its `right_part` is `go`.

**2. In Burmese, a rule matches a letter without its vowel sign.**
- Input: the part "မ", and then "စား" or "စို". A rule has `left` "မ", `right` "စ" and `becomes` "မဇ".
- Right: "မစား" and "မစို". Unicode calls both "ာ" and "ိ" marks. NOTES.md says that a letter with a
  mark is a letter of its own, and its rule 9 that a rule matches whole letters only.
- Seen: "မဇား", `generated`, though "မစို" is left alone.
- The sign also counts as a letter when rules are ranked. For "လာ" + "တယ်", the rule "ာ" + "တ" → "Y"
  matches a letter and a half, and so should beat "လာ" + "" → "X", which matches one. The form is
  "Xတယ်", with no doubt. The same rules in Devanagari are ranked rightly.

**3. A pass that's repeated after a day spends the team's next turn.** This was seen in simulation.
- Input: Ann passes for Red with `idempotency-key: k`. Blue's turn runs out, and 25 hours after the
  pass, Ann's device sends the same request again.
- Right: the first reply, and no change. NOTES.md promises that of a repeat, and gives no time limit.
- Seen: 200, and the game goes from Red's turn 3 to Blue's turn 4. A repeat after 23 hours is safe. It
  takes a late retry, but turns here last a day.

### For the owner to decide
- **A wrong date on the server can end games for good.** With the date 25 days ahead, a teacher
  records an unrelated exception, and the language's running game is still over once the date is put
  right. A move made while the date is 25 days behind ends its game when it's put right.
- **Turns run out while the disk is full.** Moves get 507, and so does a teacher who tries to pause.
- **No admin can be removed, or have a password reset.** Starting with a new `ADMIN_NAME` adds a second
  one, who gets `outranked` for both. An admin who has left the school keeps their access.
- **A pause doesn't show while a move waits.** The board is the same before and after it, so a teacher
  can't tell whether the clock will start once they decide.
- **Many exceptions make a family slow.** With 200 games of 12 teams in a grammar of 8 slots of 30
  parts, rejecting a family that holds their word took 2.6 s with 5,000 exceptions, and 28 s with
  50,000. Other writes wait for it. Exceptions have no limit, and such a change is given 60 s.
- **Two more odd spellings raise no doubt.** A form that's only a tone mark, or only "-", is
  `generated`, though it has no letters. A `left` that's only the Persian zero-width non-joiner is
  accepted, and doesn't match a word that ends with one.
