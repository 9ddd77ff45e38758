# Reviews

## 2027-01-08, of d3b39fe
Tried on the built server:
- 645 random games, with exceptions, families, revisions, pauses and changes of team, against a
  separate model of statuses, scores, reach, `/doubts` and who sees what.
- Joins in Latin, Devanagari, Bengali, Tamil and Korean letters, blank questions, odd names and ids,
  the longest keys in pages, and bad cursors.
- Strangers, removed accounts, repeats, moves that race with changes of team, and kills.
- 200 games of 1,200 pupils, 20,000 recordings of exceptions, and 1,000 rules that all match. The
  slowest change to a language took 2.6 s.

Turns that run out and disk faults were only read, and not tried.

### Bugs
**1. A rule misses a consonant that's part of a cluster, and pupils are shown the result as right.**
- Input: one slot has "बच" and "खर्च", and the next has "आ". A rule has `left` "च", `right` "आ" and
  `becomes` "चा". A game starts on "बच" + "आ", which is "बचा", and Red plays "खर्च".
- Right: "खर्चा". The word ends with "च", a whole letter with no mark: the virama before it belongs to
  "र". README.md says that a rule applies there, and it does in the Tamil cluster of "நக்க".
- Seen: "खर्चआ", `generated`, with no join. The move scores, and `/doubts` is empty. The form is still
  `generated` if the rule is marked doubtful. A rule for "জ" misses the Bengali "গর্জ" in the same way.
  So does a `right`: "ि" + "स्" → "िष्" joins "नि" and "स्था" as "निस्था", and not as "निष्था".

**2. In such a cluster, the rule that matches less wins.**
- Input: the parts "खर्च" and "आ", and the rules "र्च" + "आ" → "र्चा" and "्च" + "आ" → "्चया".
- Right: "खर्चा". The first rule matches all that the second does, and "र" too. README.md says that the
  one which matches more letters wins.
- Seen: "खर्चया", `generated`, with no doubt.

**3. Once a game is deleted, a pupil who was taken out of it gets their old team's secrets again.**
- Input: in the sample grammar, Red has Ann and Cy. Cy plays `eat` with `idempotency-key: k1`, and a
  teacher records "ninakula" and takes Cy out. Cy's repeat gets 404. The teacher deletes the game, and
  Cy repeats the move again.
- Right: 404, which NOTES.md gives for a pupil who's out.
- Seen: 200 with the first reply, which has Red's hand and target. The harm is slight, since Cy had
  seen them and the game is gone.

### For the owner to decide
Each of these was tried, and most are deliberate.
- **A wait can end in fewer points.** On its last turn, Red waits on `I,past,none,eat`, which would
  score 2. A teacher rejects the families `I,past` and `none,see`, and then withdraws both. Red's
  target is now worth 1. NOTES.md allows that when no move is open, but its rule 3 reads otherwise.
- **A target that needs a third move is replaced.** Red wants "we" and "past", and holds every part.
  Rejecting the family `see` replaces that target, though `like`, `we` and `past` would meet it.
  NOTES.md says that a team keeps a target which its hand can reach.
- **A pupil who's moved to a rival knows their old team's target,** which stays as it was.
- **A rival can read a part of our hand in the exceptions.** Once Red's `eat` is rejected, Blue finds
  `I,now,none,eat` there, one part away from the word.
- **A team can be left with only a removed account.** Taking out its last real pupil gets 204 and not
  `last_pupil`. Its clock runs on, with nobody to move.
- **Some rules miss, or match too much, with no doubt raised.** One for the ogonek applies to "ką" but
  not to "ką́". One for the Korean final "ᆸ" doesn't apply to "춥". The Bengali "া" + "ল" → "েল" also takes
  half of the vowel "ো", and so joins "শো" and "ল" as "শেেল".
