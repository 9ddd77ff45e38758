// Playing a move or a pass, and looking again at a held move once the language has changed.
part of game

spec fn Game.is_turn_of(self, pupil: Str) -> Bool {
  @clock.turn < @clock.total
    and @held is none
    and not (@is_stuck or @is_paused)
    and @teams[@clock.turn % @teams.size].pupils.has(pupil)
}

// The piece that the pupil is asking to play, if the rules allow it.
spec fn Game.legal_piece(self, language: Language, pupil: Str, part: Str) -> Piece? {
  team = @teams[@clock.turn % @teams.size]
  piece = try team.piece_in_hand(part)
  is_legal = @is_turn_of(pupil)
    and not @verb.has(piece)
    and not team.is_barred_repeat(piece, @clock.turn / @teams.size, @verb)
    and language.rulings().is_open(@verb.changed(piece))
  if is_legal { piece } else { none }
}

spec fn needs_teacher(language: Language, verb: Verb, question: Text?) -> Bool {
  status = language.form(verb).status
  status is :doubtful or (status is :generated and question is some(text) and not text.is_blank())
}

// What a move does, whether it's played at once or after a teacher has accepted it.
spec fn Game.is_after_move(self, before: Game, piece: Piece, language: Language) -> Bool {
  @held is none
    and @verb == before.verb.changed(piece)
    and @clock.turn == before.clock.turn + 1
    and @clock.time_left == turn_length
    and @moves.size == before.moves.size + 1
    and @moves.last()?.piece == piece
    and @is_stuck_or_fairly_dealt(before.teams, language)
    and every at, was in before.teams { @teams[at].score == was.score + was.points_for(@verb) }
}

// Puts a part from the pupil's team's hand into the verb. If the new form is doubtful, or the team
// has a question about one that no teacher has recorded, the move is held for a teacher.
pub fn Game.play(
  edit self,
  language: Language,
  pupil: Str,
  part: Str,
  question: Text?,
  edit rng: Rng,
) {
  claim if fails { identical(self, old self) }
  claim match (old self).legal_piece(language, pupil, part) {
    none => fails
    // Holding a move takes no points, no time and no part from the hand.
    some(piece) if needs_teacher(language, (old @verb).changed(piece), question) => succeeds
      and identical(self, Game {
        ..old self,
        held: HeldMove { piece, question, since: old @clock.as_of },
      })
    some(piece) => succeeds and @is_after_move(old self, piece, language)
  }

  claim if succeeds and @language_id == language.id {
    @respects_rulings(language.exceptions, language.families)
  }

  claim if succeeds { @runs_only_with_a_move(language) }
  claim if succeeds { (old self).team_to_move().pupils.has(pupil) }
  claim if @verb != old @verb {
    language.form(@verb).status is :generated | :exception
      and (old self).team_to_move().piece_in_hand(part) is some(piece)
      and (old self).team_to_move().holds(piece)
      and @verb == (old @verb).changed(piece)
  }

  @check_turn(pupil)
  piece = @team_to_move().piece_in_hand(part) else fail Refusal.not_in_hand
  if @verb.has(piece) { fail Refusal.already_in_verb }
  if @team_to_move().is_barred_repeat(piece, @round(), @verb) { fail Refusal.repeated_part }

  match fate_of(language, @verb.changed(piece), question) {
    :rejected => fail Refusal.rejected_form
    :held => @held = HeldMove { piece, question, since: @clock.as_of }
    :played => @make_move(language, piece, edit rng)
  }
}

// Every team whose target the new verb meets scores, whoever made the move.
fn Game.make_move(edit self, language: Language, piece: Piece, edit rng: Rng) {
  require not @is_over(), not @awaits_teacher()
  claim @is_after_move(old self, piece, language)

  turn = @clock.turn
  @verb = @verb.changed(piece)
  @teams[turn % @teams.size].spend(piece, @round())
  @sent_back = none

  var awards = List<Award>()
  for edit team in @teams {
    invariant every at, each in @teams {
      each.target() is none or each.target() == (old @teams)[at].target()
    }

    if team.collect(@verb) is some(points) { awards.push(Award { team: team.name, points }) }
  }

  @moves.push(Move { turn, piece, awards })
  @clock.next_turn()
  @refresh_deals(language, edit rng)
}

type Fate = played | held | rejected

// What becomes of a move that would make this verb. Only an exception answers a question.
fn fate_of(language: Language, verb: Verb, question: Text?) -> Fate {
  match language.form(verb).status {
    :rejected => :rejected
    :doubtful => :held
    :generated => if asked(question) is none { :played } else { :held }
    :exception => :played
  }
}

pub fn Game.pass(edit self, pupil: Str) {
  claim succeeds == (old self).is_turn_of(pupil)
  claim if fails { identical(self, old self) }
  claim if succeeds {
    identical(self, Game { ..old self, clock: @clock })
      and @clock.turn == old @clock.turn + 1
      and @clock.time_left == turn_length
  }

  @check_turn(pupil)
  @clock.next_turn()
}

fn Game.check_turn(self, pupil: Str) {
  @check_not_over_or_waiting()
  if @is_paused { fail Refusal.paused }
  if not @team_to_move().pupils.has(pupil) { fail Refusal.not_your_turn }
}

// Call this after any change to the language. It looks again at the held move, which is sent back,
// is played or goes on waiting, and at whether any move is open.
pub fn Game.follow_language(edit self, language: Language, edit rng: Rng) {
  claim if @language_id == language.id { @respects_rulings(language.exceptions, language.families) }
  claim @held is not none or @is_stuck_or_fairly_dealt(old @teams, language)
  claim @runs_only_with_a_move(language)
  claim if @clock.turn == old @clock.turn {
    every at, team in @teams {
      team.has_kept_progress((old @teams)[at], language, @verb, @turns_left_for(at))
    }
  }

  claim if old @held is some(held) {
    next = (old @verb).changed(held.piece)
    if not language.rulings().is_open(next) {
      @held is none
        and @verb == old @verb
        and @sent_back == SentBack { turn: old @clock.turn, piece: held.piece }
        and @clock == TurnClock { ..old @clock, time_left: turn_length }
        and every at, team in @teams { team.score == (old @teams)[at].score }
        and every piece: Piece { not @team_to_move().is_barred_repeat(piece, @round(), @verb) }
    } else if needs_teacher(language, next, held.question) {
      identical(self, old self)
    } else {
      @is_after_move(old self, held.piece, language)
    }
  }

  // While no move is open, nothing is dealt. Once one is, the same turn has a whole day.
  claim if old @held is none {
    time_left = if old @is_stuck and not @is_stuck { turn_length } else { old @clock.time_left }
    @clock == TurnClock { ..old @clock, time_left }
      and @is_paused == old @is_paused
      and (not @is_stuck or identical(@teams, old @teams))
  }

  // Nobody is left waiting for nothing, and ending a wait never makes a word that's unfit to show.
  claim not @waits_needlessly(language)
  claim if @verb != old @verb { language.form(@verb).status is :generated | :exception }

  // No decision takes points from anyone.
  claim @teams.size == (old @teams).size
    and every at, team in @teams { team.score >= (old @teams)[at].score }

  held = copy @held else {
    was_stuck = @is_stuck
    @refresh_deals(language, edit rng)
    if was_stuck and not @is_stuck { @clock.restart_turn() }
    return
  }

  match fate_of(language, @verb.changed(held.piece), held.question) {
    // Until it's decided, nothing is dealt, since the move was chosen for the target that its team
    // has.
    :held => {}
    :played => {
      @held = none
      @make_move(language, held.piece, edit rng)
    }
    :rejected => {
      @held = none

      // With only the minutes that it had left, a team would lose its turn to a decision at night.
      @clock.restart_turn()

      // The only way left to the team's target may start with the part that it played last turn.
      @teams[@clock.turn % @teams.size].allow_repeat()
      @sent_back = SentBack { turn: @clock.turn, piece: held.piece }
      @refresh_deals(language, edit rng)
    }
  }
}
