// A team in one game. Its hand and target are private to this module.
import random { Rng }
import server/store
import ./dealing { Deal, HandSize, Steps, Target, has_open_move }
import ./language { Language, Rulings }
import ./roles { Viewer }
import ./verb { Piece, Verb }

pub const max_pupils = 100

data Played { piece: Piece, round: Int }

pub type Team {
  pub readonly name: Text,
  pub readonly pupils: List<Text>,
  pub readonly score: Int = 0,
  deal: Deal = Deal {},
  last_played: Played? = none,  // since its latest deal, or move that was sent back
}

pub Team is store.Row

pub fn Team.new(name: Str, pupils: [Text]) -> Team { Team { name, pupils } }

pub spec fn Team.lists_each_pupil_once(self) -> Bool {
  every id: Text { @pupils.count(pupil => pupil == id) <= 1 }
}

pub fn Team.add_pupil(edit self, id: Str) {
  claim if (old self).lists_each_pupil_once() and not (old @pupils).has(id) {
    @lists_each_pupil_once()
  }

  @pupils.push(id)
}

pub fn Team.remove_pupil(edit self, id: Str) {
  claim if (old self).lists_each_pupil_once() {
    @lists_each_pupil_once()
      and @pupils.size == (old @pupils).size - if (old @pupils).has(id) { 1 } else { 0 }
  }

  prove @pupils.count(pupil => pupil != id) + @pupils.count(pupil => pupil == id) == @pupils.size
  @pupils.retain(pupil => pupil != id)
}

pub fn Team.piece_in_hand(self, part: Str) -> Piece? {
  claim match result {
    some(piece) => @holds(piece) and piece.part == part
    none => every piece in @deal.hand { piece.part != part }
  }

  @deal.hand.first_where(piece => piece.part == part)
}

pub fn Team.holds_any(self, parts: Set<Text>) -> Bool {
  @deal.hand.any(piece => parts.has(piece.part))
}

pub fn Team.has_target(self) -> Bool { @deal.target is not none }

pub spec fn Team.holds(self, piece: Piece) -> Bool { @deal.hand.has(piece) }

pub spec fn Team.target(self) -> Target? { @deal.target }

// The points that the team wins if this becomes the shared verb.
pub spec fn Team.points_for(self, verb: Verb) -> Int {
  if @deal.target is some(target) and target.is_met_by(verb) { target.points } else { 0 }
}

// What dealing owes a team that was `before`. It has a target that it can reach, unless it has no
// turn left. A new one can be met in the turns that are left, and no part is barred from it.
pub spec fn Team.is_fairly_dealt(
  self,
  before: Team,
  language: Language,
  verb: Verb,
  turns_left: Int,
) -> Bool {
  if @deal.target is none { return turns_left <= 0 }
  if @deal.target == before.deal.target { return @deal.reaches_in(2, language.rulings(), verb) }
  @deal.reaches_in(turns_left, language.rulings(), verb) and @last_played is none
}

// A team that has a turn left keeps its target, or has one that's worth as much and is no further
// away.
pub spec fn Team.has_kept_progress(
  self,
  before: Team,
  language: Language,
  verb: Verb,
  turns_left: Int,
) -> Bool {
  lost = before.deal.target else return true
  new = @deal.target else return turns_left <= 0
  missing = lost.pieces.count(piece => not verb.has(piece))
  new == lost
    or (new.points == lost.points and @deal.reaches_in(max(missing, 1), language.rulings(), verb))
}

pub spec fn Team.has_no_unreachable_target(self, rulings: Rulings, verb: Verb) -> Bool {
  @deal.target is none or @deal.reaches_in(2, rulings, verb)
}

pub fn Team.is_cut_off(self, rulings: Rulings, verb: Verb) -> Bool {
  claim result == not @has_no_unreachable_target(rulings, verb)

  @deal.target is not none and not @deal.is_in_reach(rulings, verb)
}

pub fn Team.has_playable_target_piece(self, language: Language, verb: Verb) -> Bool {
  claim if result { has_open_move(language, verb) }

  target = @deal.target else return false
  target.pieces.any(piece => dealing.is_playable(language, verb, piece))
}

pub fn Team.shares_secrets_with(self, viewer: Viewer) -> Bool {
  viewer.is_teacher or @pupils.has(viewer.id)
}

// Returns the hand and target to the team's own pupils, and to teachers.
pub fn Team.secrets_for(self, viewer: Viewer) -> Deal? {
  claim (result is not none) == (viewer.is_teacher or @pupils.has(viewer.id))

  if @shares_secrets_with(viewer) { @deal } else { none }
}

// Whether the two differ at most in who is in them.
pub spec fn Team.differs_only_in_pupils(self, other: Team) -> Bool {
  identical(self, Team { ..other, pupils: @pupils })
}

// Whether the two differ at most in their deals, whose targets are worth as much and as far away.
pub spec fn Team.differs_only_in_deal(self, other: Team, verb: Verb) -> Bool {
  identical(self, Team { ..other, deal: @deal })
    and @deal.target?.points == other.deal.target?.points
    and @distance(verb) == other.distance(verb)
}

pub spec fn Team.has_same_deal(self, other: Team) -> Bool { identical(@deal, other.deal) }

// Returns how many of its target's pieces the verb lacks.
fn Team.distance(self, verb: Verb) -> Int? {
  @deal.target.map(target => target.pieces.count(piece => not verb.has(piece)))
}

// Returns the team without whatever the viewer may not see.
pub fn Team.seen_by(self, viewer: Viewer) -> Team {
  Team { name: @name, pupils: @pupils, score: @score, deal: @secrets_for(viewer) else Deal {} }
}

// Whether the two differ at most in secrets that aren't this pupil's.
pub spec fn Team.looks_like(self, other: Team, pupil: Str) -> Bool {
  if @pupils.has(pupil) { return identical(self, other) }
  @name == other.name and @pupils == other.pupils and @score == other.score
}

// Two teams that want the same slot would otherwise undo each other's move until the game ends.
// So a piece can't be played in two rounds running, unless that scores.
pub fn Team.is_barred_repeat(self, piece: Piece, round: Int, verb: Verb) -> Bool {
  claim result
    == (@last_played is some(last)
      and last.piece == piece
      and last.round + 1 == round
      and @points_for(verb.changed(piece)) == 0)

  scores = @deal.target is some(target) and target.is_met_by(verb.changed(piece))
  @last_played == Played { piece, round: round - 1 } and not scores
}

pub spec fn Team.may_repeat(self) -> Bool { @last_played is none }

pub fn Team.allow_repeat(edit self) { @last_played = none }

// A piece that the target needs stays in the hand, to be played again if a rival replaces it.
pub fn Team.spend(edit self, piece: Piece, round: Int) {
  claim every held in old @deal.hand {
    is_needed = @deal.target is some(target) and target.pieces.has(held)
    @holds(held) == (is_needed or held != piece)
  }

  @last_played = Played { piece, round }
  if @deal.target is some(target) and target.pieces.has(piece) { return }
  @deal.hand.retain(held => held != piece)
}

// Scores the target if the verb meets it, and returns the points.
pub fn Team.collect(edit self, verb: Verb) -> Steps? {
  target = try @deal.target
  if not target.is_met_by(verb) { return none }
  @score += target.points
  @deal.target = none
  target.points
}

// Deals again, unless the team has a target that it can still reach.
pub fn Team.refresh(
  edit self,
  language: Language,
  verb: Verb,
  hand_size: HandSize,
  turns_left: Int,
  edit rng: Rng,
) {
  proved require turns_left <= 0 or has_open_move(language, verb)
  claim @is_fairly_dealt(old self, language, verb, turns_left)
  claim @has_kept_progress(old self, language, verb, turns_left)
  claim if (old @deal).reaches_in(2, language.rulings(), verb) { identical(self, old self) }
  claim @score == old @score

  if @deal.is_in_reach(language.rulings(), verb) { return }
  @deal_again(language, verb, hand_size, turns_left, edit rng)
}

// What `deal_again` makes of a team that was `before`.
pub spec fn Team.is_after_new_deal(
  self,
  before: Team,
  language: Language,
  verb: Verb,
  turns_left: Int,
) -> Bool {
  @name == before.name
    and @score == before.score
    and @may_repeat()
    and @has_no_unreachable_target(language.rulings(), verb)
    and if turns_left <= 0 or has_open_move(language, verb) {
      @is_fairly_dealt(before, language, verb, turns_left)
        and @has_kept_progress(before, language, verb, turns_left)
    }
}

// If the team has a target, the new one is worth as much and is no further away, so the turns that
// it spent aren't lost.
pub fn Team.deal_again(
  edit self,
  language: Language,
  verb: Verb,
  hand_size: HandSize,
  turns_left: Int,
  edit rng: Rng,
) {
  claim @is_after_new_deal(old self, language, verb, turns_left)

  @allow_repeat()
  distance = @distance(verb) else 2
  steps: Steps = if min(distance, turns_left) <= 1 { 1 } else { 2 }
  @deal = if turns_left > 0 {
    dealing.deal(language, verb, hand_size, steps, @deal.target?.points, edit rng)
  } else {
    Deal {}
  }
}
