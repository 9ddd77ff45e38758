// What a viewer may see of a game.
part of game

// Returns the game without the secrets that the viewer may not see. Make every reply from this.
pub fn Game.seen_by(take self, viewer: Viewer) -> Game {
  // Nobody loses sight of their own move, or of the fact that one is waiting.
  claim result.held_for(viewer) == (old self).held_for(viewer)
  claim result.sent_back_for(viewer) == (old self).sent_back_for(viewer)
  claim (result.held is none) == (old @held is none)

  if @held is not none { @held = @held_for(viewer) else hidden_move }
  @sent_back = @sent_back_for(viewer)
  @teams = @teams.map(team => team.seen_by(viewer))
  self
}

// Returns the held move to its own team's pupils, and to teachers.
pub fn Game.held_for(self, viewer: Viewer) -> HeldMove? {
  if @team_to_move().shares_secrets_with(viewer) { @held } else { none }
}

// The same for the move that was sent back, whoever's turn it is now.
pub fn Game.sent_back_for(self, viewer: Viewer) -> SentBack? {
  move = try @sent_back
  if @team_at(move.turn).shares_secrets_with(viewer) { move } else { none }
}

// What a rival has in place of a held move, since it may know only that there is one.
const hidden_move = HeldMove {
  piece: Piece { slot: "", part: "" },
  question: none,
  since: Moment.epoch(),
}

// Whether that turn belongs to a team that this pupil is in.
pub spec fn Game.is_own_turn(self, turn: Int, pupil: Str) -> Bool {
  @teams[turn % @teams.size].pupils.has(pupil)
}
