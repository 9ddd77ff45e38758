// What the store's rules ask of a game before it's saved.
part of game

pub fn Game.has_valid_teams(self) -> Bool {
  pupils = @teams.flat_map(team => team.pupils)
  Set.of(pupils).size == pupils.size and @teams.all(team => 1 <= team.pupils.size <= max_pupils)
}

pub fn Game.has_same_pupils(self, other: Game) -> Bool {
  @teams.map(team => team.pupils[..]) == other.teams.map(team => team.pupils[..])
}

// Nothing is dealt while a teacher is awaited, or after the end, so a target may be cut off then.
pub fn Game.has_targets_in_reach(self, exceptions: Exceptions, families: Families) -> Bool {
  rulings = Rulings { language_id: @language_id, exceptions, families }
  @is_over() or @awaits_teacher() or not @teams.any(team => team.is_cut_off(rulings, @verb))
}

pub fn Game.awaits_decided_form(self, exceptions: Exceptions, families: Families) -> Bool {
  rulings = Rulings { language_id: @language_id, exceptions, families }
  next = @verb.changed(@held?.piece else return false)
  rulings.on(next) is not none or not rulings.allows(next)
}

// The game has its targets in reach, and awaits no decided form. This is what the proof about every
// stored game keeps true, and it implies `has_targets_in_reach` and not `awaits_decided_form`.
pub spec fn Game.respects_rulings(self, exceptions: Exceptions, families: Families) -> Bool {
  rulings = Rulings { language_id: @language_id, exceptions, families }
  match @held {
    some(held) => rulings.is_undecided(@verb.changed(held.piece))
    none => @is_over()
      or @is_stuck
      or every team in @teams { team.has_no_unreachable_target(rulings, @verb) }
  }
}

// Only an earlier version saved such a game. src/state/repair.stet mends those.
pub fn Game.runs_with_no_target(self) -> Bool {
  not (@is_over() or @awaits_teacher() or @teams.any(team => team.has_target()))
}

// Only a doubt, a question or having no move open is a reason to wait.
pub fn Game.waits_needlessly(self, language: Language) -> Bool {
  held = @held else return @is_stuck and @can_move(language)
  asked(held.question) is none and language.form(@verb.changed(held.piece)).status is not :doubtful
}
