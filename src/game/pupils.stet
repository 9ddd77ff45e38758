// Changing who is in a team while its game goes on.
part of game

// Changing a pupil's team leaves the word, scores, history, turn and clock alone. The team that
// they've left is dealt again, and every other keeps its hand and target.
spec fn Game.is_after_reseating(self, before: Game, language: Language, id: Str) -> Bool {
  identical(self, Game { ..before, teams: @teams })
    and @teams.size == before.teams.size
    and every at, team in @teams {
      if before.team_of(id) == at and not team.pupils.has(id) {
        team.is_after_new_deal(before.teams[at], language, @verb, @turns_left_for(at))
      } else {
        team.differs_only_in_pupils(before.teams[at])
      }
    }
}

// A pupil is in one team at most, and every team has 1 to 100.
spec fn Game.seats_each_pupil_once(self) -> Bool {
  every at, team in @teams {
    1 <= team.pupils.size <= 100 and team.lists_each_pupil_once() and every other, rival in @teams {
      at == other or every id in team.pupils { not rival.pupils.has(id) }
    }
  }
}

spec fn Game.may_change_teams(self) -> Bool {
  @clock.turn < @clock.total and @held is none and not @is_stuck
}

spec fn Game.can_spare(self, id: Str) -> Bool {
  every team in @teams { team.pupils.size != 1 or team.pupils[0] != id }
}

// Puts a pupil at the end of the named team, and takes them out of any other. `is_pupil` is whether
// the id is that of a pupil's account.
pub fn Game.put_pupil(
  edit self,
  language: Language,
  id: Str,
  is_pupil: Bool,
  team_name: Str,
  edit rng: Rng,
) {
  claim @is_after_reseating(old self, language, id)
  claim if (old self).seats_each_pupil_once() { @seats_each_pupil_once() }
  claim if fails { identical(self, old self) }
  claim if (old self).team_of(id) is some(at) and not @teams[at].pupils.has(id) {
    @teams[at].has_same_deal((old self).predict_deal(at, language, old rng))
  }

  claim match (old @teams).find_where(team => team.name == team_name) {
    some(to) if is_pupil and (old self).may_change_teams() => if (old @teams)[to].pupils.has(id) {
      succeeds and identical(self, old self)
    } else if (old self).can_spare(id) and (old @teams)[to].pupils.size < 100 {
      succeeds and every at, was in old @teams {
        if at == to {
          @teams[at].pupils == was.pupils + [Text(id)]
        } else {
          @teams[at].pupils == was.pupils.filter(pupil => pupil != id)
        }
      }
    } else {
      fails
    }
    else => fails
  }

  @check_not_over_or_waiting()
  if not is_pupil { fail Refusal.not_a_pupil }
  to = @teams.find_where(team => team.name == team_name) else fail Refusal.no_such_team
  if @teams[to].pupils.has(id) { return }
  if @is_last_pupil(id) { fail Refusal.last_pupil }
  if @teams[to].pupils.size >= max_pupils { fail Refusal.team_full }

  @remove_from_teams(language, id, edit rng)
  @teams[to].add_pupil(id)
}

pub fn Game.take_out_pupil(edit self, language: Language, id: Str, edit rng: Rng) {
  claim @is_after_reseating(old self, language, id)
  claim if (old self).seats_each_pupil_once() { @seats_each_pupil_once() }
  claim succeeds
    == ((old self).may_change_teams() and (old self).has_pupil(id) and (old self).can_spare(id))
  claim if fails { identical(self, old self) }
  claim if succeeds and (old self).team_of(id) is some(at) {
    @teams[at].has_same_deal((old self).predict_deal(at, language, old rng))
  }

  claim if succeeds {
    every at, was in old @teams { @teams[at].pupils == was.pupils.filter(pupil => pupil != id) }
  }

  @check_not_over_or_waiting()
  if not @has_pupil(id) { fail Refusal.not_in_game }
  if @is_last_pupil(id) { fail Refusal.last_pupil }

  @remove_from_teams(language, id, edit rng)
}

// The pupil knows their team's hand and target, so it gets new ones.
fn Game.remove_from_teams(edit self, language: Language, id: Str, edit rng: Rng) {
  claim @is_after_reseating(old self, language, id)
  claim if (old self).team_of(id) is some(at) {
    @teams[at].has_same_deal((old self).predict_deal(at, language, old rng))
  }

  claim every at, was in old @teams { @teams[at].pupils == was.pupils.filter(pupil => pupil != id) }
  claim if (old self).seats_each_pupil_once() and (old self).can_spare(id) {
    @seats_each_pupil_once()
  }

  at = @team_of(id) else return
  turns = turns_left(@clock, @teams.size, at)
  @teams[at].deal_again(language, @verb, @hand_size, turns, edit rng)
  spec dealt = @teams
  for edit team in @teams { team.remove_pupil(id) }
  prove every i, was in dealt {
    @teams[i].differs_only_in_pupils(was)
      and @teams[i].pupils == was.pupils.filter(pupil => pupil != id)
  }
}

fn Game.is_last_pupil(self, id: Str) -> Bool {
  @teams.any(team => team.pupils.size == 1 and team.pupils.has(id))
}
