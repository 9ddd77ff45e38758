// When teams are dealt to, and when the game waits instead because no move is open.
part of game

// How many of the turns from this one on are that team's.
spec fn Game.turns_left_for(self, team: Int) -> Int {
  range_list(@clock.turn, @clock.total).count(turn => turn % @teams.size == team)
}

// An unfinished game is stuck exactly if no move is open. Otherwise each team has what it's owed.
spec fn Game.is_stuck_or_fairly_dealt(self, before: [Team], language: Language) -> Bool {
  @is_stuck == not (@is_over() or has_open_move(language, @verb))
    and @teams.size == before.size
    and (@is_stuck or every at, team in @teams {
      team.is_fairly_dealt(before[at], language, @verb, @turns_left_for(at))
    })
}

// No team's time is used up while there's no move that it could make.
spec fn Game.runs_only_with_a_move(self, language: Language) -> Bool {
  @is_over() or not @is_clock_running() or has_open_move(language, @verb)
}

// Deals to each team that needs it, unless no move is open. The game is then stuck.
fn Game.refresh_deals(edit self, language: Language, edit rng: Rng) {
  require @held is none
  claim @is_stuck_or_fairly_dealt(old @teams, language)
  claim every at, was in old @teams { not was.may_repeat() or @teams[at].may_repeat() }

  @is_stuck = not @is_over() and not @can_move(language)
  if @is_stuck { return }

  team_count = @teams.size
  for at, edit team in @teams {
    team.refresh(language, @verb, @hand_size, turns_left(@clock, team_count, at), edit rng)
  }
}

// Works out `has_open_move`. A target in reach nearly always shows one, and saves the search.
fn Game.can_move(self, language: Language) -> Bool {
  claim result == has_open_move(language, @verb)

  @teams.any(team => team.has_playable_target_piece(language, @verb))
    or dealing.search_for_move(language, @verb)
}

// The last team has the game's last turn, so the later teams get those that don't divide evenly.
fn turns_left(clock: TurnClock, team_count: Int, team: Int) -> Int {
  proved require 0 <= team < team_count, clock.total % team_count == 0
  claim result == range_list(clock.turn, clock.total).count(turn => turn % team_count == team)

  proof share_of_turns(clock.turn, clock.total, team_count, team)
  (clock.total - clock.turn + team) / team_count
}

// The division in `turns_left` counts a team's turns exactly.
proof fn share_of_turns(first: Int, total: Int, team_count: Int, team: Int) {
  require 0 <= first <= total, 0 <= team < team_count, total % team_count == 0
  claim range_list(first, total).count(turn => turn % team_count == team)
    == (total - first + team) / team_count
  decreases total - first

  if first == total { return }
  share_of_turns(first + 1, total, team_count, team)
  spec rounds = total / team_count - first / team_count
  spec place = first % team_count
  prove total - first + team == rounds * team_count + team - place
  prove (total - first + team) / team_count == if team >= place { rounds } else { rounds - 1 }
}
