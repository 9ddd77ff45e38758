// Counts a game's turns, each of which lasts a day at most. Nothing runs in the background: whoever
// reads a game first brings its clock up to the present.

pub const turn_length = 24h

// At the moment `as_of`, the turn numbered `turn` had `time_left`. Turns count from 0.
pub data TurnClock { turn: Size = 0, total: Size, time_left: Duration = turn_length, as_of: Moment }
  where turn <= total, 0s < time_left <= turn_length

pub fn TurnClock.is_over(self) -> Bool { @turn == @total }

pub fn TurnClock.deadline(self) -> Moment { @as_of + @time_left }

spec fn TurnClock.micros_used(self) -> Int {
  (@turn + 1) * turn_length.micros() - @time_left.micros()
}

// Starts the next turn, with a whole day.
pub fn TurnClock.next_turn(edit self) {
  require not @is_over()

  @turn += 1
  @time_left = turn_length
}

pub fn TurnClock.restart_turn(edit self) { @time_left = turn_length }

// Lets time pass, which ends each turn whose day runs out.
pub fn TurnClock.run_until(edit self, now: Moment) {
  claim @total == old @total and @as_of == now

  // Nobody loses a turn before its deadline.
  claim if now < (old self).deadline() { @turn == old @turn }

  // Exactly the time that has passed is used up.
  claim if now >= old @as_of and not @is_over() {
    @micros_used() == (old self).micros_used() + (now - old @as_of).micros()
  }

  // The machine's clock may have been set back, which costs nobody any time.
  elapsed = max(now - @as_of, 0s)
  @as_of = now
  if elapsed < @time_left {
    @time_left -= elapsed
    return
  }

  overdue = elapsed - @time_left
  @turn = min(@turn + 1 + overdue / turn_length, @total)
  @time_left = turn_length - overdue % turn_length
}

// Lets time pass at no cost.
pub fn TurnClock.rest_until(edit self, now: Moment) { @as_of = now }
