fn after(waits: [Duration]) -> TurnClock {
  var clock = TurnClock { total: 4, as_of: Moment.epoch() }
  for wait in waits { clock.run_until(clock.as_of + wait) }
  clock
}

test "a turn ends exactly at its deadline" {
  expect after([24h - 1ms]) is TurnClock { turn: 0, time_left: 1ms, .. }
  expect after([24h]) is TurnClock { turn: 1, time_left: 24h, .. }
}

test "a long silence ends several turns, and then the game" {
  expect after([50h]) is TurnClock { turn: 2, time_left: 22h, .. }
  expect after([each(96h, 24h * 365_000)]).is_over()
}

test "setting the machine's clock back costs nothing" { expect after([2h, -100h]).time_left == 22h }

test "it makes no difference how often the clock is read" (minutes: List<u16>) {
  expect after(minutes.map(n => 1m * n)) == after([1m * minutes.sum(n => Int(n))])
}
