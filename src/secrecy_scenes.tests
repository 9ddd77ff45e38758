// Plays each scene in two worlds, in which Blue has different secrets, and expects Red to be sent
// the same bytes in both. This covers the handlers, which the proofs in secrecy.stet trust.
import server/scenarios { Reply, anonymous }
import server/two_worlds
import ./samples { swahili }
import ./school { Class, rejection, signed_in, with_server }

with scenarios

// Rejecting Blue's goal has it dealt again, and withdrawing that leaves no public trace.
fn deal_to_blue_again(class: Class) -> Reply {
  goal = class.verb_with(class.wanted_parts(1))
  _ = class.record(goal, rejection)
  class.teacher.delete("{class.language}/exceptions/{goal}")
}

fn every_part() -> List<Text> {
  swahili().slots.flat_map(slot => slot.parts.map(part => Text(part.id)))
}

// Red sends each part as a move. The first that's legal is taken, and the others are refused.
fn try_parts(class: Class, parts: [Text], question: Text? = none) {
  for part in parts { expect class.play(0, part, question).status() is 200 | 409 }
}

type Situation = to_move | moved | waiting | accepted | sent_back | paused | over

test "Red can't tell what Blue holds or wants" {
  set_time_limit(5m)
  situation = each(Situation.all)
  two_worlds.run(with_server, worlds => {
    class = Class(signed_in("head"))
    (red, blue) = (class.pupils[0].client, class.pupils[1].client)
    _ = worlds.secretly(owner: blue, outsiders: [red], () => deal_to_blue_again(class))
    match situation {
      :to_move => {}
      :moved => try_parts(class, every_part())
      :waiting => try_parts(class, every_part(), "Is it right?")
      :accepted | :sent_back => {
        try_parts(class, every_part(), "Is it right?")
        decision = if situation == :accepted {
          `{"verdict":"spelled","spelling":"sawa"}`
        } else {
          rejection
        }

        _ = class.record(red.get(class.game).text_at("awaiting.verb"), decision)
      }
      :paused => { _ = class.teacher.post("{class.game}/pause", "") }
      :over => scenarios.move_clock(24h * 20)
    }

    // Red asks for the parts that it doesn't hold, and then for every part when it can't move.
    hand = class.board(0).teams[0].hand else panic("Red can't see its own hand")
    try_parts(class, every_part().filter(part => not hand.any(held => held.part == part)))
    _ = class.pass(0)
    try_parts(class, every_part())
    worlds.also_get(["{class.game}/moves?limit=1"])
  })
}

test "Red can't tell which part Blue is waiting on, or had sent back" {
  set_time_limit(5m)
  is_sent_back = each(false, true)
  two_worlds.run(with_server, worlds => {
    class = Class.with_whole_hands(signed_in("head"))
    (red, blue) = (class.pupils[0].client, class.pupils[1].client)
    _ = class.pass(0)
    _ = worlds.secretly_either(
      owner: blue,
      outsiders: [red],
      () => class.play(1, "eat"),
      () => class.play(1, "like", "Is it right?"),
    )

    try_parts(class, every_part())
    if is_sent_back {
      // The exceptions are public, and so is the moment when the clock starts again. So both worlds
      // reject both forms, and the waiting one last.
      held = blue.get(class.game).text_at("awaiting.verb")
      for verb in ["I,now,none,eat", "I,now,none,like"].sorted_by(verb => verb == held) {
        _ = class.record(verb, rejection)
      }

      _ = red.get(class.game)
      expect class.pass(1).contains("sent_back")
      try_parts(class, ["eat", "like"])
      expect class.play(0, "we", "Is it right?").text_at("status") == "awaiting_teacher"
    }
  })
}
