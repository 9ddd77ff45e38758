// What goes to a teacher, and how /doubts lists it.
import json { Json }
import random { Rng }
import server/scenarios { TestClient, kill, move_clock, power_loss, start }
import ./board { Board }
import ./language { Form }
import ./school {
  Class, GameJson, add_swahili, enroll_pupils, read_one_by_one, rejection, signed_in, spelled_as,
  with_server,
}

with scenarios

data Entry is Json {
  game: Text,
  language: Text,
  team: Text?,
  form: Form,
  no_move_open: Bool? = none,
}

data Listing is Json { items: List<Entry>, next: Text? }

fn read_doubts(teacher: TestClient, limit: Int) -> List<Entry> {
  var entries = List<Entry>(), cursor = ""
  loop {
    page = json.decode<Listing>(teacher.get("/doubts?limit={limit}&from={cursor}").body)
    entries.extend(page.items)
    expect cursor.is_empty() or not page.items.is_empty()
    cursor = page.next else return entries
    expect page.items.size == limit
  }
}

fn doubts_on(board: Board) -> List<Entry> {
  word = Entry { game: board.id, language: board.language, team: none, form: board.word }
  var entries = List<Entry>()
  if board.awaiting is some(form) { entries.push(Entry { ..word, team: board.turn?.team, form }) }
  if board.status == :awaiting_teacher and board.awaiting is none {
    entries.push(Entry { ..word, no_move_open: true })
  } else if board.word.status == :doubtful {
    entries.push(word)
  }

  entries
}

// Two languages, with two games each.
fn open_school(teacher: TestClient) -> List<Class> {
  pupils = enroll_pupils(teacher, ["ann", "bo"])
  setups = List.filled_by(2, _ => GameJson(add_swahili(teacher), pupils).with_whole_hands())
  List.filled_by(4, i => Class.start(teacher, pupils, setups[i % 2]))
}

fn act_at_random(class: Class, edit rng: Rng) {
  board = class.teachers_board()
  part = ["I", "we", "now", "past", "see", "eat"][rng.below(6)]
  form = if rng.chance(0.5) and board.awaiting is some(held) { held } else { board.word }
  question: Text? = if rng.chance(0.3) { "Is it right?" } else { none }
  match rng.below(27) {
    0..=7 => {
      _ = class.play(if board.turn?.team == "Red" { 0 } else { 1 }, part, question)
    }
    8..=12 => class.doubt_only(part)
    13..=15 => { _ = class.record(form.verb, spelled_as("sawa")) }
    16 => { _ = class.record(form.verb, rejection) }
    17..=19 => { _ = class.withdraw(form.verb) }
    20 => { _ = class.teacher.post("{class.game}/pause", "") }
    21 => { _ = class.teacher.post("{class.game}/resume", "") }
    22 => move_clock(24h * 3)
    23 => { _ = class.decide("now,past,future", rejection) }
    24 | 25 => { _ = class.withdraw_family("now,past,future") }
    else => {
      kill()
      start([])
    }
  }
}

fn expect_every_doubt_listed(classes: [Class], limit: Int) {
  listed = read_doubts(classes[0].teacher, 100)
  shown = classes.flat_map(class => doubts_on(class.teachers_board()))
  expect listed.size == shown.size and shown.all(entry => listed.has(entry))
  expect listed.map(entry => entry.team is none).is_sorted()
  expect read_doubts(classes[0].teacher, limit) == listed
}

// Does random things to a school, and after each expects /doubts to list exactly what the teacher
// would find by opening every game.
test "whatever happens, teachers' list has each waiting move and then each doubtful or stuck word" {
  set_time_limit(120s)
  seed = each(0..5)
  with_server(() => {
    classes = open_school(signed_in("head"))
    var rng = random.new(seed)
    for _ in 0..40 {
      act_at_random(classes[rng.below(classes.size)], edit rng)
      expect_every_doubt_listed(classes, rng.between(1, 3))
    }
  })
}

test "a doubtful word is listed when its game is paused or over" {
  is_paused = each(true, false)
  with_server(() => {
    class = Class.with_whole_hands(signed_in("head"))
    if is_paused { _ = class.teacher.post("{class.game}/pause", "") }
    move_clock(24h * 20)
    class.doubt_only("see")
    expect class.board(0).status == if is_paused { :paused } else { :over }
    expect read_doubts(class.teacher, 1).map(entry => entry.form) == [class.board(0).word]
    _ = class.record("I,now,none,see", rejection)
    expect read_doubts(class.teacher, 1).is_empty()
  })
}

test "a word whose exception is withdrawn goes to a teacher, and play goes on" {
  with_server(() => {
    class = Class.with_whole_hands(signed_in("head"))
    _ = class.record("I,now,none,eat", spelled_as("ninakula"))
    _ = class.play(0, "eat")
    _ = class.withdraw("I,now,none,eat")

    (doubts, board) = (class.teacher.get("/doubts"), class.board(1))
    expect doubts.int_at("items.size") == 1 and doubts.text_at("items.0.form.spelling") == "ninala"
    entry = json.object().put("game", board.id).put("language", board.language)
    expect doubts.json_at("items.0") == entry.put("form", board.word).finish()
    expect board.status == :playing and board.turn?.team == "Blue"
    move_clock(1h)
    expect class.teacher.get(class.game).int_at("turn.seconds_left") <= (23h).seconds()

    power_loss()
    start([])
    expect class.teacher.get("/doubts").body == doubts.body
    _ = class.record("I,now,none,eat", spelled_as("ninakula"))
    expect class.teacher.get("/doubts").int_at("items.size") == 0
  })
}

test "waiting moves are listed oldest first, though games are listed newest first" {
  with_server(() => {
    a = Class.of_three(signed_in("head"), hand_size: 12)
    (b, c) = (a.another_game(), a.another_game())
    for class in [b, c, a] { _ = class.play(0, "eat") }

    for client in [a.teacher, a.pupils[1].client] {
      expect read_one_by_one(client, "/games", "id")
        == [c.board(0).id, b.board(0).id, a.board(0).id]
    }

    expect read_one_by_one(a.teacher, "/doubts", "game")
      == [b.board(0).id, c.board(0).id, a.board(0).id]
  })
}

test "a word that a revision puts in doubt is listed after the waiting moves" {
  with_server(() => {
    class = Class.with_whole_hands(signed_in("head"))
    class.doubt_only("see")
    expect class.teacher.get("/doubts").text_at("items.0.form.spelling") == "ninaona"
    expect class.play(0, "we").text_at("status") == "awaiting_teacher"

    both = class.teacher.get("/doubts")
    expect both.int_at("items.size") == 2 and both.text_at("items.0.team") == "Red"
    expect both.text_at("items.0.form.spelling") == "tunaona"
    expect both.text_at("items.1.form.spelling") == "ninaona"

    first = class.teacher.get("/doubts?limit=1")
    second = class.teacher.get("/doubts?limit=1&from={first.text_at("next")}")
    expect first.json_at("items") == "[{both.json_at("items.0")}]"
    expect second.json_at("items") == "[{both.json_at("items.1")}]" and not second.contains("next")

    _ = class.record("we,now,none,see", spelled_as("tunaona"))
    expect class.board(0).word.spelling == "tunaona"
    expect class.teacher.get("/doubts").int_at("items.size") == 0
  })
}

test "a move needn't have the field `question`" {
  with_server(() => {
    class = Class.with_whole_hands(signed_in("head"))
    (ann, bo, path) = (class.pupils[0].client, class.pupils[1].client, "{class.game}/moves")
    expect ann.post(path, `{"part":"we"}`).text_at("word.spelling") == "tunaona"
    expect bo.post(path, `{"part":"eat"}`).text_at("status") == "awaiting_teacher"
  })
}

test "a blank question holds no move, and isn't passed on to a teacher" {
  with_server(() => {
    class = Class.with_whole_hands(signed_in("head"))
    expect class.play(0, "we", "").text_at("status") == "playing"
    expect class.play(1, "past", "  ").text_at("status") == "playing"
    expect class.board(0).word.spelling == "tuliona"

    expect class.play(0, "eat", "").text_at("status") == "awaiting_teacher"
    doubts = class.teacher.get("/doubts")
    expect doubts.text_at("items.0.team") == "Red" and not doubts.contains("question")
  })
}
