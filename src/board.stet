// A game as it's sent to one viewer.
import json { Json }
import ./game { Award, Game }
import ./language { Explained, Form, Language }
import ./paging { Page, PageSize }
import ./roles { Viewer }
import ./team { Team }

pub type Status = playing | awaiting_teacher | paused | over

pub fn status_of(game: Game) -> Status {
  if game.is_over() { return :over }
  if game.awaits_teacher() { return :awaiting_teacher }
  if game.is_paused { :paused } else { :playing }
}

// A target is given by its meanings. Finding the parts that say them is the pupils' work.
pub data Meaning { slot: Text, meaning: Text }
pub data TargetView { meanings: List<Meaning>, points: Int }

pub data TeamView {
  name: Text,
  pupils: List<Text>,
  score: Int,
  hand: List<Explained>?,
  target: TargetView?,
}

// `number` counts from 1. There's no deadline while the clock is stopped.
pub data TurnView { number: Int, of: Int, team: Text, seconds_left: Int, deadline: Moment? }

pub data Board is Json {
  id: Text,
  name: Text,
  language: Text,
  status: Status,
  word: Form,
  awaiting: Form?,
  sent_back: Form?,
  turn: TurnView?,
  teams: List<TeamView>,
  winners: List<Text>?,
}

pub fn Board.new(id: Str, game: Game, language: Language, viewer: Viewer) -> Board {
  claim (result.awaiting is not none)
    == (game.held is not none
      and (viewer.is_teacher or game.is_own_turn(game.clock.turn, viewer.id)))
  claim if result.sent_back is some(form) { form.status is :rejected }
  claim (result.sent_back is not none)
    == (game.sent_back is some(move)
      and (viewer.is_teacher or game.is_own_turn(move.turn, viewer.id))
      and not language.rulings().is_open(game.verb.changed(move.piece)))

  Board {
    id,
    name: game.name,
    language: game.language_id,
    status: status_of(game),
    word: language.form(game.verb),
    awaiting: game.held_for(viewer).map(held => language.form(game.verb.changed(held.piece))),
    sent_back: sent_back_form(game, language, viewer),
    turn: if game.is_over() { none } else { turn_view(game) },
    teams: game.teams.map(team => team_view(team, language, viewer)),
    winners: if game.is_over() { game.leaders() } else { none },
  }
}

// Returns the position of the team that lists this pupil.
pub fn Board.team_of(self, pupil: Str) -> Size? {
  @teams.find_where(team => team.pupils.has(pupil))
}

// A teacher may have changed or withdrawn the decision since.
fn sent_back_form(game: Game, language: Language, viewer: Viewer) -> Form? {
  move = try game.sent_back_for(viewer)
  form = language.form(game.verb.changed(move.piece))
  if form.status is :rejected { form } else { none }
}

fn turn_view(game: Game) -> TurnView {
  TurnView {
    number: game.clock.turn + 1,
    of: game.clock.total,
    team: game.team_to_move().name,
    seconds_left: game.clock.time_left.seconds(),
    deadline: if game.is_clock_running() { game.clock.deadline() } else { none },
  }
}

fn team_view(team: Team, language: Language, viewer: Viewer) -> TeamView {
  claim if result.hand is not none or result.target is not none {
    viewer.is_teacher or result.pupils.has(viewer.id)
  }

  var view = TeamView {
    name: team.name,
    pupils: team.pupils,
    score: team.score,
    hand: none,
    target: none,
  }

  deal = team.secrets_for(viewer) else return view
  view.hand = deal.hand.map(piece => language.explain(piece))
  view.target = deal.target.map(target => {
    meanings = target.pieces.map(piece => Meaning {
      slot: piece.slot,
      meaning: language.explain(piece).meaning,
    })

    TargetView { meanings, points: target.points }
  })

  view
}

pub data MoveView is Json { turn: Int, team: Text, part: Text, word: Form, awards: List<Award> }

// A page of the moves, oldest first. Each word is spelled as it would be today, so a form that a
// teacher has corrected doesn't live on here.
pub fn history(game: Game, language: Language, first: Size, limit: PageSize) -> Page<MoveView> {
  var verb = copy game.first_verb, items = List<MoveView>()
  for at, move in game.moves {
    verb = verb.changed(move.piece)
    if at < first { continue }
    if items.size == limit { return Page { items, next: "{at}" } }
    items.push(MoveView {
      turn: move.turn + 1,
      team: game.team_at(move.turn).name,
      part: move.piece.part,
      word: language.form(verb),
      awards: move.awards,
    })
  }

  Page { items, next: none }
}
