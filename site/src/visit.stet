// One person's visit to an inn: the world, and any game of hide and seek that they're playing in
// it. All that they do goes through here, since a game changes what it means.
import shading { Vec2 }
import ./game { Game, Phase, Round, Score, Total }
import ./hiding
import ./painter
import ./shapes { Shape }
import ./world { News, World, step_seconds }

// The ring stays until the screens have begun to shut on it.
const ring_seconds: F32 = 4

// `tap` is what the tap that ended the round found, if a tap did. The last round's has the
// game's `total`, which counts toward the best from then on.
pub data Outcome { round: Round, shape: Shape, score: Score, tap: News?, total: Total? = none }

// What the visit has to tell the page.
pub type Event =
  | tale(News)
  | hiding(Round)
  | seeking(Round)
  | round_over(Outcome)
  | finished(Total)
  | stopped

pub type Visit { pub readonly inn: World, pub readonly game: Game? = none }
  claim if @game is some(now) { now.phase != :over and @inn.is_open() }
  // From when the screens meet until the next round, he's at rest and there are no gaps.
  claim if @have_screens_met() { is_hidden(@inn) }
  // Only a tap can raise the score.
  claim every pub method except [tap] { @score() <= old @score() }
  // These three can give a game its fifth score, and each claims to report the total if it does.
  claim every pub method except [tap, hint, step] { @new_total(old self) is none }
  // Only a step can change him or the paint, or get a round past the closing of its screens.
  claim every pub method except [step] {
    identical(@inn.tale, old @inn.tale)
      and identical(@inn.painter, old @inn.painter)
      and (not @have_screens_met() or old @have_screens_met())
  }

pub fn Visit.new(seed: Int) -> Visit { Visit { inn: World(seed) } }

pub fn Visit.is_playing(self) -> Bool { @game is not none }

fn Visit.phase(self) -> Phase? { @game?.phase }

// In this round, that is.
spec fn Visit.have_screens_met(self) -> Bool { @game is some(now) and now.phase != :closing }

spec fn is_hidden(inn: World) -> Bool {
  not inn.tanuki.is_flying() and inn.tale.painted == inn.tale.shed.size
}

spec fn Visit.score(self) -> Int { @game?.total() else 0 }

// The sum of the scores, if the fifth has come since `before`.
spec fn Visit.new_total(self, before: Visit) -> Int? {
  (was, now) = (try before.game, try @game)
  if was.scores.size < 5 and now.scores.size == 5 { now.scores.sum() } else { none }
}

spec fn total_for_best(event: Event?) -> Int? {
  if event is some(:round_over(outcome)) and outcome.total is some(total) {
    Int(total)
  } else {
    none
  }
}

// ## What a person can do

pub fn Visit.start_game(edit self) -> Event? {
  if @is_playing() or not @inn.is_open() { return none }
  @game = Game()
  :hiding(1)
}

pub fn Visit.stop_game(edit self) -> Event? {
  claim not @is_playing()

  // It gives the total just when all five rounds have scored.
  claim if old @game is some(was) {
    if was.scores.size == 5 {
      result is some(:finished(total)) and total == was.scores.sum()
    } else {
      result is some(:stopped)
    }
  } else {
    result is none
  }

  now = try @game.take()
  if now.final_total() is some(total) { :finished(total) } else { :stopped }
}

pub fn Visit.shed_pollen(edit self, at: Vec2) {
  claim if old @is_playing() { identical(self, old self) }

  if not @is_playing() { @inn.shed_pollen(at) }
}

pub fn Visit.call_breeze(edit self) {
  claim if old @is_playing() { identical(self, old self) }

  if not @is_playing() { @inn.call_breeze() }
}

pub fn Visit.tap(edit self, at: Vec2, reach: F32 = 0) -> Event? {
  // A tap on him while he's sought scores the seconds left, and no other tap scores.
  claim if old @game is some(was) and was.phase == :seeking and (old @inn).is_caught_by(at, reach) {
    @score() == old @score() + was.seconds_left() and @phase() == :ringed
  } else {
    @score() == old @score()
  }

  claim if old @is_playing() and old @phase() != :seeking { identical(self, old self) }
  claim if old @is_playing() { World.shed_pollen never called }
  claim total_for_best(result) == @new_total(old self)

  edit now = @game else return :tale(try @inn.tap(at, reach: reach))
  if now.phase != :seeking { return none }
  news = try @inn.accuse(at, reach: reach)
  if news is :caught(_) { now.win() } else { now.charge(game.cost_of_copy) }
  if now.phase == :seeking { :tale(news) } else { end_round(edit @inn, now, tap: news) }
}

pub fn Visit.takes_hints(self) -> Bool { @phase() is none | some(:seeking) }

pub fn Visit.hint(edit self) -> Event? {
  claim if old @is_playing() and old @phase() != :seeking { identical(self, old self) }
  claim total_for_best(result) == @new_total(old self)

  if not @takes_hints() { return none }
  @inn.hint()
  edit now = try @game
  now.charge(game.cost_of_hint)
  if now.phase == :seeking { none } else { end_round(edit @inn, now) }
}

// ## Time passing

pub fn Visit.step(edit self) -> List<Event> {
  // In a game he changes only as the screens meet, and then he ends up somewhere else.
  claim if old @phase() == :closing and @phase() != :closing {
    @inn.tale.disguise.place != old @inn.tale.disguise.place
  } else {
    not old @is_playing() or @inn.tale.disguise == old @inn.tale.disguise
  }

  claim painter.only_adds(old @inn.painter.finished, @inn.painter.finished)

  claim @new_total(old self) is none or result.size == 1
  claim every event in result { total_for_best(event) == @new_total(old self) }

  // A total is only given after all five rounds.
  claim every event in result {
    if event is :finished(total) {
      old @game is some(was) and was.scores.size == 5 and total == was.scores.sum()
    }
  }

  edit now = @game else return @inn.step(F32(step_seconds)).map(news => Event.tale(news))
  step_quietly(edit @inn)
  before = now.phase
  now.step()
  if now.phase == before { return [] }
  if now.phase != :over { return begin_phase(edit @inn, now) }

  total = now.total()
  @game = none
  [:finished(total)]
}

// He's as he was, though he may have landed, and the painter may have got on with the gaps.
spec fn has_not_sneezed(inn: World, before: World) -> Bool {
  inn.tale.disguise == before.tale.disguise
    and (is_hidden(inn) or not is_hidden(before))
    and (inn.is_open() or not before.is_open())
}

// The only news could be the painter's, as the screens shut, and that goes untold.
fn step_quietly(edit inn: World) {
  claim has_not_sneezed(inn, old inn)
  claim painter.only_adds(old inn.painter.finished, inn.painter.finished)

  _ = inn.step(F32(step_seconds), is_hushed: true)
}

fn begin_phase(edit inn: World, now: Game) -> List<Event> {
  proved require inn.is_open()
  claim if now.phase == :shut {
    inn.is_open() and is_hidden(inn) and inn.tale.disguise.place != old inn.tale.disguise.place
  } else {
    has_not_sneezed(inn, old inn)
  }

  claim painter.only_adds(old inn.painter.finished, inn.painter.finished)
  claim every event in result { event is not :finished(_) }

  match now.phase {
    :closing => [:hiding(now.round)]
    :shut => {
      hiding.run_ahead(edit inn)
      []
    }
    :seeking => [:seeking(now.round)]
    :ringed => [end_round(edit inn, now)]
    :opening | :over => []
  }
}

fn end_round(edit inn: World, now: Game, tap: News? = none) -> Event {
  proved require now.phase == :ringed
  claim has_not_sneezed(inn, old inn) and identical(inn.painter, old inn.painter)

  inn.ring_him(ring_seconds)
  (round, shape) = (now.round, inn.tale.disguise.shape)
  :round_over(Outcome { round, shape, score: now.scores[round - 1], tap, total: now.final_total() })
}
