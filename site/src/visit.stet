// One person's visit to an inn: the world, and any game of hide and seek that they're playing in
// it. All that they do goes through here, since a game changes what it means.
import shading { Vec2 }
import ./game { Game, Phase, Round, Score, Total }
import ./hiding
import ./painter
import ./shapes { Shape }
import ./world { News, World, step_seconds }

// The ring stays until the screens have begun to shut on it.
const ring_seconds: F32 = 4

// `tap` is what the tap that ended the round found, if a tap did.
pub data Outcome { round: Round, shape: Shape, score: Score, tap: News? }

// What the visit has to tell the page.
pub type Event =
  | tale(News)
  | hiding(Round)
  | seeking(Round)
  | round_over(Outcome)
  | finished(Total)
  | stopped

// `start` is the place where he began the round.
pub type Visit { pub readonly inn: World, pub readonly game: Game? = none, start: Size = 0 }
  claim if @game is some(now) { now.phase != :over and @inn.is_open() }
  // He stays where he began until the screens have shut.
  claim if @game is some(now) and now.phase == :closing { @inn.tale.disguise.place == @start }
  // From then until the next round, he's at rest somewhere else, and there are no gaps.
  claim if @game is some(now) and now.phase != :closing {
    @inn.tale.disguise.place != @start
      and not @inn.tanuki.is_flying()
      and @inn.tale.painted == @inn.tale.shed.size
  }
  // Only a tap can raise the score.
  claim every pub method except [tap] { @score() <= old @score() }
  // Only a step can change him or the paint.
  claim every pub method except [step] {
    identical(@inn.tale, old @inn.tale) and identical(@inn.painter, old @inn.painter)
  }

pub fn Visit.new(seed: Int) -> Visit { Visit { inn: World(seed) } }

pub fn Visit.is_playing(self) -> Bool { @game is not none }

fn Visit.phase(self) -> Phase? { @game?.phase }

spec fn Visit.score(self) -> Int { @game?.total() else 0 }

// ## What a person can do

pub fn Visit.start_game(edit self) -> Event? {
  if @is_playing() or not @inn.is_open() { return none }
  (@game, @start) = (Game(), @inn.tale.disguise.place)
  :hiding(1)
}

pub fn Visit.stop_game(edit self) -> Event? {
  claim not @is_playing() and result is not some(:finished(_))

  @game.take().map(_ => Event.stopped)
}

pub fn Visit.shed_pollen(edit self, at: Vec2) {
  claim if old @is_playing() { identical(self, old self) }

  if not @is_playing() { @inn.shed_pollen(at) }
}

pub fn Visit.call_breeze(edit self) {
  claim if old @is_playing() { identical(self, old self) }

  if not @is_playing() { @inn.call_breeze() }
}

pub fn Visit.tap(edit self, at: Vec2) -> Event? {
  // A tap on him while he's sought scores the seconds left, and no other tap scores.
  claim if old @game is some(was) and was.phase == :seeking and old @inn.tanuki.is_touched(at) {
    @score() == old @score() + was.seconds_left() and @phase() == :ringed
  } else {
    @score() == old @score()
  }

  claim if old @is_playing() and old @phase() != :seeking { identical(self, old self) }
  claim if old @is_playing() { World.shed_pollen never called }

  edit now = @game else return :tale(try @inn.tap(at))
  if now.phase != :seeking { return none }
  news = try @inn.accuse(at)
  if news is :caught(_) { now.win() } else { now.charge(game.cost_of_copy) }
  if now.phase == :seeking { :tale(news) } else { end_round(edit @inn, now, tap: news) }
}

pub fn Visit.takes_hints(self) -> Bool { @phase() is none | some(:seeking) }

pub fn Visit.hint(edit self) -> Event? {
  claim if old @is_playing() and old @phase() != :seeking { identical(self, old self) }

  if not @takes_hints() { return none }
  @inn.hint()
  edit now = try @game
  now.charge(game.cost_of_hint)
  if now.phase == :seeking { none } else { end_round(edit @inn, now) }
}

// ## Time passing

pub fn Visit.step(edit self) -> List<Event> {
  // In a game, he changes only as the screens meet.
  claim if old @is_playing() and not (old @phase() == :closing and @phase() == :shut) {
    @inn.tale.disguise == old @inn.tale.disguise
  }

  claim painter.only_adds(old @inn.painter.finished, @inn.painter.finished)

  // A total is only given after all five rounds.
  claim every event in result {
    if event is :finished(total) {
      old @game is some(was) and was.scores.size == 5 and total == was.scores.sum()
    }
  }

  edit now = @game else return @inn.step(F32(step_seconds)).map(news => Event.tale(news))

  // The only news could be the painter's, as the screens shut, and that goes untold.
  _ = @inn.step(F32(step_seconds), is_hushed: true)
  before = now.phase
  now.step()
  if now.phase == before { return [] }

  match now.phase {
    :closing => {
      @start = @inn.tale.disguise.place
      [:hiding(now.round)]
    }
    :shut => {
      hiding.run_ahead(edit @inn)
      []
    }
    :opening => []
    :seeking => [:seeking(now.round)]
    :ringed => [end_round(edit @inn, now)]
    :over => {
      total = now.total()
      @game = none
      [:finished(total)]
    }
  }
}

fn end_round(edit inn: World, now: Game, tap: News? = none) -> Event {
  proved require now.phase == :ringed

  inn.ring_him(ring_seconds)
  (round, shape) = (now.round, inn.tale.disguise.shape)
  :round_over(Outcome { round, shape, score: now.scores[round - 1], tap })
}
