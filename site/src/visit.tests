import ./helpers/visits {
  bare_paper, game_just_started, in_first_round, run_steps, run_to_phase, visit_just_opened,
}
import ./helpers/worlds { guest_of, his_belly, kettle_copy_belly, tickle_to_the_brink }
import ./pigments

fn Visit.outcome(
  self,
  round: Round,
  score: Score,
  tap: News? = none,
  total: Total? = none,
) -> Event {
  :round_over(Outcome { round, shape: @inn.tale.disguise.shape, score, tap, total })
}

fn Visit.has_ring_round_him(self) -> Bool {
  place = @inn.plan.place_of(@inn.tale.disguise)
  ring = @inn.moving_strokes().filter(stroke => {
    stroke.paint.strength > 0.5
      and 20 < (stroke.center() - place.center()).length() - place.radius() < 33
  })

  ring.count(stroke => stroke.paint.color == pigments.vermilion) >= 30
}

test "a game can't begin until he has been painted, or while there is one" {
  var visit = Visit(7)
  while not visit.inn.is_open() {
    expect visit.start_game() is none
    _ = visit.step()
  }

  expect visit.start_game() == :hiding(1)
  run_to_phase(edit visit, :seeking)
  expect visit.start_game() is none and visit.phase() == :seeking
}

test "left alone, every round runs out, and then the tale goes on to the signature" {
  set_time_limit(3m)
  var visit = in_first_round()
  for round in 1..=5 {
    expect visit.inn.tale.painted == 1 + 3 * round and visit.inn.tale.next_gap() is none
    expect run_steps(edit visit, 40 * 60 - 1).is_empty() and not visit.has_ring_round_him()
    expect visit.step() == [visit.outcome(round, 0, total: if round == 5 { 0 } else { none })]
    expect run_steps(edit visit, 3 * 60 - 1).is_empty() and visit.has_ring_round_him()
    if round == 5 { break }
    expect run_to_phase(edit visit, :seeking) == [:hiding(round + 1), :seeking(round + 1)]
  }

  expect visit.step() == [:finished(0)] and not visit.is_playing() and visit.inn.tale.painted == 16
  expect run_steps(edit visit, 15 * 60 * 60).count(event => event == :tale(:signed)) == 1
  expect visit.inn.tale.painted == 60
}

test "two taps on a copy and a hint cost 25 seconds, nothing else costs, and he scores once" {
  var visit = in_first_round()
  shape = visit.inn.tale.disguise.shape
  for _ in 0..2 {
    expect visit.tap(kettle_copy_belly(visit.inn)) == :tale(:only_a_copy(:kettle))
  }

  nose = guest_of(visit.inn, :cook).nose()
  expect visit.tap(bare_paper) is none and visit.tap(nose) is none
  for _ in 0..60 { visit.shed_pollen(nose) }
  visit.call_breeze()
  expect visit.hint() is none
  expect run_steps(edit visit, 390).is_empty()
  expect visit.inn.guests.all(one => one.tickle == 0)

  expect visit.tap(his_belly(visit.inn)) == visit.outcome(1, 9, tap: :caught(shape))
  expect visit.tap(his_belly(visit.inn)) is none
  expect visit.game?.total() == 9 and visit.inn.learning.finds == 1
}

test "a hint or a copy that costs too much ends the round, and then he can't be caught" {
  var visit = in_first_round()
  if each(true, false) {
    run_steps(edit visit, 28 * 60)
    expect visit.hint() == visit.outcome(1, 0)
  } else {
    run_steps(edit visit, 35 * 60)
    expect visit.tap(kettle_copy_belly(visit.inn))
      == visit.outcome(1, 0, tap: :only_a_copy(:kettle))
  }

  run_steps(edit visit, 60)
  expect visit.has_ring_round_him() and visit.tap(his_belly(visit.inn)) is none
  expect visit.game?.total() == 0 and visit.inn.learning.finds == 0
}

test "his tail twitches while he's sought, but nothing else of him moves" {
  var visit = in_first_round(), twitches = 0
  him = visit.inn.tanuki.strokes()
  for _ in 0..39 * 5 {
    run_steps(edit visit, 12)
    now = visit.inn.tanuki.strokes()
    expect now[200..] == him[200..]
    if (now[100].center() - him[100].center()).length() > 1 { twitches += 1 }
  }

  expect twitches >= 5
}

test "a full nose waits through a round, and sneezes once the game is stopped" {
  var visit = game_just_started()
  run_to_phase(
    edit visit,
    each(Phase.closing, Phase.shut, Phase.opening, Phase.seeking, Phase.ringed),
  )
  tickle_to_the_brink(edit visit.inn, :child)
  expect run_steps(edit visit, 30).is_empty()
  expect visit.stop_game() == :stopped and visit.stop_game() is none
  expect run_steps(edit visit, 3 * 60).any(event => event is :tale(:sneezed(:child, _)))
}

test "Stop gives a total only once the fifth round has scored" {
  var visit = in_first_round()
  for round in 1..=5 {
    for phase in [Phase.closing, Phase.shut, Phase.opening, Phase.seeking, Phase.ringed] {
      if round == 1 and phase is not :seeking | :ringed { continue }
      if phase == :ringed {
        _ = visit.tap(his_belly(visit.inn))
      } else {
        run_to_phase(edit visit, phase)
      }

      var stopped = copy visit
      is_scored = round == 5 and phase == :ringed
      expect stopped.stop_game() == if is_scored { Event.finished(200) } else { Event.stopped }
      expect not stopped.is_playing()
    }
  }
}

// Keeps a clock and a score of its own, by README's rules for hide and seek, and shares no code
// with Game. `left` is in steps, while he's sought.
data Referee { left: Int? = none, total: Int = 0 }

fn Referee.charge(edit self, steps: Int) {
  if @left is some(left) {
    @left = if left > steps { left - steps } else { none }
  }
}

fn Referee.watch(edit self, event: Event?) {
  match event {
    some(:hiding(1) | :stopped) => self = Referee {}
    some(:seeking(_)) => @left = 40 * 60
    some(:finished(total)) => expect total == @total
    else => {}
  }
}

fn Referee.tap(edit self, edit visit: Visit, at: Vec2) {
  inn = visit.inn
  if @left is some(left) and inn.tanuki.is_touched(at) {
    (@left, @total) = (none, @total + (left + 59) / 60)
  } else if inn.plan.thing_at(at, inn.tale.copies()) is not none {
    @charge(5 * 60)
  }

  _ = visit.tap(at)
}

fn Referee.wait(edit self, edit visit: Visit, steps: Int) {
  for _ in 0..steps {
    @charge(1)
    for event in visit.step() {
      @watch(event)
      if event is :seeking(_) { expect visit.inn.is_calm() }
    }
  }
}

type Deed = start | stop | tap_him | tap_copy(u8) | tap_nose(u8) | hint | breeze
type Deeds = List<(Deed, u8)> where it.size <= 20

// No claim says that running ahead ever ends.
test "whatever a person does before and during a game, a referee agrees with its clock and score" (
  seed: Int,
  before: Deeds,
  during: Deeds,
) {
  set_time_limit(5m)
  var visit = visit_just_opened(seed), referee = Referee {}
  for (deed, steps) in before + [(Deed.start, u8(200))] + during {
    match deed {
      :start => referee.watch(visit.start_game())
      :stop => referee.watch(visit.stop_game())
      :tap_him => referee.tap(edit visit, his_belly(visit.inn))
      :tap_copy(k) => if visit.inn.tale.copies().get(k % 4) is some(thing) {
        referee.tap(edit visit, visit.inn.plan.likeness(thing).belly.center)
      }
      :tap_nose(k) => referee.tap(edit visit, visit.inn.guests[k % 6].nose())
      :hint => {
        referee.charge(15 * 60)
        _ = visit.hint()
      }
      :breeze => visit.call_breeze()
    }

    referee.wait(edit visit, Int(steps) * 2)
    expect (visit.phase() == :seeking) == (referee.left is not none)
    now = visit.game else continue
    expect now.total() == referee.total and (referee.left else now.steps_left) == now.steps_left
  }
}
