// Steps a Game that has no inn, and returns the number of steps that it took.
fn run_clock_to(edit game: Game, phase: Phase) -> ignorable Int {
  var steps = 0
  while game.phase != phase {
    game.step()
    steps += 1
  }

  steps
}

fn after_seeking_for(steps: Int) -> Game {
  var game = Game()
  run_clock_to(edit game, :seeking)
  for _ in 0..steps { game.step() }
  game
}

test "the screens open within five seconds, then there are 40 to seek and 3 to see him" {
  var game = Game()
  for round in 1..=5 {
    expect (game.round, game.phase) == (round, :closing)
    expect run_clock_to(edit game, :seeking) <= 5 * 60 and game.seconds_left() == 40
    expect run_clock_to(edit game, :ringed) == 40 * 60 and game.seconds_left() == 0
    expect run_clock_to(edit game, if round < 5 { :closing } else { :over }) == 3 * 60
  }

  expect game.scores == [0, 0, 0, 0, 0]
}

test "catching him scores the seconds left, rounded up" {
  (steps, score) = each((0, 40), (59, 40), (60, 39), (390, 34), (2399, 1))
  var game = after_seeking_for(steps)
  game.win()
  expect game.scores == [score] and game.seconds_left() == score
}

test "a cost that takes all the time that's left ends the round with 0, and he's still ringed" {
  var spared = after_seeking_for(25 * 60 - 1), spent = after_seeking_for(each(25, 28, 39) * 60)
  spared.charge(cost_of_hint)
  expect spared.phase == :seeking and spared.seconds_left() == 1
  spent.charge(cost_of_hint)
  expect spent.scores == [0] and run_clock_to(edit spent, :closing) == 3 * 60
}

test "five catches at once make 200" {
  var game = Game()
  for _ in 0..5 {
    run_clock_to(edit game, :seeking)
    game.win()
  }

  expect game.total() == 200
}

test "the screens slide without a jump, and are out of sight while he's sought" {
  var game = Game()
  expect game.screens_shut() == 0
  while game.phase != :over {
    before = game.screens_shut()
    game.step()
    expect (game.screens_shut() - before).abs() < 0.02
    if game.phase == :shut { expect game.screens_shut() == 1 }
    if game.phase is :seeking | :ringed { expect game.screens_shut() == 0 }
  }
}
