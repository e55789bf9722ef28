// He learns from being found. These tests measure the tail that he's drawn with.
import ./game { Phase }
import ./helpers/disguises { share_drawn }
import ./helpers/visits { in_first_round, run_to_phase }
import ./helpers/worlds {
  await_landing, await_sneeze, his_belly, his_likeness, kettle_copy_belly, run_seconds,
}
import ./shapes { Shape }
import ./world { World, step_seconds }

// Seed 7 is untouched for 30 seconds.
fn at_the_lantern() -> World {
  var inn = World(7)
  run_seconds(edit inn, 30)
  expect inn.tale.disguise.shape == :lantern and not inn.tanuki.is_flying()
  inn
}

fn find(edit inn: World) {
  expect inn.tap(his_belly(inn)) == :caught(inn.tale.disguise.shape)
}

fn expect_share(inn: World, share: F32) {
  expect (share_drawn(inn.tanuki, his_likeness(inn)) - share).abs() < 0.02
}

fn expect_disguise(inn: World, shape: Shape, share: F32) {
  expect inn.tale.disguise.shape == shape
  expect_share(inn, share)
}

test "the lantern keeps its tail until the cook roars, and the pine tree lands with nine tenths" {
  var inn = at_the_lantern()
  find(edit inn)
  expect_disguise(inn, :lantern, 1)

  // Apart from the fright, he's drawn as he would be if he hadn't been found.
  var unfound = at_the_lantern().tanuki
  unfound.startle()
  while not inn.step(F32(step_seconds)).has(:sneezed(:cook, :lantern)) {
    unfound.step(F32(step_seconds))
    expect inn.tanuki.strokes() == unfound.strokes()
  }

  await_landing(edit inn)
  expect_disguise(inn, :pine_tree, 0.9)
}

// He has been found as the lantern and as the pine tree.
fn at_the_teacup() -> World {
  var inn = at_the_lantern()
  for _ in 0..2 {
    find(edit inn)
    await_landing(edit inn)
  }

  inn
}

test "after two finds the teacup shows eight tenths, and left alone, so does the paper lamp" {
  var inn = at_the_teacup()
  expect_disguise(inn, :teacup, 0.8)
  await_landing(edit inn)
  expect_disguise(inn, :paper_lamp, 0.8)
}

test "three taps on him and one on a copy are one find" {
  var inn = at_the_lantern()
  for _ in 0..3 { find(edit inn) }
  expect inn.tap(kettle_copy_belly(inn)) == :only_a_copy(:kettle)
  await_landing(edit inn)
  expect inn.learning.finds == 1
  expect_disguise(inn, :pine_tree, 0.9)
}

test "after a hint he shows his whole tail, even if he's found first, and then learns afresh" {
  var inn = at_the_teacup()
  inn.hint()
  find(edit inn)
  expect_disguise(inn, :teacup, 0.8)
  expect inn.learning.finds == 3
  await_landing(edit inn)
  expect_share(inn, 1)
  find(edit inn)
  await_landing(edit inn)
  expect_share(inn, 0.9)
  expect inn.learning.finds == 4
}

test "a hint while he's in the air leaves that disguise as it is, and undoes the next" {
  var inn = at_the_teacup()
  await_sneeze(edit inn)
  inn.hint()
  await_landing(edit inn)
  expect_disguise(inn, :paper_lamp, 0.8)
  find(edit inn)
  await_landing(edit inn)
  expect_share(inn, 1)
}

test "a round that's won teaches him, and one that runs out doesn't" {
  var visit = in_first_round()
  expect_share(visit.inn, 1)
  _ = visit.tap(his_belly(visit.inn))
  run_to_phase(edit visit, :seeking)
  expect_share(visit.inn, 0.9)
  run_to_phase(edit visit, :ringed)
  run_to_phase(edit visit, :seeking)
  expect visit.game?.round == 3 and visit.game?.total() == 40
  expect_share(visit.inn, 0.9)
}

test "in a game, a hint makes him careless only if it counts" {
  var visit = in_first_round()
  _ = visit.tap(his_belly(visit.inn))
  phase = each(Phase.ringed, Phase.closing, Phase.shut, Phase.opening, Phase.seeking)
  run_to_phase(edit visit, phase)
  _ = visit.hint()
  run_to_phase(edit visit, :seeking)
  expect_share(visit.inn, 0.9)
  _ = visit.tap(his_belly(visit.inn))
  run_to_phase(edit visit, :seeking)
  expect_share(visit.inn, if phase == :seeking { 1 } else { 0.8 })
}

test "found 70 times, he goes where he would have, leaves the same copies, and still shows half" {
  set_time_limit(3m)
  var hunted = at_the_lantern(), untouched = at_the_lantern()
  for _ in 0..70 {
    // The tap is on his tail, so what's left of that has to be enough to catch him by.
    expect hunted.tap(hunted.tanuki.strokes()[100].center()) is some(:caught(_))
    expect await_sneeze(edit hunted) == await_sneeze(edit untouched)
    await_landing(edit hunted)
    await_landing(edit untouched)
    expect hunted.tale == untouched.tale
    expect hunted.tanuki.strokes()[200..] == untouched.tanuki.strokes()[200..]
  }

  expect hunted.learning.finds == 70 and hunted.tale.is_furnished()
  expect hunted.painter.finished == untouched.painter.finished
  expect_share(hunted, 0.5)
  expect_share(untouched, 1)
}

type Deed = tap_him | hint | await_sneeze | await_landing
type Deeds = List<Deed> where it.size <= 24

// What became of one disguise while he wore it.
data Hunt { is_found: Bool = false, is_hinted: Bool = false }

// README's rule, worked out from the whole past: he has learned from each disguise that was found
// since the last one that was hinted at.
fn lessons_from(past: [Hunt]) -> Int {
  start = past.find_last_where(hunt => hunt.is_hinted).map(k => k + 1) else 0
  past[start..].count(hunt => hunt.is_found)
}

test "in any order of taps, hints and sneezes, each disguise has learned from those before it" (
  seed: Int,
  deeds: Deeds,
) {
  set_time_limit(5m)
  var inn = World(seed), past = List<Hunt>(), hunt = Hunt {}
  for deed in deeds {
    match deed {
      :tap_him => if inn.accuse(his_belly(inn)) is some(:caught(_)) { hunt.is_found = true }
      :hint => {
        inn.hint()
        hunt.is_hinted = true
      }
      :await_sneeze | :await_landing => {
        await_sneeze(edit inn)
        past.push(replace(edit hunt, Hunt {}))
        if deed == :await_landing { await_landing(edit inn) }
      }
    }

    expect inn.tanuki.pose.tuck.lessons == lessons_from(past)
    expect inn.learning.finds == (past + [hunt]).count(one => one.is_found)
  }
}
