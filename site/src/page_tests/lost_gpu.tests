// A browser that has no GPU, or takes it away for a while.
// helpers/tabs.tests says why the tests set time limits.
import test_tabs { BrowserTab, becomes_true, css, open_tab, role, wait }
import ../helpers/pixels { flank, has_tail, shows }
import ../helpers/rounds { begin_game, best, board, score, wait_for_round, wait_until_painted }
import ../helpers/tabs { click_at, likeness_at, look_away, open_inn, seed_of, wait_for }
import ../pigments

with test_tabs

const needs_gpu = "This painting needs a browser with WebGPU."

test "a browser without WebGPU is told so" {
  tab = open_tab("/")
  expect becomes_true(1s, () => tab.is_visible(needs_gpu))
}

test "the painting is as it was after the GPU is lost and found" {
  set_time_limit(12m)
  tab = open_inn()
  wait_for(tab, "Now there's a real kettle. But where is he?")
  tab.lose_gpu(missing_for: 1s)
  tab.set_gpu_drawing(true)
  wait(2.6s)
  expect shows(tab, flank(likeness_at(0)), pigments.iron) and has_tail(tab, likeness_at(1))
}

test "an absence counts even if the GPU was lost during it" {
  set_time_limit(12m)
  tab = open_inn(seed: 7)
  wait(1s)
  tab.hide()
  tab.lose_gpu(missing_for: 87s)
  wait(85s)
  tab.show()
  expect becomes_true(6s, () => tab.texts(css("b")) == ["5 of 60 copied, found 0 times"])
}

// Seed 7 is untouched for 29 seconds. Then the GPU is lost for 9, and one of those has gone.
fn lose_gpu_at_the_lantern() -> BrowserTab {
  tab = open_inn(seed: 7)
  wait(29s)
  tab.lose_gpu(missing_for: 9s)
  wait(1s)
  tab
}

test "outside a game, a tap waits for the GPU to come back" {
  set_time_limit(12m)
  tab = lose_gpu_at_the_lantern()
  click_at(tab, likeness_at(1, seed: 7).belly.center)
  wait(7s)
  expect tab.is_visible(needs_gpu)
  expect becomes_true(4s, () => not tab.is_visible(needs_gpu))
  wait(200ms)
  expect tab.is_visible("Found him! He insists that he's a lantern.")
  expect tab.texts(css("b")) == ["1 of 60 copied, found 1 time"]
}

test "Hide and seek waits for the GPU to come back" {
  set_time_limit(12m)
  tab = lose_gpu_at_the_lantern()
  tab.click("Hide and seek")
  expect not becomes_true(7s, () => tab.count(role(:timer)) > 0)
  expect becomes_true(4s, () => tab.is_visible("The screens slide shut for round 1. No peeking!"))
  wait_for_round(tab, 1)
  expect tab.count(role(:timer)) == 1
}

test "New inn drops a game that's waiting for the GPU to begin" {
  set_time_limit(12m)
  tab = lose_gpu_at_the_lantern()
  tab.click("Hide and seek")
  tab.click("New inn")
  wait_for(tab, "Everyone has a spring cold, and the kettle has a tail.")
  expect seed_of(tab) != 7
  expect not becomes_true(2s, () => tab.count(role(:timer)) > 0)
}

test "a game waits while there's no GPU, when Hint costs nothing and Stop still works" {
  set_time_limit(12m)
  tab = begin_game()
  tab.lose_gpu(missing_for: 59s)
  wait(1s)
  tab.click("Hint")
  look_away(tab, 30s)
  wait(28s)
  expect board(tab) == "1 of 5, 40, 0"
  expect becomes_true(6s, () => board(tab) != "1 of 5, 40, 0")
  expect board(tab) == "1 of 5, 39, 0" and tab.texts(css("b")) == ["4 of 60 copied, found 0 times"]

  tab.lose_gpu(missing_for: 59s)
  wait(1s)
  tab.click("Stop")
  wait(200ms)
  expect tab.is_visible("Hide and seek")
}

test "with no GPU, Stop still keeps a total that has five scores, and it's told afterward" {
  set_time_limit(12m)
  tab = open_inn(seed: 7)
  var model = wait_until_painted(tab)
  expect best(tab) == "0"
  score(tab, edit model, [40, 40, 40, 40, 39])
  tab.lose_gpu(missing_for: 9s)
  wait(1s)
  tab.click("Stop")
  wait(2s)
  expect tab.is_visible(needs_gpu) and tab.is_visible("Hide and seek") and best(tab) == "199"
  expect becomes_true(9s, () => tab.is_visible("You scored 199 out of 200, which beats your best!"))
}
