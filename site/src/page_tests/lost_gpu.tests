// A browser that has no GPU, or takes it away for a while.
// helpers/tabs.tests says why the tests set time limits.
import test_tabs { becomes_true, css, open_tab, wait }
import ../helpers/pixels { flank, has_tail, shows }
import ../helpers/rounds { begin_game, board }
import ../helpers/tabs { likeness_at, look_away, open_inn, wait_for }
import ../pigments

with test_tabs

test "a browser without WebGPU is told so" {
  tab = open_tab("/")
  expect becomes_true(1s, () => tab.is_visible("This painting needs a browser with WebGPU."))
}

test "the painting is as it was after the GPU is lost and found" {
  set_time_limit(12m)
  tab = open_inn()
  wait_for(tab, "Now there's a real kettle. But where is he?")
  tab.lose_gpu(missing_for: 1s)
  tab.set_gpu_drawing(true)
  wait(2.6s)
  expect shows(tab, flank(likeness_at(0)), pigments.iron) and has_tail(tab, likeness_at(1))
}

test "an absence counts even if the GPU was lost during it" {
  set_time_limit(12m)
  tab = open_inn(seed: 7)
  wait(1s)
  tab.hide()
  tab.lose_gpu(missing_for: 87s)
  wait(85s)
  tab.show()
  expect becomes_true(6s, () => tab.texts(css("b")) == ["5 of 60 copied, found 0 times"])
}

test "a game waits while there's no GPU, when Hint costs nothing and Stop still works" {
  set_time_limit(12m)
  tab = begin_game()
  tab.lose_gpu(missing_for: 59s)
  wait(1s)
  tab.click("Hint")
  look_away(tab, 30s)
  wait(28s)
  expect board(tab) == "1 of 5, 40, 0"
  expect becomes_true(6s, () => board(tab) != "1 of 5, 40, 0")
  expect board(tab) == "1 of 5, 39, 0" and tab.texts(css("b")) == ["4 of 60 copied, found 0 times"]

  tab.lose_gpu(missing_for: 59s)
  wait(1s)
  tab.click("Stop")
  wait(200ms)
  expect tab.is_visible("Hide and seek")
}
