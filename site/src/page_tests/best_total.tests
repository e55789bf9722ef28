// A game's total, and the best that the browser keeps.
// helpers/tabs.tests says why the tests set time limits.
import test_tabs { BrowserTab, becomes_true, role, wait }
import ../helpers/rounds { best, board, score, wait_for_round, wait_until_painted }
import ../helpers/tabs { WayOut, click_at, leave, open_inn }
import ../helpers/visits { run_to_phase }
import ../helpers/worlds { his_belly, kettle_copy_belly }
import ../visit { Visit }

with test_tabs

fn expect_ending(tab: BrowserTab, edit model: Visit, caption: Str) {
  expect becomes_true(3.2s, () => tab.is_visible(caption))
  while model.is_playing() { _ = model.step() }
}

test "the best outlasts a stopped game, a new inn and a reload, and only a higher total beats it" {
  set_time_limit(12m)
  tab = open_inn(seed: 7)
  var model = wait_until_painted(tab)
  expect best(tab) == "0"
  score(tab, edit model, [40, 30, 20, 10, 20])
  expect_ending(tab, edit model, "You scored 120 out of 200, which beats your best!")
  score(tab, edit model, [40, 40, 30, 20])
  expect board(tab) == "4 of 5, 20, 130"
  tab.click("Stop")
  wait(10s)
  tab.click("New inn")
  wait(1s)
  expect best(tab) == "120"
  tab.reload()
  expect best(tab) == "120"

  tab.visit("/?seed=7")
  model = wait_until_painted(tab)
  score(tab, edit model, [24, 24, 24, 24, 24])
  expect_ending(tab, edit model, "You scored 120 out of 200.")
  score(tab, edit model, [24, 24, 25, 24, 24])
  expect best(tab) == "121"
  expect_ending(tab, edit model, "You scored 121 out of 200, which beats your best!")
  expect best(tab) == "121"
}

test "Stop gives the total at once, and keeps it, when he's ringed for the last time" {
  set_time_limit(12m)
  tab = open_inn(seed: 7)
  var model = wait_until_painted(tab)
  score(tab, edit model, [40, 40, 40, 40, 39])
  wait(800ms)
  tab.click("Stop")
  wait(200ms)
  total = "You scored 199 out of 200, which beats your best!"
  expect tab.is_visible(total) and best(tab) == "199" and tab.is_enabled("Breeze")
  expect not becomes_true(5s, () => not tab.is_visible(total))
}

test "a game that's begun at once replaces the total, and stopping it leaves the best alone" {
  set_time_limit(12m)
  tab = open_inn(seed: 7)
  var model = wait_until_painted(tab)
  expect best(tab) == "0"
  score(tab, edit model, [40, 40, 40, 40, 39])
  tab.click("Stop")
  wait(200ms)
  expect tab.is_visible("You scored 199 out of 200, which beats your best!")

  tab.click("Hide and seek")
  wait(200ms)
  expect tab.is_visible("The screens slide shut for round 1. No peeking!")
  expect board(tab) == "1 of 5, 40, 0"
  tab.click("Stop")
  wait(200ms)
  expect tab.is_visible("The game is stopped, and the tale goes on.") and best(tab) == "199"
}

// How the fifth round stands.
type Fifth = still_seeking | caught | out_of_time | spent_on_hints | spent_on_copies

test "however a game is left, it counts toward the best just when all five rounds have scored" {
  set_time_limit(12m)
  (fifth, way_out) = each<(Fifth, WayOut)>(
    (:caught, :new_inn),
    (:caught, :back),
    (:caught, :reload),
    (:out_of_time, :reload),
    (:spent_on_hints, :stop),
    (:spent_on_copies, :new_inn),
    (:still_seeking, :stop),
    (:still_seeking, :reload),
  )

  tab = open_inn()
  tab.click("New inn")
  wait(1s)
  var model = wait_until_painted(tab)
  score(tab, edit model, [40, 40, 40, 40])
  wait_for_round(tab, 5)
  run_to_phase(edit model, :seeking)
  match fifth {
    :still_seeking => {}
    :caught => click_at(tab, his_belly(model.inn))
    :out_of_time => {
      tab.set_frame_rate(1)
      wait(41s)
    }
    :spent_on_hints => for _ in 0..3 { tab.click("Hint") }
    :spent_on_copies => for _ in 0..8 { click_at(tab, kettle_copy_belly(model.inn)) }
  }

  wait(1s)
  expect tab.has_text(role(:status), "Round 5 scores") == (fifth != :still_seeking)
  leave(tab, way_out)
  total = match fifth {
    :still_seeking => 0
    :caught => 200
    else => 160
  }

  if way_out == :stop and total == 0 {
    expect tab.is_visible("The game is stopped, and the tale goes on.")
  } else if way_out == :stop {
    expect tab.is_visible("You scored {total} out of 200, which beats your best!")
  }

  expect best(tab) == "{total}"
  tab.reload()
  expect best(tab) == "{total}"
}

test "a game works if the best can't be read or saved" {
  set_time_limit(12m)
  tab = open_inn(seed: 7)
  tab.store(:local, "best", each("scribble", `{"total":999}`))
  tab.set_storage_full(true)
  tab.reload()
  var model = wait_until_painted(tab)
  expect best(tab) == "0"
  score(tab, edit model, [40, 40, 40, 40, 39])
  expect_ending(tab, edit model, "You scored 199 out of 200, which beats your best!")
  expect best(tab) == "199"
  score(tab, edit model, [40, 40, 40, 40, 38])
  expect_ending(tab, edit model, "You scored 198 out of 200.")
  expect best(tab) == "199"
}

test "a best that couldn't be saved at the fifth score gets a second try as the game ends" {
  set_time_limit(12m)
  tab = open_inn(seed: 7)
  var model = wait_until_painted(tab)
  tab.set_storage_full(true)
  score(tab, edit model, [40, 40, 40, 40, 39])
  expect best(tab) == "199" and tab.stored(:local, "best") is none
  tab.set_storage_full(false)
  expect_ending(tab, edit model, "You scored 199 out of 200, which beats your best!")
  expect tab.stored(:local, "best") == `{"total":199}`
}

test "a higher best from another tab isn't overwritten, even if this one hasn't heard of it" {
  set_time_limit(12m)
  tab = open_inn(seed: 7)
  var model = wait_until_painted(tab)
  is_before_last_score = each(true, false)
  if is_before_last_score { tab.store(:local, "best", `{"total":199}`, is_heard: false) }
  score(tab, edit model, [40, 40, 40, 40, 38])
  if not is_before_last_score { tab.store(:local, "best", `{"total":199}`, is_heard: false) }
  expect_ending(tab, edit model, "You scored 198 out of 200.")
  expect best(tab) == "199" and tab.stored(:local, "best") == `{"total":199}`
}
