// A game's screens, clock, costs and captions.
// helpers/tabs.tests says why the tests set time limits.
import shading { vec2 }
import test_tabs { becomes_true, css, role, wait }
import ../helpers/pixels { color_at, count_near, look, shows, shows_ring_above, shows_whole_sheet }
import ../helpers/rounds { begin_game, board, wait_for_round }
import ../helpers/tabs { WayOut, click_at, leave, nose_of, open_inn, point_at, zoom_in }
import ../helpers/visits { bare_paper, in_first_round, run_to_phase }
import ../helpers/worlds { his_belly, his_likeness, kettle_copy_belly }
import ../pigments
import ../true_form

with test_tabs

test "the screens shut over the painting, and open on the whole sheet with four copies made" {
  set_time_limit(12m)
  (tab, model, sun) = (open_inn(seed: 7), in_first_round(), vec2(800, 300))
  wait(1s)
  expect tab.is_disabled("Hide and seek")
  wait(24s)
  expect tab.is_visible("The painter finds a gap in the shape of a kettle.")
  zoom_in(tab)
  tab.click("Hide and seek")
  wait(1.2s)
  look(tab)
  expect tab.is_visible("The screens slide shut for round 1. No peeking!")
  expect shows(tab, sun, pigments.vermilion) and shows_whole_sheet(tab)
  expect [vec2(60, 60), vec2(1400, 480), vec2(700, 700)].all(at => color_at(tab, at).b < 0.7)

  tab.set_gpu_drawing(false)
  zoom_in(tab)
  expect becomes_true(3s, () => tab.has_text(role(:status), "Round 1 of 5."))
  look(tab)
  expect board(tab) == "1 of 5, 40, 0" and tab.texts(css("b")) == ["4 of 60 copied, found 0 times"]
  expect shows_whole_sheet(tab) and not shows(tab, sun, pigments.vermilion)
  tail = his_likeness(model.inn).rump.place(true_form.tail_middle)
  expect count_near(tab, tail, 6, pigments.fur) >= 5
  expect tab.is_disabled("Breeze") and tab.is_enabled("Stop")
}

test "left alone, a game names each shape and ends with 0, and tells a screen reader no more" {
  set_time_limit(12m)
  tab = begin_game()
  var model = in_first_round(), expected = List<Text>(), heard = List<Text>()
  for round in 1..=5 {
    if round > 1 {
      expected.push("The screens slide shut for round {round}. No peeking!")
    }

    expected.push("Round {round} of 5. You have 40 seconds to find him.")
    run_to_phase(edit model, :seeking)
    run_to_phase(edit model, :ringed)
    expected.push(
      "Time's up! He was a {model.inn.tale.disguise.shape.noun}. Round {round} scores 0."
    )
  }

  tab.set_frame_rate(1)
  while tab.is_disabled("Breeze") {
    caption = tab.texts(role(:status))[0]
    if heard.last() != caption { heard.push(caption) }
    wait(1s)
  }

  expect heard == expected and tab.count(css("[aria-live] dd, [role=status] dd")) == 0
  expect tab.texts(css("b")) == ["16 of 60 copied, found 0 times"]
  tab.set_frame_rate(5)
  click_at(tab, kettle_copy_belly(model.inn))
  wait(5s)
  expect tab.is_visible("You scored 0 out of 200.") and tab.is_enabled("Hide and seek")
  expect becomes_true(3s, () => tab.is_visible("That's only a kettle, if a plump one."))
  expect becomes_true(15s, () => tab.has_text(role(:status), "takes wing!"))
}

test "two taps on a copy and a hint leave 9 seconds after 6.5, and a drag sheds no pollen" {
  set_time_limit(12m)
  (tab, model) = (begin_game(), in_first_round())
  nose = nose_of(:cook, seed: 7)
  for point in [kettle_copy_belly(model.inn), kettle_copy_belly(model.inn), bare_paper] {
    click_at(tab, point)
  }

  point_at(tab, nose + vec2(-30, 20))
  tab.pointer_down()
  point_at(tab, nose + vec2(0, 20))
  wait(1s)
  look(tab)
  expect count_near(tab, nose, 30, pigments.gold) == 0
  expect count_near(tab, bare_paper, 14, pigments.gold) == 0
  tab.set_gpu_drawing(false)
  tab.pointer_up()
  tab.click("Hint")
  wait(5s)
  expect tab.is_visible("That's only a kettle, if a plump one.") and board(tab) == "1 of 5, 9, 0"

  for _ in 0..2 {
    click_at(tab, his_belly(model.inn))
    wait(1s)
    expect tab.has_text(role(:status), "Found him!") and tab.has_text(role(:status), "scores 9.")
    expect board(tab) == "1 of 5, 9, 9" and tab.texts(css("b")) == ["4 of 60 copied, found 1 time"]
  }
}

test "a hint with 12 seconds left ends the round, and he's ringed but can't be caught" {
  set_time_limit(12m)
  (tab, model) = (begin_game(), in_first_round())
  wait(28s)
  expect board(tab) == "1 of 5, 12, 0"
  tab.click("Hint")
  wait(200ms)
  expect tab.has_text(role(:status), "Time's up!")
  click_at(tab, his_belly(model.inn))
  wait(1.8s)
  look(tab)
  place = model.inn.plan.place_of(model.inn.tale.disguise)
  expect shows_ring_above(tab, place.center(), place.radius() + 18, place.radius() + 29, stride: 1)
  expect board(tab) == "1 of 5, 0, 0" and tab.texts(css("b")) == ["4 of 60 copied, found 0 times"]
}

test "in a game one finger moves the view, and running out of time shows the whole sheet" {
  set_time_limit(12m)
  tab = begin_game()
  for _ in 0..2 { tab.press_in(css("canvas"), "+") }
  tab.finger_down(css("canvas"), 100.0, 300.0)
  tab.finger_move(css("canvas"), 1190.0, 300.0)
  tab.finger_up()
  look(tab)

  // The mount shows at the left alone.
  expect tab.color_at(css("canvas"), 3.0, 300.0).r < 80 and not shows_whole_sheet(tab)
  tab.set_gpu_drawing(false)
  expect becomes_true(40s, () => tab.has_text(role(:status), "Time's up!"))
  look(tab)
  expect shows_whole_sheet(tab)
}

test "a game keeps time at one frame a second" {
  set_time_limit(12m)
  tab = begin_game()
  tab.set_frame_rate(1)
  wait(30.5s)
  expect board(tab) == "1 of 5, 10, 0"
}

test "New inn, Back and a reload each end a game" {
  set_time_limit(12m)
  (tab, way_out) = (open_inn(), each<WayOut>(:new_inn, :back, :reload))
  tab.click("New inn")
  wait(15s)
  tab.click("Hide and seek")
  wait_for_round(tab, 1)
  leave(tab, way_out)
  expect tab.is_visible("Bare paper, and a wet brush.") and tab.count(role(:timer)) == 0
  expect tab.is_disabled("Hide and seek") and tab.is_enabled("Breeze")
}
