// Helpers for the page's tests, which play hide and seek. They take the same steps in a Visit of
// their own, to learn where he has gone.
import test_tabs { BrowserTab, becomes_true, css, role, wait }
import ./tabs { click_at, open_inn, seed_of }
import ./visits { run_steps, run_to_phase, visit_just_opened }
import ./worlds { his_belly }
import ../visit { Visit }

// The round, the seconds left and the score.
pub fn board(tab: BrowserTab) -> Text { tab.texts(css("dd"))[..3].join(", ") }

pub fn best(tab: BrowserTab) -> Text { tab.texts(css("dd")).last() else panic("there's no best") }

// Waits until he has been painted, and returns a Visit that has come as far.
pub fn wait_until_painted(tab: BrowserTab) -> Visit {
  tab.set_frame_rate(5)
  expect becomes_true(30s, () => tab.is_enabled("Hide and seek"))
  visit_just_opened(seed_of(tab))
}

pub fn wait_for_round(tab: BrowserTab, round: Int) {
  caption = "Round {round} of 5. You have 40 seconds to find him."
  expect becomes_true(8s, () => tab.is_visible(caption))
}

// Seed 7 is untouched for 25 seconds, as it is for `in_first_round`.
pub fn begin_game() -> BrowserTab {
  tab = open_inn(seed: 7)
  wait(25s)
  tab.click("Hide and seek")
  wait_for_round(tab, 1)
  tab
}

// Starts a game, and catches him for each of these scores. It ends as he's ringed for the last.
pub fn score(tab: BrowserTab, edit model: Visit, scores: [Int]) {
  tab.click("Hide and seek")
  _ = model.start_game()
  for k, points in scores {
    wait_for_round(tab, k + 1)
    run_to_phase(edit model, :seeking)
    wait(1s * (40 - points))
    run_steps(edit model, (40 - points) * 60)
    click_at(tab, his_belly(model.inn))
    _ = model.tap(his_belly(model.inn))
    wait(200ms)
    expect tab.has_text(role(:status), "Round {k + 1} scores {points}.")
  }
}
