// The Sound button. No test can hear what it plays.
// helpers/tabs.tests says why the tests set time limits.
import test_tabs
import ../helpers/tabs { leave, open_inn, seed_of, wait_for }

with test_tabs

test "sound is off until it's asked for, and the tale goes on with it" {
  set_time_limit(12m)
  tab = open_inn()
  expect tab.attribute("Sound", "aria-pressed") == "false"
  tab.click("Sound")
  expect tab.attribute("Sound", "aria-pressed") == "true"
  wait_for(tab, "Now there's a real kettle. But where is he?")
}

test "sound stays on through New inn and Back, and is off after a reload" {
  set_time_limit(12m)
  tab = open_inn(seed: 7)
  tab.click("Sound")
  leave(tab, :new_inn)
  expect seed_of(tab) != 7 and tab.attribute("Sound", "aria-pressed") == "true"
  leave(tab, :back)
  expect seed_of(tab) == 7 and tab.attribute("Sound", "aria-pressed") == "true"
  leave(tab, :reload)
  expect tab.attribute("Sound", "aria-pressed") == "false"
}
