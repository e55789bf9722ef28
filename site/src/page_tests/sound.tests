// The Sound button. No test can hear what it plays.
// helpers/tabs.tests says why the tests set time limits.
import test_tabs
import ../helpers/tabs { open_inn, wait_for }

with test_tabs

test "sound is off until it's asked for, and the tale goes on with it" {
  set_time_limit(12m)
  tab = open_inn()
  expect tab.attribute("Sound", "aria-pressed") == "false"
  tab.click("Sound")
  expect tab.attribute("Sound", "aria-pressed") == "true"
  wait_for(tab, "Now there's a real kettle. But where is he?")
}
