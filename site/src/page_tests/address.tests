// The seed in the address, New inn, Back and a reload.
// helpers/tabs.tests says why the tests set time limits.
import test_tabs { css, wait }
import ../garden
import ../helpers/eye { difference }
import ../helpers/pixels { color_at, left_mount, look }
import ../helpers/tabs { click_at, likeness_at, open_address, open_inn, seed_of, wait_for }
import ../pigments

with test_tabs

test "an address that has no number for a seed gains one, and that seed's inn is painted" {
  set_time_limit(12m)
  tab = open_address(each("/", "/?seed=abc"))
  wait_for(tab, "Everyone has a spring cold, and the kettle has a tail.")
  click_at(tab, likeness_at(0, seed: seed_of(tab)).belly.center)
  wait_for(tab, "Found him! He insists that he's a kettle.")
}

test "a seed may be zero or negative" {
  set_time_limit(12m)
  address = each("/?seed=0", "/?seed=-5")
  tab = open_address(address)
  wait(18s)
  expect tab.address() == address
  expect tab.is_visible("Everyone has a spring cold, and the kettle has a tail.")
}

test "a new inn starts on a whole bare sheet, with its own seed in the address" {
  set_time_limit(12m)
  tab = open_inn()
  wait_for(tab, "Everyone has a spring cold, and the kettle has a tail.")
  look(tab)
  tab.press_in(css("canvas"), "+")
  tab.click("New inn")
  wait(800ms)
  expect tab.is_visible("Bare paper, and a wet brush.")
  expect difference(color_at(tab, garden.pond), pigments.paper) < 0.05
  expect color_at(tab, left_mount).r < 0.3
  expect tab.address().contains("seed=") and not tab.address().ends_with("seed=1")
}

test "Back returns to each inn that New inn left" {
  set_time_limit(12m)
  tab = open_inn()
  tab.click("New inn")
  wait(1s)
  second = tab.address()
  tab.press_in("New inn", "enter")
  wait(1s)
  expect tab.address() != second

  tab.back()
  expect tab.address() == second
  tab.back()
  expect tab.address() == "/?seed=1"
  wait_for(tab, "Everyone has a spring cold, and the kettle has a tail.")
  click_at(tab, likeness_at(0).belly.center)
  wait_for(tab, "Found him! He insists that he's a kettle.")
}

test "Back starts from bare paper even if the browser has kept the page" {
  set_time_limit(12m)
  tab = open_inn(seed: 7)
  wait_for(tab, "Everyone has a spring cold, and the kettle has a tail.")
  tab.visit("/?seed=3")
  wait(1s)
  tab.back()
  wait(1s)
  expect tab.address() == "/?seed=7" and tab.is_visible("Bare paper, and a wet brush.")
}
