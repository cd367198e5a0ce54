import json
import test_tabs { BrowserTab, css, open_blank_tab }
import ./rules/farm { Farm }

with test_tabs

// Opens the page on a saved farm. Frames are few, since each one has to be painted.
fn open_farm(farm: Farm) -> BrowserTab {
  tab = open_blank_tab()
  tab.store(:local, "farm", json.encode(farm))
  tab.set_frame_rate(5)
  tab.visit("/")
  tab
}

test "the litter shows each pup's own instincts" {
  tab = open_farm(Farm(7))
  born = Farm(7)
    .litter().pups
    .flat_map(pup => [pup.instincts.width, pup.instincts.eye, pup.instincts.rush])
  expect tab.texts(css(".pup h3")) == ["Fly", "Moss", "Tess"]
  expect tab.texts(css(".pup .gauge b")) == born.map(amount => "{amount}")
  tab.click("Tess")
  expect tab.is_visible("Keep Tess")
}

// Moss has a hard eye, which is adds 16 to her nerve of 15. So she meets a ewe with 31.
fn farm_with_moss() -> Farm {
  var farm = Farm(7)
  farm.keep_pup(1)
  farm
}

test "the pup that's kept is the one that was picked, and she's still there after a reload" {
  tab = open_farm(Farm(7))
  tab.click("Moss")
  tab.click("Keep Moss")
  tab.reload()
  expect tab.is_visible("April practice") and tab.is_visible("Send Moss")
  expect tab.texts(css(".skills b")) == ["15", "10", "10", "10"]
}

test "each ewe is sized up against the pup" {
  expect farm_with_moss().pup?.instincts.eye == 81
  expect open_farm(farm_with_moss()).texts(css(".odds")) == [
    "An easy win", "An easy win", "A fair match", "Needs your help",
    "Too much for her", "Too much for her", "Too much for her", "Too much for her",
  ]
}

test "practice takes two to four sheep" {
  tab = open_farm(farm_with_moss())
  tab.click("Clover")
  expect tab.is_disabled("Send Moss")
  for name in ["Button", "Pansy", "Mabel"] { tab.click(name) }
  expect tab.is_enabled("Send Moss") and tab.is_disabled("Duchess")
  tab.click("Pansy")
  expect tab.is_enabled("Duchess")
  expect tab.texts(css(".ewe[aria-pressed=true] strong")) == ["Clover", "Button", "Mabel"]
}

test "skipping to the trial asks first" {
  tab = open_farm(farm_with_moss())
  tab.click("Skip to the trial")
  tab.click("Cancel")
  expect tab.texts(css(".calendar [aria-current=true]")) == ["Apr"]
  tab.click("Skip to the trial")
  tab.click("Go to the trial")
  expect tab.texts(css(".calendar [aria-current=true]")) == ["Trial"]
  expect tab.is_visible("The autumn trial") and tab.is_enabled("Send Moss")
}
