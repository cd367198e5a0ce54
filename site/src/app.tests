import json
import test_tabs { BrowserTab, css, open_blank_tab }
import ./rules/farm { Farm }

with test_tabs

// Opens the page on a saved farm. Frames are few, since each one has to be painted.
fn open_farm(farm: Farm) -> BrowserTab {
  tab = open_blank_tab()
  tab.store(:local, "farm", json.encode(farm))
  tab.set_frame_rate(5)
  tab.visit("/")
  tab
}

test "the litter shows each pup's own instincts" {
  tab = open_farm(Farm(7))
  born = Farm(7)
    .litter().pups
    .flat_map(pup => [pup.instincts.width, pup.instincts.eye, pup.instincts.rush])
  expect tab.texts(css(".pup h3")) == ["Fly", "Moss", "Tess"]
  expect tab.texts(css(".pup .gauge b")) == born.map(amount => "{amount}")
  tab.click("Tess")
  expect tab.is_visible("Keep Tess")
}
