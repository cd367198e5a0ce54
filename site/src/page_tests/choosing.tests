// Choosing a pup from the litter.
import test_tabs { css }
import ../rules/farm { Farm }
import ./browsing { gauges, open_farm }

with test_tabs

test "the litter shows each pup's own instincts" {
  tab = open_farm(Farm(7))
  born = Farm(7)
    .litter().pups
    .flat_map(pup => [pup.instincts.width, pup.instincts.eye, pup.instincts.rush])
  expect tab.texts(css(".pup h3")) == ["Fly", "Moss", "Tess"]
  expect tab.texts(css(".pup .gauge b")) == born.map(amount => "{amount}")
  tab.click("Tess")
  expect tab.is_visible("Keep Tess")
}

test "the pup that's kept is the one that was picked, and she's still there after a reload" {
  tab = open_farm(Farm(7))
  tab.click("Moss")
  tab.click("Keep Moss")
  tab.reload()
  expect tab.is_visible("April practice") and tab.is_visible("Send Moss")
  expect gauges(tab) == ["15", "10", "10", "10"]
}
