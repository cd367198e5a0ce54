// What the page asks before anything is given up. A yes that comes after another tab has played on
// is in other_tabs.tests.
import test_tabs { css, role, wait }
import ../rules/farm_helpers { dogs_up_to, farm_of, farm_with_moss }
import ./browsing { open_farm, saved_farm, send_moss, today }
import ./farms { schooled_farm }

with test_tabs

test "skipping to the trial asks first" {
  tab = open_farm(farm_with_moss())
  tab.click("Skip to the trial")
  tab.click("Cancel")
  expect today(tab) == ["Apr"]
  tab.click("Skip to the trial")
  tab.click("Go to the trial")
  expect today(tab) == ["Trial"]
  expect tab.is_visible("The autumn trial") and tab.is_enabled("Send Moss")
}

test "retiring from the trial asks first, and scores nothing" {
  tab = open_farm(schooled_farm())
  tab.click("Send Moss")
  expect tab.is_visible("0 of 8 penned") and tab.texts(role(:timer)) == ["2:30"]
  wait(1s)
  tab.click("Retire from the trial")
  tab.click("Cancel")
  expect tab.is_visible("Paused")
  tab.click("Retire from the trial")
  tab.click("Retire")
  expect tab.texts(css(".placings .ours")) == ["–", "Moss", "Your farm", "None"]
  expect tab.count(css(".rosette")) == 0
}

test "reading the help pauses the outing, and starting over ends it once it's confirmed" {
  tab = send_moss("Paddock", ["Clover", "Button"])
  tab.click("How to play")
  wait(2s)
  expect tab.texts(role(:timer)) == ["1:15"]
  tab.click("Start a new farm")
  tab.click("Cancel")
  expect saved_farm(tab).pup is not none
  tab.click("Start a new farm")
  tab.click("Start over")
  expect tab.is_visible("Choose your pup") and tab.count(role(:dialog)) == 0
  tab.click("Keep Fly")
  expect tab.count(css(".ewe[aria-pressed=true]")) == 0
}

test "the question about skipping says who'll miss the summer" {
  (year, who) = each((1, "She'll"), (2, "Your dogs will"))
  tab = open_farm(farm_of(dogs_up_to(year)))
  tab.click("Skip to the trial")
  expect tab.is_visible("{who} miss the rest of the summer's practice.")
}
