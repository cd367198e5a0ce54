// Whistles that come just after a fetch has ended by itself.
import test_tabs { BoundingBox, css, wait }
import ../rules/dog { Training }
import ../rules/ewe { Ewe }
import ../rules/farm { Farm }
import ../rules/farm_helpers { dog_of_year, farm_of, sent }
import ../rules/helpers { schooled }
import ./browsing {
  dogs_on_offer, open_on_phone, saved_farm, tap_in, wait_for_the_end, whistle_too_late,
}
import ./farms { end_of_trial, near_the_end }

with test_tabs

test "late whistles leave the judge's card up, and send no dog to the Open" {
  tab = open_on_phone(end_of_trial(3), 800, 360)
  whistle_too_late(tab)
  expect tab.is_visible("That'll do, Floss") and tab.count(css(".marks dd")) == 5
  tab.tap("On to the Open")
  expect dogs_on_offer(tab) == ["Jill age 1", "Moss age 2"]
  expect tab.texts(css("aside > footer button")) == ["Pass the Open", "Send Jill"]
}

test "late whistles keep no pup" {
  tab = open_on_phone(end_of_trial(1), 667, 331)
  whistle_too_late(tab)
  expect tab.is_visible("That'll do, Moss") and saved_farm(tab).year() == 1
}

// An untrained pup runs out of time with these ewes.
fn end_of_practice(is_complete: Bool) -> Farm {
  training = if is_complete { schooled } else { Training {} }
  farm = farm_of([dog_of_year(1, training: training)], month: :may)
  near_the_end(sent(farm, :paddock, Ewe.all[4..]))
}

test "late whistles leave the debrief up, whether the fetch was complete or out of time" {
  (is_complete, outcome) = each((true, "That'll do, Moss"), (false, "Out of time"))
  tab = open_on_phone(end_of_practice(is_complete), 800, 360)
  whistle_too_late(tab)
  expect tab.is_visible(outcome) and saved_farm(tab).month == :may
}

test "for two seconds, a tap anywhere on the whistles changes nothing, on any screen" {
  set_time_limit(120s)
  (width, height) = each((320, 568), (568, 320), (740, 360), (667, 420), (844, 390), (1280, 800))
  tab = open_on_phone(each(end_of_trial(2), end_of_practice(false)), width, height)
  tab.click("Carry on")
  tab.scroll_by(css(".whistles"), 0.0, each(0.0, 160.0))
  box = tab.bounding_box(css(".whistles"))
  whistles = BoundingBox { ..box, height: min(box.height, F64(height) - box.y) }
  wait_for_the_end(tab)
  shown = tab.screen()
  for down in [0.5, 0.02, 0.98] {
    wait(650ms)
    for across in [0.01, 0.5, 0.99] { tap_in(tab, whistles, across, down) }
    expect tab.screen() == shown
  }
}

test "a key that was pressing a whistle's button doesn't close the debrief for two seconds" {
  key = each("enter", "space")
  tab = open_on_phone(end_of_practice(true), 1280, 800)
  tab.click("Carry on")
  tab.focus("Right")
  wait_for_the_end(tab)
  for _ in 0..3 {
    wait(650ms)
    tab.press(key)
    expect tab.is_visible("That'll do, Moss")
  }

  wait(1s)
  tab.press(key)
  expect tab.is_visible("June practice")
}

test "a press that can't be a whistle works at once" {
  tab = open_on_phone(end_of_practice(true), 1280, 800)
  tab.click("Carry on")
  wait_for_the_end(tab)
  if each(true, false) { tab.tap("On to June") } else { tab.press("enter") }
  expect tab.is_visible("June practice")
}
