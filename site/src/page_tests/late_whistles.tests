// Whistles that come just after a fetch has ended by itself.
import test_tabs { BoundingBox, BrowserTab, becomes_true, css, wait }
import ../rules/dog { Training }
import ../rules/ewe { Ewe }
import ../rules/farm { Farm }
import ../rules/farm_helpers {
  dog_of_year, dogs_up_to, farm_of, has_ended, play_to_the_end, play_until, sent,
}
import ../rules/helpers { schooled }
import ./browsing { dogs_on_offer, miss_save, open_on_phone, saved_farm }

with test_tabs

// The outing is played in silence until a third of a second before it ends.
fn near_the_end(take farm: Farm) -> Farm {
  play_until(edit farm, has_ended, ticks_early: 10)
  farm
}

fn end_of_trial(year: Int) -> Farm {
  near_the_end(sent(farm_of(dogs_up_to(year, training: schooled), month: :october), :trial))
}

fn wait_for_the_end(tab: BrowserTab) {
  expect becomes_true(1s, () => tab.count(css(".whistles")) == 0)
}

// Touches the screen at a fraction of the way across a box and down it, whatever is there now.
fn tap_in(tab: BrowserTab, box: BoundingBox, across: F64, down: F64) {
  page = tab.bounding_box(css(".game"))
  (x, y) = (box.x + box.width * across, box.y + box.height * down)
  tab.finger_down(css(".game"), x - page.x, y - page.y)
  tab.finger_up()
}

// Taps where "Right" was, 0.2, 0.9 and 1.6 seconds after the fetch ends, and waits until 3.
fn whistle_too_late(tab: BrowserTab) {
  tab.click("Carry on")
  right = tab.bounding_box("Right")
  wait_for_the_end(tab)
  for delay in [200ms, 700ms, 700ms] {
    wait(delay)
    tap_in(tab, right, 0.5, 0.5)
  }

  wait(1400ms)
}

test "late whistles leave the judge's card up, and send no dog to the Open" {
  tab = open_on_phone(end_of_trial(3), 800, 360)
  whistle_too_late(tab)
  expect tab.is_visible("That'll do, Floss") and tab.count(css(".marks dd")) == 5
  tab.tap("On to the Open")
  expect dogs_on_offer(tab) == ["Jill age 1", "Moss age 2"]
  expect tab.texts(css("aside > footer button")) == ["Pass the Open", "Send Jill"]
}

test "late whistles keep no pup" {
  tab = open_on_phone(end_of_trial(1), 667, 331)
  whistle_too_late(tab)
  expect tab.is_visible("That'll do, Moss") and saved_farm(tab).year() == 1
}

// An untrained pup runs out of time with these ewes.
fn end_of_practice(is_complete: Bool) -> Farm {
  training = if is_complete { schooled } else { Training {} }
  farm = farm_of([dog_of_year(1, training: training)], month: :may)
  near_the_end(sent(farm, :paddock, Ewe.all[4..]))
}

test "late whistles leave the debrief up, whether the fetch was complete or out of time" {
  (is_complete, outcome) = each((true, "That'll do, Moss"), (false, "Out of time"))
  tab = open_on_phone(end_of_practice(is_complete), 800, 360)
  whistle_too_late(tab)
  expect tab.is_visible(outcome) and saved_farm(tab).month == :may
}

test "for two seconds, a tap anywhere on the whistles changes nothing, on any screen" {
  set_time_limit(120s)
  (width, height) = each((320, 568), (568, 320), (740, 360), (667, 420), (844, 390), (1280, 800))
  tab = open_on_phone(each(end_of_trial(2), end_of_practice(false)), width, height)
  tab.click("Carry on")
  tab.scroll_by(css(".whistles"), 0.0, each(0.0, 160.0))
  box = tab.bounding_box(css(".whistles"))
  whistles = BoundingBox { ..box, height: min(box.height, F64(height) - box.y) }
  wait_for_the_end(tab)
  shown = tab.screen()
  for down in [0.5, 0.02, 0.98] {
    wait(650ms)
    for across in [0.01, 0.5, 0.99] { tap_in(tab, whistles, across, down) }
    expect tab.screen() == shown
  }
}

test "a key that was pressing a whistle's button doesn't close the debrief for two seconds" {
  key = each("enter", "space")
  tab = open_on_phone(end_of_practice(true), 1280, 800)
  tab.click("Carry on")
  tab.focus("Right")
  wait_for_the_end(tab)
  for _ in 0..3 {
    wait(650ms)
    tab.press(key)
    expect tab.is_visible("That'll do, Moss")
  }

  wait(1s)
  tab.press(key)
  expect tab.is_visible("June practice")
}

test "a tab that finds that its fetch was over long ago keeps no pup for a late whistle" {
  var ahead = end_of_trial(1)
  tab = open_on_phone(ahead, 667, 331)
  play_to_the_end(edit ahead)
  ahead.close_outing()
  miss_save(tab, ahead)
  whistle_too_late(tab)
  expect tab.is_visible("Choose your pup") and saved_farm(tab) == ahead
}

test "a press that can't be a whistle works at once" {
  tab = open_on_phone(end_of_practice(true), 1280, 800)
  tab.click("Carry on")
  wait_for_the_end(tab)
  if each(true, false) { tab.tap("On to June") } else { tab.press("enter") }
  expect tab.is_visible("June practice")
}
