// The whistles' keys and buttons, pausing, double clicks and the sound's switch.
import test_tabs { BrowserTab, becomes_true, css, role, wait }
import ../rules/farm { Farm }
import ../rules/farm_helpers { farm_with_moss, play_until, sent }
import ../rules/field { Field }
import ../rules/run { Run }
import ./browsing { open_farm, press, saved_farm, send_moss }
import ./farms { last_tick_of_trial }

with test_tabs

test "each key and each button gives its own whistle" {
  tab = send_moss("Paddock", ["Clover", "Button"])
  for (key, label) in [("left", "Left"), ("down", "Lie down"), ("right", "Right")] {
    tab.press(key)
    expect tab.texts(css(".obeyed")) == [label]
  }

  tab.click("Left")
  expect tab.is_visible("She goes left to your whistle.")
  wait(1s)
  expect tab.count(css(".obeyed")) == 0
}

test "out of earshot the page says so, and a whistle isn't obeyed" {
  tab = send_moss("High fell", ["Clover", "Button"])
  expect tab.is_visible("In earshot")
  expect becomes_true(10s, () => tab.is_visible("On her own"))
  tab.click("Lie down")
  expect tab.count(css(".obeyed")) == 0
}

test "a key that's held down keeps her lying down" {
  tab = send_moss("Paddock", ["Clover", "Button"])
  tab.key_down("down")
  for _ in 0..8 {
    wait(600ms)
    expect tab.texts(css(".obeyed")) == ["Lie down"]
    tab.key_repeat("down")
  }
}

// Plays on from three ticks before the condition is first met, in an outing with no whistles.
fn open_just_before(field: Field, condition: fn(Run) -> Bool) -> BrowserTab {
  var farm = sent(farm_with_moss(), field, [:clover, :duchess])
  play_until(edit farm, condition, ticks_early: 3)
  tab = open_farm(farm)
  tab.click("Carry on")
  tab
}

test "a whistle that came too soon to call her off doesn't use up the one after it" {
  tab = open_just_before(:paddock, it => it.scene.standoff?.age == 30)
  tab.press("left")
  expect tab.count(css(".standoff-bars")) == 1
  wait(250ms)
  tab.press("left")
  expect tab.texts(css(".verdicts li")) == ["Moss was called off Duchess in time."]
}

test "a whistle that she couldn't hear doesn't use up the one after it" {
  tab = open_just_before(:tarn, it => it.scene.tick > 300 and it.can_hear())
  tab.press("down")
  expect tab.is_visible("On her own")
  wait(250ms)
  tab.press("down")
  expect tab.is_visible("In earshot") and tab.texts(css(".obeyed")) == ["Lie down"]
}

test "the clock stops while the game is paused, and no whistle is heard" {
  tab = send_moss("Paddock", ["Clover", "Button"])
  wait(2500ms)
  tab.press("p")
  tab.press("left")
  wait(3s)
  expect tab.texts(role(:timer)) == ["1:13"] and tab.count(css(".obeyed")) == 0
  tab.click("Carry on")
  wait(2s)
  expect tab.texts(role(:timer)) == ["1:11"]
}

test "holding P down pauses once, however long it's held" {
  tab = send_moss("Paddock", ["Clover", "Button"])
  wait(1s)
  tab.key_down("p")
  for _ in 0..3 {
    tab.key_repeat("p")
    expect tab.is_visible("Paused")
  }

  tab.key_up("p")
  tab.press("p")
  expect not tab.is_visible("Paused")
}

// Hiding a tab takes the focus from its window.
test "each time the window loses the focus, the outing is saved and waits for the player" {
  tab = send_moss("Paddock", ["Clover", "Button"])
  for time_left in ["1:14", "1:13"] {
    wait(1400ms)
    expect not tab.is_visible("Paused")
    tab.hide()
    tab.show()
    wait(2s)
    expect tab.is_visible("Paused") and tab.texts(role(:timer)) == [time_left]

    // A save on the clock would be at a whole second.
    expect (saved_farm(tab).outing?.ticks else 0) % 30 != 0
    tab.click("Carry on")
  }
}

test "a double click doesn't also press the button that appears under it" {
  tab = open_farm(last_tick_of_trial())
  tab.click("Carry on")
  wait(1s)
  tab.double_click("Raise a pup of Moss's")
  expect tab.is_visible("Choose your pup")

  press(tab, ["Keep Jill", "Clover", "Button", "Send Jill"])
  tab.double_click("Call her home")
  expect tab.is_visible("Stopped early")
}

test "turning the sound off lasts past a reload" {
  tab = open_farm(Farm(7))
  expect tab.attribute("Sound", "aria-pressed") == "true"
  tab.click("Sound")
  tab.reload()
  expect tab.attribute("Sound", "aria-pressed") == "false"
}
