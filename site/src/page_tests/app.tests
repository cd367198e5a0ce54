import test_tabs { BrowserTab, becomes_true, css, role, wait }
import ../rules/farm { Farm }
import ../rules/farm_helpers { farm_with_moss, play_until, sent }
import ../rules/field { Field }
import ../rules/helpers { good_whistle }
import ../rules/run { Run }
import ./browsing { gauges, open_farm, press, saved_farm, saved_run, send_moss }
import ./farms { last_tick_of_trial, schooled_farm }

with test_tabs

// Plays as an attentive handler would, looking up once a second.
fn handle_to_the_end(tab: BrowserTab) {
  while tab.count(css(".whistles")) == 1 {
    if good_whistle(saved_run(tab)) is some(whistle) { tab.click(whistle.label) }
    wait(1s)
  }
}

test "a practice is played to the end, and what she learned is carried into May" {
  set_time_limit(120s)
  tab = send_moss("Paddock", ["Pansy", "Button"])
  expect tab.is_visible("0 of 2 penned") and tab.texts(role(:timer)) == ["1:15"]
  handle_to_the_end(tab)
  expect tab.is_visible("That'll do, Moss")
  expect tab.texts(css(".verdicts li"))
    == ["Moss moved Pansy. Nerve +9.", "Moss moved Button. Nerve +3."]
  expect tab.texts(css(".lessons dd")) == ["+12", "+20", "+0", "+0"]

  tab.double_click("On to May")
  expect tab.is_visible("May practice") and tab.is_disabled("Send Moss")
  expect gauges(tab) == ["27", "30", "10", "10"]
  expect tab.texts(css(".ewe small"))[..3] == ["No standoffs yet", "Won 1, lost 0", "Won 1, lost 0"]
}

test "each key and each button gives its own whistle" {
  tab = send_moss("Paddock", ["Clover", "Button"])
  for (key, label) in [("left", "Left"), ("down", "Lie down"), ("right", "Right")] {
    tab.press(key)
    expect tab.texts(css(".obeyed")) == [label]
  }

  tab.click("Left")
  expect tab.is_visible("She goes left to your whistle.")
  wait(1s)
  expect tab.count(css(".obeyed")) == 0
}

test "out of earshot the page says so, and a whistle isn't obeyed" {
  tab = send_moss("High fell", ["Clover", "Button"])
  expect tab.is_visible("In earshot")
  expect becomes_true(10s, () => tab.is_visible("On her own"))
  tab.click("Lie down")
  expect tab.count(css(".obeyed")) == 0
}

test "the clock stops while the game is paused, and no whistle is heard" {
  tab = send_moss("Paddock", ["Clover", "Button"])
  wait(2500ms)
  tab.press("p")
  tab.press("left")
  wait(3s)
  expect tab.texts(role(:timer)) == ["1:13"] and tab.count(css(".obeyed")) == 0
  tab.click("Carry on")
  wait(2s)
  expect tab.texts(role(:timer)) == ["1:11"]
}

// Hiding a tab takes the focus from its window.
test "each time the window loses the focus, the outing is saved and waits for the player" {
  tab = send_moss("Paddock", ["Clover", "Button"])
  for time_left in ["1:14", "1:13"] {
    wait(1400ms)
    expect not tab.is_visible("Paused")
    tab.hide()
    tab.show()
    wait(2s)
    expect tab.is_visible("Paused") and tab.texts(role(:timer)) == [time_left]

    // A save on the clock would be at a whole second.
    expect (saved_farm(tab).outing?.ticks else 0) % 30 != 0
    tab.click("Carry on")
  }
}

// The tips of her balance and her steadiness.
fn tips_on_her_card(tab: BrowserTab) -> List<Text?> {
  ["Balance", "Steadiness"].map(
    skill => tab.attribute(css(".skills > div", showing: skill), "data-tip")
  )
}

test "nothing at the trial says that a whistle teaches her, or that one has" {
  var farm = farm_with_moss()
  farm.skip_to_trial()
  tab = open_farm(farm)
  plain: List<Text?> = ["Finds the spot behind the sheep.", "Stops her diving in."]
  expect tips_on_her_card(tab) == plain
  tab.click("Send Moss")
  tab.press("p")
  expect tab.count(css(".tips")) == 2 and not tab.screen().contains("teach")
  expect tips_on_her_card(tab) == plain

  tab.click("Away you go")
  tab.press("right")
  wait(1500ms)
  expect tab.texts(css(".caption")) == ["She runs out to her right."]

  tab.click("How to play")
  expect tab.has_text(
    role(:dialog),
    "At the trial she still obeys, but whistles teach her nothing.",
  )
}

test "in practice, the page says what each whistle teaches" {
  tab = send_moss("Paddock", ["Clover", "Button"])
  expect ["to teach her balance", "to teach her steadiness"].all(tip => tab.screen().contains(tip))
  expect tips_on_her_card(tab) == [
    "Finds the spot behind the sheep. Whistle her toward it.",
    "Stops her diving in. Lie her down when she's about to.",
  ]
}

test "turning the sound off lasts past a reload" {
  tab = open_farm(Farm(7))
  expect tab.attribute("Sound", "aria-pressed") == "true"
  tab.click("Sound")
  tab.reload()
  expect tab.attribute("Sound", "aria-pressed") == "false"
}

test "the first practice waits for the player, and the second doesn't" {
  tab = open_farm(farm_with_moss())
  press(tab, ["Clover", "Button", "Send Moss"])
  wait(2s)
  expect tab.is_visible("Before she goes") and tab.texts(role(:timer)) == ["1:15"]
  press(tab, ["Call her home", "On to May", "Clover", "Button", "Send Moss"])
  wait(2500ms)
  expect not tab.is_visible("Before she goes") and tab.texts(role(:timer)) == ["1:13"]
}

test "a double click doesn't also press the button that appears under it" {
  tab = open_farm(last_tick_of_trial())
  tab.click("Carry on")
  wait(1s)
  tab.double_click("Raise a pup of Moss's")
  expect tab.is_visible("Choose your pup")

  press(tab, ["Keep Jill", "Clover", "Button", "Send Jill"])
  tab.double_click("Call her home")
  expect tab.is_visible("Stopped early")
}

test "a key that's held down keeps her lying down" {
  tab = send_moss("Paddock", ["Clover", "Button"])
  tab.key_down("down")
  for _ in 0..8 {
    wait(600ms)
    expect tab.texts(css(".obeyed")) == ["Lie down"]
    tab.key_repeat("down")
  }
}

test "holding P down pauses once, however long it's held" {
  tab = send_moss("Paddock", ["Clover", "Button"])
  wait(1s)
  tab.key_down("p")
  for _ in 0..3 {
    tab.key_repeat("p")
    expect tab.is_visible("Paused")
  }

  tab.key_up("p")
  tab.press("p")
  expect not tab.is_visible("Paused")
}

// Plays on from three ticks before the condition is first met, in an outing with no whistles.
fn open_just_before(field: Field, condition: fn(Run) -> Bool) -> BrowserTab {
  var farm = sent(farm_with_moss(), field, [:clover, :duchess])
  play_until(edit farm, condition, ticks_early: 3)
  tab = open_farm(farm)
  tab.click("Carry on")
  tab
}

test "a whistle that came too soon to call her off doesn't use up the one after it" {
  tab = open_just_before(:paddock, it => it.scene.standoff?.age == 30)
  tab.press("left")
  expect tab.count(css(".contest")) == 1
  wait(250ms)
  tab.press("left")
  expect tab.texts(css(".verdicts li")) == ["Moss was called off Duchess in time."]
}

test "a whistle that she couldn't hear doesn't use up the one after it" {
  tab = open_just_before(:tarn, it => it.scene.tick > 300 and it.can_hear())
  tab.press("down")
  expect tab.is_visible("On her own")
  wait(250ms)
  tab.press("down")
  expect tab.is_visible("In earshot") and tab.texts(css(".obeyed")) == ["Lie down"]
}

test "the bars of a standoff show each side's own will" {
  set_time_limit(120s)
  tab = send_moss("Paddock", ["Clover", "Duchess"])
  expect becomes_true(40s, () => tab.count(css(".contest")) == 1)
  wait(1s)
  tab.press("p")

  // Duchess is so much the stronger that Moss loses 90 in 10,000 on each tick, and she loses 34.
  ticks = saved_farm(tab).run()?.scene.standoff?.age else panic("the standoff is still on")
  for (bar, drain) in [("Moss's courage", 90), ("Duchess's resolve", 34)] {
    expect tab.attribute(role(:progressbar, bar), "aria-valuenow")
      == "{(10_000 - drain * ticks) / 100}"
  }
}

test "clicking about at random never breaks the page" {
  set_time_limit(120s)
  open_farm(each(Farm(7), schooled_farm())).run_random_steps(60)
}
