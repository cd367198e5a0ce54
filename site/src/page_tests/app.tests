import test_tabs { BrowserTab, TestColor, becomes_true, css, role, wait }
import ../paint/camera { whole_field }
import ../rules/dog { Dog, Instincts }
import ../rules/farm { Farm }
import ../rules/farm_helpers { farm_of, farm_with_moss, hard_eyed_moss, play_to, play_until, run_of, sent }
import ../rules/field { Field }
import ../rules/helpers { good_whistle }
import ../rules/run { Run }
import ../rules/vector { Vector, at }
import ./browsing { book_row, gauges, open_farm, press, rgb_at, saved_farm, saved_run, send_moss, white }
import ./farms { called_off_mabel, last_tick_of_trial, schooled_farm }

with test_tabs

test "the litter shows each pup's own instincts" {
  tab = open_farm(Farm(7))
  born = Farm(7)
    .litter().pups
    .flat_map(pup => [pup.instincts.width, pup.instincts.eye, pup.instincts.rush])
  expect tab.texts(css(".pup h3")) == ["Fly", "Moss", "Tess"]
  expect tab.texts(css(".pup .gauge b")) == born.map(amount => "{amount}")
  tab.click("Tess")
  expect tab.is_visible("Keep Tess")
}

test "the pup that's kept is the one that was picked, and she's still there after a reload" {
  tab = open_farm(Farm(7))
  tab.click("Moss")
  tab.click("Keep Moss")
  tab.reload()
  expect tab.is_visible("April practice") and tab.is_visible("Send Moss")
  expect gauges(tab) == ["15", "10", "10", "10"]
}

test "each ewe is sized up against the pup" {
  expect farm_with_moss().pup?.instincts.eye == 81
  expect open_farm(farm_with_moss()).texts(css(".odds")) == [
    "An easy win", "An easy win", "A fair match", "Needs your help",
    "Too much for her", "Too much for her", "Too much for her", "Too much for her",
  ]
}

test "practice takes two to four sheep" {
  tab = open_farm(farm_with_moss())
  tab.click("Clover")
  expect tab.is_disabled("Send Moss")
  press(tab, ["Button", "Pansy", "Mabel"])
  expect tab.is_enabled("Send Moss") and tab.is_disabled("Duchess")
  tab.click("Pansy")
  expect tab.is_enabled("Duchess")
  expect tab.texts(css(".ewe[aria-pressed=true] strong")) == ["Clover", "Button", "Mabel"]
}

// Plays as an attentive handler would, looking up once a second.
fn handle_to_the_end(tab: BrowserTab) {
  while tab.count(css(".whistles")) == 1 {
    if good_whistle(saved_run(tab)) is some(whistle) { tab.click(whistle.label) }
    wait(1s)
  }
}

test "a practice is played to the end, and what she learned is carried into May" {
  set_time_limit(120s)
  tab = send_moss("Paddock", ["Pansy", "Button"])
  expect tab.is_visible("0 of 2 penned") and tab.texts(role(:timer)) == ["1:15"]
  handle_to_the_end(tab)
  expect tab.is_visible("That'll do, Moss")
  expect tab.texts(css(".verdicts li"))
    == ["Moss moved Pansy. Nerve +9.", "Moss moved Button. Nerve +3."]
  expect tab.texts(css(".lessons dd")) == ["+12", "+20", "+0", "+0"]

  tab.double_click("On to May")
  expect tab.is_visible("May practice") and tab.is_disabled("Send Moss")
  expect gauges(tab) == ["27", "30", "10", "10"]
  expect tab.texts(css(".ewe small"))[..3] == ["No standoffs yet", "Won 1, lost 0", "Won 1, lost 0"]
}

test "each key and each button gives its own whistle" {
  tab = send_moss("Paddock", ["Clover", "Button"])
  for (key, label) in [("left", "Left"), ("down", "Lie down"), ("right", "Right")] {
    tab.press(key)
    expect tab.texts(css(".obeyed")) == [label]
  }

  tab.click("Left")
  expect tab.is_visible("She goes left to your whistle.")
  wait(1s)
  expect tab.count(css(".obeyed")) == 0
}

test "out of earshot the page says so, and a whistle isn't obeyed" {
  tab = send_moss("High fell", ["Clover", "Button"])
  expect tab.is_visible("In earshot")
  expect becomes_true(10s, () => tab.is_visible("On her own"))
  tab.click("Lie down")
  expect tab.count(css(".obeyed")) == 0
}

test "the clock stops while the game is paused, and no whistle is heard" {
  tab = send_moss("Paddock", ["Clover", "Button"])
  wait(2500ms)
  tab.press("p")
  tab.press("left")
  wait(3s)
  expect tab.texts(role(:timer)) == ["1:13"] and tab.count(css(".obeyed")) == 0
  tab.click("Carry on")
  wait(2s)
  expect tab.texts(role(:timer)) == ["1:11"]
}

// Hiding a tab takes the focus from its window.
test "each time the window loses the focus, the outing is saved and waits for the player" {
  tab = send_moss("Paddock", ["Clover", "Button"])
  for time_left in ["1:14", "1:13"] {
    wait(1400ms)
    expect not tab.is_visible("Paused")
    tab.hide()
    tab.show()
    wait(2s)
    expect tab.is_visible("Paused") and tab.texts(role(:timer)) == [time_left]

    // A save on the clock would be at a whole second.
    expect (saved_farm(tab).outing?.ticks else 0) % 30 != 0
    tab.click("Carry on")
  }
}

// The color of the field's canvas, at a fraction of the way across it and down it.
fn color_of_field(tab: BrowserTab, across: F64, down: F64) -> TestColor {
  box = tab.bounding_box(css(".field"))
  tab.color_at(css(".field"), box.width * across, box.height * down)
}

test "the far end of the fell is shaded blue, and the ground near the handler isn't" {
  tab = open_farm(farm_with_moss())
  tab.click("High fell")
  wait(4s)
  (near, far) = (color_of_field(tab, 0.56, 0.3), color_of_field(tab, 0.56, 0.8))
  expect near.r - near.b > 35 and far.r - far.b < 35
}

// The tips of her balance and her steadiness.
fn tips_on_her_card(tab: BrowserTab) -> List<Text?> {
  ["Balance", "Steadiness"].map(
    skill => tab.attribute(css(".skills > div", showing: skill), "data-tip")
  )
}

test "nothing at the trial says that a whistle teaches her, or that one has" {
  var farm = farm_with_moss()
  farm.skip_to_trial()
  tab = open_farm(farm)
  plain: List<Text?> = ["Finds the spot behind the sheep.", "Stops her diving in."]
  expect tips_on_her_card(tab) == plain
  tab.click("Send Moss")
  tab.press("p")
  expect tab.count(css(".tips")) == 2 and not tab.screen().contains("teach")
  expect tips_on_her_card(tab) == plain

  tab.click("Away you go")
  tab.press("right")
  wait(1500ms)
  expect tab.texts(css(".caption")) == ["She runs out to her right."]

  tab.click("How to play")
  expect tab.has_text(
    role(:dialog),
    "At the trial she still obeys, but whistles teach her nothing.",
  )
}

test "in practice, the page says what each whistle teaches" {
  tab = send_moss("Paddock", ["Clover", "Button"])
  expect ["to teach her balance", "to teach her steadiness"].all(tip => tab.screen().contains(tip))
  expect tips_on_her_card(tab) == [
    "Finds the spot behind the sheep. Whistle her toward it.",
    "Stops her diving in. Lie her down when she's about to.",
  ]
}

test "the flock book keeps the mother's standoffs apart from her daughter's" {
  tab = open_farm(last_tick_of_trial())
  tab.click("Flock book")
  expect book_row(tab, :duchess) == ["1", "0", "0", "74"]
  tab.click("Close")
  tab.click("Carry on")
  wait(1s)
  tab.click("Raise a pup of Moss's")
  tab.click("Keep Jill")

  tab.click("Flock book")
  expect book_row(tab, :duchess) == ["0", "0", "0", "79"]
  tab.click(role(:tab, "Moss"))
  expect book_row(tab, :duchess) == ["1", "0", "0", "74"]
    and book_row(tab, :agnes) == ["0", "0", "0", "58"]
  expect tab.has_text(role(:dialog), "Moss came 1st in year 1, with 95 points.")
}

test "a standoff that's called off is written in that ewe's record with that dog" {
  tab = open_farm(called_off_mabel())
  expect tab.texts(css(".verdicts li")) == ["Moss was called off Mabel in time."]
  press(tab, ["Call her home", "On to May"])
  expect tab.texts(css(".ewe small"))[3] == "Won 0, lost 0, called off 1"
  tab.reload()
  expect tab.texts(css(".ewe small"))[2..4] == ["No standoffs yet", "Won 0, lost 0, called off 1"]
  tab.click("Flock book")
  expect tab.texts(css(".records th"))
    == ["Ewe", "Gave way", "Stood firm", "Called off", "Defiance"]
  expect book_row(tab, :mabel) == ["0", "0", "1", "36"]

  press(tab, ["Close", "Skip to the trial", "Go to the trial", "Send Moss"])
  press(tab, ["Retire from the trial", "Retire", "Raise a pup of Moss's"])
  tab.click("Keep Jill")
  expect tab.texts(css(".ewe small"))[3] == "No standoffs yet"
}

test "the flock book says why it's empty" {
  tab = open_farm(Farm(7))
  tab.click("Flock book")
  expect tab.has_text(role(:dialog), "Once you've kept a pup")
}

test "turning the sound off lasts past a reload" {
  tab = open_farm(Farm(7))
  expect tab.attribute("Sound", "aria-pressed") == "true"
  tab.click("Sound")
  tab.reload()
  expect tab.attribute("Sound", "aria-pressed") == "false"
}

test "a risky plan gets a warning, which goes when the plan changes" {
  tab = open_farm(farm_with_moss())
  press(tab, ["Pansy", "Mabel", "Tarn"])
  expect tab.texts(css(".caution"))
    == ["Mabel may turn on her out of earshot, where you can't help."]
  tab.click("Paddock")
  expect tab.count(css(".caution")) == 0
}

test "a hothead's cards and her plan allow for her temper" {
  hothead = Instincts { width: 50, eye: 50, rush: 90 }
  tab = open_farm(farm_of([Dog { ..hard_eyed_moss(), instincts: hothead }]))
  expect tab.texts(css(".odds"))[..3] == ["An easy win", "Needs your help", "Needs your help"]

  press(tab, ["Clover", "Button"])
  expect tab.count(css(".caution")) == 0
  for field in ["Orchard", "Tarn", "High fell"] {
    tab.click(field)
    expect tab.texts(css(".caution"))
      == ["Button may turn on her out of earshot, where you can't help."]
  }
}

test "the first practice waits for the player, and the second doesn't" {
  tab = open_farm(farm_with_moss())
  press(tab, ["Clover", "Button", "Send Moss"])
  wait(2s)
  expect tab.is_visible("Before she goes") and tab.texts(role(:timer)) == ["1:15"]
  press(tab, ["Call her home", "On to May", "Clover", "Button", "Send Moss"])
  wait(2500ms)
  expect not tab.is_visible("Before she goes") and tab.texts(role(:timer)) == ["1:13"]
}

test "a double click doesn't also press the button that appears under it" {
  tab = open_farm(last_tick_of_trial())
  tab.click("Carry on")
  wait(1s)
  tab.double_click("Raise a pup of Moss's")
  expect tab.is_visible("Choose your pup")

  press(tab, ["Keep Jill", "Clover", "Button", "Send Jill"])
  tab.double_click("Call her home")
  expect tab.is_visible("Stopped early")
}

test "a key that's held down keeps her lying down" {
  tab = send_moss("Paddock", ["Clover", "Button"])
  tab.key_down("down")
  for _ in 0..8 {
    wait(600ms)
    expect tab.texts(css(".obeyed")) == ["Lie down"]
    tab.key_repeat("down")
  }
}

test "holding P down pauses once, however long it's held" {
  tab = send_moss("Paddock", ["Clover", "Button"])
  wait(1s)
  tab.key_down("p")
  for _ in 0..3 {
    tab.key_repeat("p")
    expect tab.is_visible("Paused")
  }

  tab.key_up("p")
  tab.press("p")
  expect not tab.is_visible("Paused")
}

// Plays on from three ticks before the condition is first met, in an outing with no whistles.
fn open_just_before(field: Field, condition: fn(Run) -> Bool) -> BrowserTab {
  var farm = sent(farm_with_moss(), field, [:clover, :duchess])
  play_until(edit farm, condition, ticks_early: 3)
  tab = open_farm(farm)
  tab.click("Carry on")
  tab
}

test "a whistle that came too soon to call her off doesn't use up the one after it" {
  tab = open_just_before(:paddock, it => it.scene.standoff?.age == 30)
  tab.press("left")
  expect tab.count(css(".contest")) == 1
  wait(250ms)
  tab.press("left")
  expect tab.texts(css(".verdicts li")) == ["Moss was called off Duchess in time."]
}

test "a whistle that she couldn't hear doesn't use up the one after it" {
  tab = open_just_before(:tarn, it => it.scene.tick > 300 and it.can_hear())
  tab.press("down")
  expect tab.is_visible("On her own")
  wait(250ms)
  tab.press("down")
  expect tab.is_visible("In earshot") and tab.texts(css(".obeyed")) == ["Lie down"]
}

test "the bars of a standoff show each side's own will" {
  set_time_limit(120s)
  tab = send_moss("Paddock", ["Clover", "Duchess"])
  expect becomes_true(40s, () => tab.count(css(".contest")) == 1)
  wait(1s)
  tab.press("p")

  // Duchess is so much the stronger that Moss loses 90 in 10,000 on each tick, and she loses 34.
  ticks = saved_farm(tab).run()?.scene.standoff?.age else panic("the standoff is still on")
  for (bar, drain) in [("Moss's courage", 90), ("Duchess's resolve", 34)] {
    expect tab.attribute(role(:progressbar, bar), "aria-valuenow")
      == "{(10_000 - drain * ticks) / 100}"
  }
}

test "clicking about at random never breaks the page" {
  set_time_limit(120s)
  open_farm(each(Farm(7), schooled_farm())).run_random_steps(60)
}

test "a ewe who's picked is painted just where the outing will find her" {
  tab = open_farm(farm_with_moss())
  bramble = run_of(sent(farm_with_moss(), :paddock, [:clover, :bramble])).scene.sheep[1].position
  box = tab.bounding_box(css(".field"))
  point = whole_field(:paddock).fit(at(box.width, box.height)).on_screen(bramble, height: 1.4)

  // Her fleece is brown, so it has more red than green, and the grass has less.
  for (name, is_brown) in [("Clover", false), ("Bramble", true), ("Bramble", false)] {
    tab.click(name)
    wait(1s)
    color = tab.color_at(css(".field"), point.x, point.y)
    expect (color.r > color.g) == is_brown
  }
}

test "the map of a finished fetch has a green dot where she won a standoff" {
  tab = open_farm(last_tick_of_trial())
  tab.click("Carry on")
  wait(7s)
  events = saved_run(tab).scene.events
  won = events.first_where(event => event.what is :settled(_)) else panic("she moved Duchess")
  box = tab.bounding_box(css(".field"))
  point = whole_field(:trial).fit(at(box.width, box.height)).on_screen(won.place)
  color = tab.color_at(css(".field"), point.x, point.y)
  expect color.r < 60 and color.g > 95 and color.b < 60
}

// On the fell, the corner map is 110 pixels for 122 meters, and starts 22 down and 16 from the
// right.
fn color_on_map(tab: BrowserTab, place: Vector) -> (Int, Int, Int) {
  right = tab.bounding_box(css(".field")).width - 16.0
  scale = 110.0 / 122.0
  rgb_at(tab, at(right + (place.x - 50.0) * scale, 22.0 + place.y * scale))
}

test "the corner map shows the dog, each ewe and the edge of earshot where they are" {
  var farm = sent(farm_with_moss(), :fell, [:clover, :button])
  play_to(edit farm, each(0, 210))
  scene = run_of(farm).scene
  tab = open_farm(farm)
  wait(1s)

  black = (26, 25, 30)
  expect color_on_map(tab, scene.runner.position) == black
  for sheep in scene.sheep { expect color_on_map(tab, sheep.position) == white }

  // The handler stands at (12.5, 8), and her whistle carries fifty meters.
  green = (143, 184, 102)
  blue = (127, 147, 163)
  expect [at(12.5, 56.0), at(-35.5, 8.0)].all(place => color_on_map(tab, place) == green)
  expect [at(12.5, 60.0), at(-39.5, 8.0)].all(place => color_on_map(tab, place) == blue)
}
