import json
import test_tabs { BrowserTab, TestColor, becomes_true, css, open_blank_tab, open_tab, role, wait }
import ./rules/farm { Farm }
import ./rules/helpers { good_whistle }

with test_tabs

// Opens the page on a saved farm. Frames are few, since each one has to be painted.
fn open_farm(farm: Farm) -> BrowserTab {
  tab = open_blank_tab()
  tab.store(:local, "farm", json.encode(farm))
  tab.set_frame_rate(5)
  tab.visit("/")
  tab
}

test "the litter shows each pup's own instincts" {
  tab = open_farm(Farm(7))
  born = Farm(7)
    .litter().pups
    .flat_map(pup => [pup.instincts.width, pup.instincts.eye, pup.instincts.rush])
  expect tab.texts(css(".pup h3")) == ["Fly", "Moss", "Tess"]
  expect tab.texts(css(".pup .gauge b")) == born.map(amount => "{amount}")
  tab.click("Tess")
  expect tab.is_visible("Keep Tess")
}

// Moss has a hard eye, which adds 16 to her nerve of 15. So she meets a ewe with 31.
fn farm_with_moss() -> Farm {
  var farm = Farm(7)
  farm.keep_pup(1)
  farm
}

test "the pup that's kept is the one that was picked, and she's still there after a reload" {
  tab = open_farm(Farm(7))
  tab.click("Moss")
  tab.click("Keep Moss")
  tab.reload()
  expect tab.is_visible("April practice") and tab.is_visible("Send Moss")
  expect tab.texts(css(".skills b")) == ["15", "10", "10", "10"]
}

test "each ewe is sized up against the pup" {
  expect farm_with_moss().pup?.instincts.eye == 81
  expect open_farm(farm_with_moss()).texts(css(".odds")) == [
    "An easy win", "An easy win", "A fair match", "Needs your help",
    "Too much for her", "Too much for her", "Too much for her", "Too much for her",
  ]
}

test "practice takes two to four sheep" {
  tab = open_farm(farm_with_moss())
  tab.click("Clover")
  expect tab.is_disabled("Send Moss")
  for name in ["Button", "Pansy", "Mabel"] { tab.click(name) }
  expect tab.is_enabled("Send Moss") and tab.is_disabled("Duchess")
  tab.click("Pansy")
  expect tab.is_enabled("Duchess")
  expect tab.texts(css(".ewe[aria-pressed=true] strong")) == ["Clover", "Button", "Mabel"]
}

test "skipping to the trial asks first" {
  tab = open_farm(farm_with_moss())
  tab.click("Skip to the trial")
  tab.click("Cancel")
  expect tab.texts(css(".calendar [aria-current=true]")) == ["Apr"]
  tab.click("Skip to the trial")
  tab.click("Go to the trial")
  expect tab.texts(css(".calendar [aria-current=true]")) == ["Trial"]
  expect tab.is_visible("The autumn trial") and tab.is_enabled("Send Moss")
}

fn send_moss(field: Str, ewes: [Text]) -> BrowserTab {
  tab = open_farm(farm_with_moss())
  tab.click(field)
  for name in ewes { tab.click(name) }
  tab.click("Send Moss")
  tab
}

fn saved_farm(tab: BrowserTab) -> Farm {
  json.decode<Farm>(tab.stored(:local, "farm") else panic("nothing is saved"))
}

// Plays as an attentive handler would, looking up once a second.
fn handle_to_the_end(tab: BrowserTab) {
  while tab.count(css(".whistles")) == 1 {
    run = saved_farm(tab).run() else panic("she isn't out")
    if good_whistle(run) is some(whistle) { tab.click(whistle.label) }
    wait(1s)
  }
}

test "a practice is played to the end, and what she learned is carried into May" {
  set_time_limit(120s)
  tab = send_moss("Paddock", ["Pansy", "Button"])
  expect tab.is_visible("0 of 2 penned") and tab.texts(role(:timer)) == ["1:15"]
  handle_to_the_end(tab)
  expect tab.is_visible("That'll do, Moss")
  expect tab.texts(css(".verdicts li"))
    == ["Moss moved Pansy. Nerve +9.", "Moss moved Button. Nerve +3."]
  expect tab.texts(css(".lessons dd")) == ["+12", "+20", "+0", "+0"]

  tab.double_click("On to May")
  expect tab.is_visible("May practice") and tab.is_disabled("Send Moss")
  expect tab.texts(css(".skills b")) == ["27", "30", "10", "10"]
  expect tab.texts(css(".ewe small"))[..3] == ["No standoffs yet", "Won 1, lost 0", "Won 1, lost 0"]
}

test "each key and each button gives its own whistle" {
  tab = send_moss("Paddock", ["Clover", "Button"])
  for (key, label) in [("left", "Left"), ("down", "Lie down"), ("right", "Right")] {
    tab.press(key)
    expect tab.texts(css(".obeyed")) == [label]
  }

  tab.click("Left")
  expect tab.is_visible("She goes left to your whistle.")
  wait(1s)
  expect tab.count(css(".obeyed")) == 0
}

test "out of earshot the page says so, and a whistle isn't obeyed" {
  tab = send_moss("High fell", ["Clover", "Button"])
  expect tab.is_visible("In earshot")
  expect becomes_true(10s, () => tab.is_visible("On her own"))
  tab.click("Lie down")
  expect tab.count(css(".obeyed")) == 0
}

test "the clock stops while the game is paused, and no whistle is heard" {
  tab = send_moss("Paddock", ["Clover", "Button"])
  wait(2500ms)
  tab.press("p")
  tab.press("left")
  wait(3s)
  expect tab.texts(role(:timer)) == ["1:13"] and tab.count(css(".obeyed")) == 0
  tab.click("Carry on")
  wait(2s)
  expect tab.texts(role(:timer)) == ["1:11"]
}

test "a lost standoff can't be taken back by a reload, or by calling her home" {
  set_time_limit(120s)
  tab = send_moss("Paddock", ["Clover", "Duchess"])
  loss = "Moss backed down from Duchess. Nerve −2, and Duchess's defiance +8."
  expect becomes_true(40s, () => tab.is_visible(loss))
  tab.reload()
  expect tab.is_visible("Paused") and tab.is_visible(loss)

  tab.click("Call her home")
  tab.reload()
  expect tab.is_visible("The fetch isn't complete, with 0 of 2 in the pen.")
  tab.click("On to May")
  expect tab.texts(css(".ewe small"))[7] == "Won 0, lost 1"
}

test "when a second tab takes over the outing, the first stops and follows it" {
  set_time_limit(120s)
  first = send_moss("Paddock", ["Clover", "Button"])
  wait(2s)
  second = open_tab("/")
  second.set_frame_rate(5)
  second.click("Carry on")
  second.press("down")
  wait(3s)
  expect first.is_visible("Paused") and not second.is_visible("Paused")

  second.click("Call her home")
  second.click("On to May")
  expect first.is_visible("May practice") and saved_farm(first).month == :may
}

// The color of the field's canvas, at a fraction of the way across it and down it.
fn color_of_field(tab: BrowserTab, across: F64, down: F64) -> TestColor {
  box = tab.bounding_box(css(".field"))
  tab.color_at(css(".field"), box.width * across, box.height * down)
}

test "the far end of the fell is shaded blue, and the ground near the handler isn't" {
  tab = open_farm(farm_with_moss())
  tab.click("High fell")
  wait(4s)
  (near, far) = (color_of_field(tab, 0.56, 0.3), color_of_field(tab, 0.56, 0.8))
  expect near.r - near.b > 35 and far.r - far.b < 35
}
