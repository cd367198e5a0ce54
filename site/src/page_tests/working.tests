// The page while she's out at a practice or the trial, and the debrief.
import test_tabs { BrowserTab, becomes_true, css, role, wait }
import ../rules/farm_helpers { farm_with_moss }
import ../rules/helpers { good_whistle }
import ./browsing {
  gauges, new_tab, open_farm, plan_shown, press, saved_farm, saved_run, send_moss,
}

with test_tabs

test "the first practice waits for the player, and the second doesn't" {
  tab = open_farm(farm_with_moss())
  press(tab, ["Clover", "Button", "Send Moss"])
  wait(2s)
  expect tab.is_visible("Before she goes") and tab.texts(role(:timer)) == ["1:15"]
  press(tab, ["Call her home", "On to May", "Clover", "Button", "Send Moss"])
  wait(2500ms)
  expect not tab.is_visible("Before she goes") and tab.texts(role(:timer)) == ["1:13"]
}

// Plays as an attentive handler would, looking up once a second.
fn handle_to_the_end(tab: BrowserTab) {
  while tab.count(css(".whistles")) == 1 {
    if good_whistle(saved_run(tab)) is some(whistle) { tab.click(whistle.label) }
    wait(1s)
  }
}

test "the first practice in README.md goes as it says, in a browser that has saved nothing" {
  set_time_limit(120s)
  tab = new_tab()
  expect tab.texts(css(".pup h3")) == ["Fly", "Moss", "Tess"]
  press(tab, ["Keep Fly", "Clover", "Button"])
  expect plan_shown(tab) == ["April practice", "Send Fly", "Paddock", "Clover", "Button"]
  press(tab, ["Send Fly", "Away you go"])
  expect tab.texts(role(:timer)) == ["1:15"]
  tab.press("down")
  expect tab.is_visible("She lies down to your whistle.")
  tab.press("left")
  expect tab.is_visible("She goes left to your whistle.")

  handle_to_the_end(tab)
  expect tab.is_visible("What she learned")
  tab.click("On to May")
  expect tab.is_visible("May practice")
}

test "a practice is played to the end, and what she learned is carried into May" {
  set_time_limit(120s)
  tab = send_moss("Paddock", ["Pansy", "Button"])
  expect tab.is_visible("0 of 2 penned") and tab.texts(role(:timer)) == ["1:15"]
  handle_to_the_end(tab)
  expect tab.is_visible("That'll do, Moss")
  expect tab.texts(css(".verdicts li"))
    == ["Moss moved Pansy. Nerve +9.", "Moss moved Button. Nerve +3."]
  expect tab.texts(css(".lessons dd")) == ["+12", "+20", "+0", "+0"]

  tab.double_click("On to May")
  expect tab.is_visible("May practice") and tab.is_disabled("Send Moss")
  expect gauges(tab) == ["27", "30", "10", "10"]
  expect tab.texts(css(".ewe small"))[..3] == ["No standoffs yet", "Won 1, lost 0", "Won 1, lost 0"]
}

// The tips of her balance and her steadiness.
fn tips_on_her_card(tab: BrowserTab) -> List<Text?> {
  ["Balance", "Steadiness"].map(
    skill => tab.attribute(css(".skills > div", showing: skill), "data-tip")
  )
}

test "in practice, the page says what each whistle teaches" {
  tab = send_moss("Paddock", ["Clover", "Button"])
  expect ["to teach her balance", "to teach her steadiness"].all(tip => tab.screen().contains(tip))
  expect tips_on_her_card(tab) == [
    "Finds the spot behind the sheep. Whistle her toward it.",
    "Stops her diving in. Lie her down when she's about to.",
  ]
}

test "nothing at the trial says that a whistle teaches her, or that one has" {
  var farm = farm_with_moss()
  farm.skip_to_trial()
  tab = open_farm(farm)
  plain: List<Text?> = ["Finds the spot behind the sheep.", "Stops her diving in."]
  expect tips_on_her_card(tab) == plain
  tab.click("Send Moss")
  tab.press("p")
  expect tab.count(css(".tips")) == 2 and not tab.screen().contains("teach")
  expect tips_on_her_card(tab) == plain

  tab.click("Away you go")
  tab.press("right")
  wait(1500ms)
  expect tab.texts(css(".caption")) == ["She runs out to her right."]

  tab.click("How to play")
  expect tab.has_text(
    role(:dialog),
    "At the trial she still obeys, but whistles teach her nothing.",
  )
}

test "the bars of a standoff show each side's own will" {
  set_time_limit(120s)
  tab = send_moss("Paddock", ["Clover", "Duchess"])
  expect becomes_true(40s, () => tab.count(css(".standoff-bars")) == 1)
  wait(1s)
  tab.press("p")

  // Duchess is so much the stronger that Moss loses 90 in 10,000 on each tick, and she loses 34.
  ticks = saved_farm(tab).run()?.scene.standoff?.age else panic("the standoff is still on")
  for (bar, drain) in [("Moss's courage", 90), ("Duchess's resolve", 34)] {
    expect tab.attribute(role(:progressbar, bar), "aria-valuenow")
      == "{(10_000 - drain * ticks) / 100}"
  }
}
