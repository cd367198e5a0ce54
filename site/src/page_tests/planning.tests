// Picking a field and some ewes: the cards' odds, and the warnings about a plan.
import test_tabs { css }
import ../rules/dog { Dog, Instincts }
import ../rules/farm_helpers { dogs_up_to, farm_of, farm_with_moss, hard_eyed_moss }
import ./browsing { gauges, open_farm, plan_shown, press, retire_from_trial, send }
import ./farms { farm_where_thistle_gave_way }

with test_tabs

test "each ewe is sized up against the pup" {
  expect farm_with_moss().pup?.instincts.eye == 81
  expect open_farm(farm_with_moss()).texts(css(".odds")) == [
    "An easy win", "An easy win", "A fair match", "Needs your help",
    "Too much for her", "Too much for her", "Too much for her", "Too much for her",
  ]
}

test "practice takes two to four sheep" {
  tab = open_farm(farm_with_moss())
  tab.click("Clover")
  expect tab.is_disabled("Send Moss")
  press(tab, ["Button", "Pansy", "Mabel"])
  expect tab.is_enabled("Send Moss") and tab.is_disabled("Duchess")
  tab.click("Pansy")
  expect tab.is_enabled("Duchess")
  expect tab.texts(css(".ewe[aria-pressed=true] strong")) == ["Clover", "Button", "Mabel"]
}

test "a risky plan gets a warning, which goes when the plan changes" {
  tab = open_farm(farm_with_moss())
  press(tab, ["Pansy", "Mabel", "Tarn"])
  expect tab.texts(css(".caution"))
    == ["Mabel may turn on her out of earshot, where you can't help."]
  tab.click("Paddock")
  expect tab.count(css(".caution")) == 0
}

test "a hothead's cards and her plan allow for her temper" {
  hothead = Instincts { width: 50, eye: 50, rush: 90 }
  tab = open_farm(farm_of([Dog { ..hard_eyed_moss(), instincts: hothead }]))
  expect tab.texts(css(".odds"))[..3] == ["An easy win", "Needs your help", "Needs your help"]

  press(tab, ["Clover", "Button"])
  expect tab.count(css(".caution")) == 0
  for field in ["Orchard", "Tarn", "High fell"] {
    tab.click(field)
    expect tab.texts(css(".caution"))
      == ["Button may turn on her out of earshot, where you can't help."]
  }
}

test "the gauges, the cards and the warnings are the chosen dog's" {
  tab = open_farm(farm_where_thistle_gave_way())
  tab.click("Thistle")
  expect gauges(tab) == ["15", "10", "10", "10"]
  expect tab.texts(css(".odds"))[4] == "Too much for her"
  expect tab.texts(css(".ewe small"))[4] == "No standoffs yet"
  expect tab.texts(css(".caution")) == ["Thistle is likely to see her off, and will remember it."]

  tab.click("Moss")
  expect gauges(tab) == ["60", "70", "70", "50"]
  expect tab.texts(css(".odds"))[4] == "Won't argue"
  expect tab.texts(css(".ewe small"))[4] == "Won 2, lost 0"
  expect tab.texts(css(".caution"))
    == ["None of these will stand up to her, so she'll gain no nerve."]
}

test "late in the summer, an older dog's warning is about the Open" {
  tab = open_farm(farm_of(dogs_up_to(2), month: :july))
  expect tab.has_text(css(".caution"), "The trial is near")
  tab.click("Moss")
  expect tab.has_text(css(".caution"), "The Open is near")
}

test "each month's plan starts with the pup and no ewes, and keeps the field until April" {
  tab = open_farm(farm_of(dogs_up_to(2), month: :may))
  send(tab, "Moss", "Tarn")
  press(tab, ["Call her home", "On to June"])
  expect plan_shown(tab) == ["June practice", "Send Jill", "Tarn"]

  retire_from_trial(tab, "Jill")
  press(tab, ["On to the Open", "Pass the Open", "Pass", "Keep Floss"])
  expect plan_shown(tab) == ["April practice", "Send Floss", "Paddock"]
}
