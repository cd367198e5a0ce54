// The page's "False start" button.
import test_tabs { becomes_true, css, role, wait }
import ../rules/farm_helpers { dog_of_year, farm_at_open, farm_of }
import ./browsing { gauges, open_farm, plan_shown, press, saved_farm, saved_run, send }
import ./farms { farm_with_seasoned_moss, seasoned_moss }

with test_tabs

test "a false start out of earshot gives back the month and the plan, and takes back her range" {
  before = farm_of([dog_of_year(1)])
  tab = open_farm(before)
  send(tab, "Moss", "Tarn")
  tab.click("Away you go")
  wait(10s)
  expect tab.is_visible("On her own") and (gauges(tab)[3].to_int() else 0) > 10

  tab.click("False start")
  expect plan_shown(tab) == ["April practice", "Send Moss", "Tarn", "Clover", "Button"]
  expect gauges(tab) == ["15", "10", "10", "10"] and tab.count(role(:dialog)) == 0
  tab.reload()
  expect tab.is_visible("April practice") and tab.count(role(:timer)) == 0
  expect saved_farm(tab) == before
}

test "after a false start another dog can have the month, even the last one" {
  tab = open_farm(farm_with_seasoned_moss(month: :september))
  send(tab, "Jill", "High fell")
  wait(3s)
  press(tab, ["False start", "Moss", "Paddock", "Send Moss"])
  expect tab.is_visible("September practice") and tab.has_text(css(".dog-card h3"), "Moss")
  expect tab.texts(role(:timer)) == ["1:15"]
  press(tab, ["Call her home", "On to October"])
  expect tab.is_visible("The autumn trial") and saved_farm(tab).pup == some(dog_of_year(2))
}

test "eleven false starts teach her nothing, and the ewes start in the same places each time" {
  set_time_limit(120s)
  tab = open_farm(farm_with_seasoned_moss())
  send(tab, "Moss", "Paddock")
  sheep = saved_run(tab).scene.sheep
  for _ in 0..11 {
    expect saved_run(tab).scene.sheep == sheep
    tab.click("Left")
    expect saved_run(tab).scene.dog.training.lean == 42
    tab.click("False start")
    expect saved_farm(tab) == farm_with_seasoned_moss() and gauges(tab) == ["76", "63", "10", "79"]
    tab.click("Send Moss")
  }
}

test "a pause doesn't use up the offer, and a reload forgets neither it nor the plan" {
  set_time_limit(120s)
  tab = open_farm(farm_with_seasoned_moss())
  send(tab, "Moss", "High fell")
  expect tab.texts(role(:timer)) == ["2:10"]
  expect becomes_true(15s, () => tab.texts(role(:timer)) == ["1:56"])
  tab.click("Pause")
  wait(1m)
  tab.reload()
  tab.click("False start")
  expect plan_shown(tab) == ["May practice", "Send Moss", "High fell", "Clover", "Button"]
}

test "once fifteen seconds have run there's no false start, and the practice counts" {
  tab = open_farm(farm_of([dog_of_year(1)], month: :may))
  send(tab, "Moss", "High fell")
  expect becomes_true(15s, () => tab.texts(role(:timer)) == ["1:56"])
  expect tab.is_visible("False start")
  expect becomes_true(2s, () => tab.texts(role(:timer)) == ["1:55"])
  expect not tab.is_visible("False start")

  tab.click("Go and get her")
  range = gauges(tab)[3]
  tab.click("On to June")
  expect tab.is_visible("June practice") and gauges(tab)[3] == range and range != "10"
}

test "the offer ends when a ewe turns on her, and a reload doesn't bring it back" {
  tab = open_farm(farm_of([dog_of_year(1)], month: :may))
  press(tab, ["Clover", "Duchess", "Send Moss"])
  expect tab.is_visible("False start")
  expect becomes_true(14s, () => not tab.is_visible("False start"))
  expect tab.count(css(".standoff-bars")) == 1
  tab.reload()
  expect tab.count(css(".standoff-bars")) == 1 and not tab.is_visible("False start")
}

test "a practice that has ended can't be made a false start" {
  tab = open_farm(farm_of([dog_of_year(1)], month: :may))
  send(tab, "Moss", "Paddock")
  wait(2s)
  expect tab.is_visible("False start")
  tab.click("Call her home")
  expect tab.is_visible("Stopped early") and not tab.is_visible("False start")
  tab.reload()
  expect tab.is_visible("Stopped early") and not tab.is_visible("False start")
  tab.click("On to June")
  expect tab.is_visible("June practice")
}

test "the trial and the Open have no false start" {
  (farm, dog, contest) = each(
    (farm_with_seasoned_moss(month: :october), "Jill", "trial"),
    (farm_at_open([seasoned_moss, dog_of_year(2)]), "Moss", "Open"),
  )
  tab = open_farm(farm)
  tab.click("Send {dog}")
  wait(500ms)
  expect tab.texts(css("aside > footer button")) == ["Retire from the {contest}", "Pause"]
}

test "the keys still whistle when the button goes while it has the focus" {
  tab = open_farm(farm_with_seasoned_moss())
  send(tab, "Moss", "Paddock")
  tab.focus("False start")
  expect becomes_true(16s, () => not tab.is_visible("False start"))
  tab.press("down")
  expect tab.texts(css(".obeyed")) == ["Lie down"]
}

test "though the button is where Send was, a double click on either doesn't press the other" {
  tab = open_farm(farm_with_seasoned_moss())
  press(tab, ["Clover", "Button"])
  tab.double_click("Send Jill")
  wait(1s)
  tab.double_click("False start")
  expect plan_shown(tab) == ["May practice", "Send Jill", "Paddock", "Clover", "Button"]
}
