// The page, once the farm has more than one dog.
import test_tabs { becomes_true, css, role, wait }
import ../rules/ewe { Ewe }
import ../rules/farm_helpers { dog_of_year, farm_of }
import ./browsing {
  book_row, dogs_on_offer, gauges, open_farm, press, retire_from_trial, saved_farm,
}
import ./farms { farm_where_thistle_gave_way, first_year }

with test_tabs

test "in year 1 there's no choice of dog, and at the pup's trial there's none either" {
  expect dogs_on_offer(open_farm(farm_of([dog_of_year(1)]))).is_empty()

  tab = open_farm(farm_where_thistle_gave_way())
  expect dogs_on_offer(tab) == ["Jill the pup", "Moss age 1"]
  press(tab, ["Moss", "Skip to the trial", "Go to the trial"])
  expect dogs_on_offer(tab).is_empty() and tab.is_visible("Send Jill")
}

test "an older dog's practice is hers through a reload, and teaches the pup nothing" {
  set_time_limit(120s)
  tab = open_farm(farm_where_thistle_gave_way())
  press(tab, ["Moss", "Clover", "Agnes", "Send Moss"])
  wait(2s)
  tab.reload()
  expect tab.is_visible("Paused") and tab.has_text(css(".dog-card h3"), "Moss")
  tab.click("Carry on")
  expect becomes_true(75s, () => tab.is_visible("That'll do, Moss"))
  expect tab.texts(css(".verdicts li")) == ["Moss moved Agnes. Nerve +5."]

  tab.click("On to May")
  expect tab.is_visible("May practice") and tab.is_visible("Send Jill")
  expect gauges(tab) == ["15", "10", "10", "10"]
  tab.click("Moss")
  expect gauges(tab)[0] == "65"
  tab.click("Flock book")
  expect book_row(tab, :agnes) == ["0", "0", "0", "58"]
  tab.click(role(:tab, "Moss"))
  expect book_row(tab, :agnes) == ["1", "0", "0", "53"]
}

test "winter comes once, whatever is reloaded, and spring shows what it took" {
  tab = open_farm(first_year())
  retire_from_trial(tab, "Moss")
  tab.reload()
  tab.click("Raise a pup of Moss's")
  news: List<Text> = ["Moss lost 20 balance, 15 steadiness and 20 range."]
  expect tab.is_visible("Choose your pup") and tab.texts(css(".winter li")) == news
  tab.reload()
  expect tab.texts(css(".winter li")) == news
  tab.click("Keep Jill")
  tab.reload()
  expect tab.texts(css(".winter li")) == news

  tab.click("Moss")
  expect gauges(tab) == ["76", "63", "10", "79"]
  moss = saved_farm(tab).careers[0].dog
  expect moss.training.lean == 44 and moss.wary_of == Set.of([Ewe.duchess])
  press(tab, ["Clover", "Button", "Send Moss", "Call her home", "On to May"])
  expect tab.count(css(".winter")) == 0
}

test "an older farm that was saved in spring has had no winter, and shows none" {
  tab = open_farm(farm_where_thistle_gave_way())
  expect tab.is_visible("April practice") and tab.count(css(".winter")) == 0
}
