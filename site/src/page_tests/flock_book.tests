// The flock book, and the records on each ewe's card.
import test_tabs { css, role, wait }
import ../rules/farm { Farm }
import ../rules/farm_helpers { Memory, dog_of_year, end_year, farm_of }
import ../rules/memory { Record }
import ./browsing { book_row, open_farm, press }
import ./farms { called_off_mabel, last_tick_of_trial }

with test_tabs

test "the flock book says why it's empty" {
  tab = open_farm(Farm(7))
  tab.click("Flock book")
  expect tab.has_text(role(:dialog), "Once you've kept a pup")
}

test "the flock book keeps the mother's standoffs apart from her daughter's" {
  tab = open_farm(last_tick_of_trial())
  tab.click("Flock book")
  expect book_row(tab, :duchess) == ["1", "0", "0", "74"]
  tab.click("Close")
  tab.click("Carry on")
  wait(1s)
  tab.click("Raise a pup of Moss's")
  tab.click("Keep Jill")

  tab.click("Flock book")
  expect book_row(tab, :duchess) == ["0", "0", "0", "79"]
  tab.click(role(:tab, "Moss"))
  expect book_row(tab, :duchess) == ["1", "0", "0", "74"]
    and book_row(tab, :agnes) == ["0", "0", "0", "58"]
  expect tab.has_text(role(:dialog), "Moss came 1st in year 1, with 95 points.")
}

test "a standoff that's called off is written in that ewe's record with that dog" {
  tab = open_farm(called_off_mabel())
  expect tab.texts(css(".verdicts li")) == ["Moss was called off Mabel in time."]
  press(tab, ["Call her home", "On to May"])
  expect tab.texts(css(".ewe small"))[3] == "Won 0, lost 0, called off 1"
  tab.reload()
  expect tab.texts(css(".ewe small"))[2..4] == ["No standoffs yet", "Won 0, lost 0, called off 1"]
  tab.click("Flock book")
  expect tab.texts(css(".records th"))
    == ["Ewe", "Gave way", "Stood firm", "Called off", "Defiance"]
  expect book_row(tab, :mabel) == ["0", "0", "1", "36"]

  press(tab, ["Close", "Skip to the trial", "Go to the trial", "Send Moss"])
  press(tab, ["Retire from the trial", "Retire", "Raise a pup of Moss's"])
  tab.click("Keep Jill")
  expect tab.texts(css(".ewe small"))[3] == "No standoffs yet"
}

test "two dogs of the same name each have their own tab and their own records" {
  duchess = Memory { ewe: :duchess, year: 1, record: Record { stood_firm: 1, defiance: 87 } }
  var farm = farm_of([dog_of_year(1)], records: [duchess])
  while farm.year() < 8 {
    farm.keep_pup(0)
    end_year(edit farm)
  }

  tab = open_farm(farm)
  expect tab.texts(css(".pup h3")) == ["Fly", "Moss", "Tess"]
  press(tab, ["Moss", "Keep Moss", "Flock book"])
  expect tab.texts(role(:tab)) == ["Moss", "Jill", "Floss", "Wren", "Dot", "Midge", "Gyp", "Moss"]
  expect book_row(tab, :duchess) == ["0", "0", "0", "79"]
  tab.click(css("[role=tab]:first-child"))
  expect book_row(tab, :duchess) == ["0", "1", "0", "87"]
}
