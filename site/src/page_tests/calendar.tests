// The calendar in the top bar.
import test_tabs { css }
import ../rules/farm_helpers { dogs_up_to, farm_at_open, farm_of, play_to_the_end, sent }
import ./browsing { open_farm, today }

with test_tabs

test "year 1 has no Open in its calendar, and year 2 has" {
  (year, last) = each((1, "Trial"), (2, "Open"))
  tab = open_farm(farm_of(dogs_up_to(year)))
  expect tab.texts(css(".calendar li")).last() == last
}

test "April to the trial are past before the Open is run, and until its results are closed" {
  var farm = farm_at_open(dogs_up_to(3))
  if each(false, true) {
    farm = sent(farm, :open, age: 2)
    play_to_the_end(edit farm)
  }

  tab = open_farm(farm)
  expect tab.texts(css(".calendar .past")) == ["Apr", "May", "Jun", "Jul", "Aug", "Sep", "Trial"]
  expect today(tab) == ["Open"]
}
