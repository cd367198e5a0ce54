// The calendar in the top bar.
import test_tabs { css }
import ../rules/farm_helpers { dogs_up_to, farm_of }
import ./browsing { open_farm }

with test_tabs

test "year 1 has no Open in its calendar, and year 2 has" {
  (year, last) = each((1, "Trial"), (2, "Open"))
  tab = open_farm(farm_of(dogs_up_to(year)))
  expect tab.texts(css(".calendar li")).last() == last
}
