// The page as a whole, with any button pressed at any time. Each of its subjects has a file in
// page_tests.
import test_tabs
import ./page_tests/browsing { open_farm }
import ./page_tests/farms { schooled_farm, two_to_choose_from }
import ./rules/farm { Farm }

with test_tabs

test "clicking about at random never breaks the page" {
  set_time_limit(120s)
  open_farm(each(Farm(7), schooled_farm())).run_random_steps(60)
}

test "clicking about at random from the day of the Open never breaks the page" {
  set_time_limit(120s)
  open_farm(two_to_choose_from()).run_random_steps(40)
}
