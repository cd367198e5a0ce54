// Any button at any time, with reloads in between.
import test_tabs
import ../rules/farm { Farm }
import ./browsing { open_farm }
import ./farms { schooled_farm, two_to_choose_from }

with test_tabs

test "clicking about at random never breaks the page" {
  set_time_limit(120s)
  open_farm(each(Farm(7), schooled_farm())).run_random_steps(60)
}

test "clicking about at random from the day of the Open never breaks the page" {
  set_time_limit(120s)
  open_farm(two_to_choose_from()).run_random_steps(40)
}
