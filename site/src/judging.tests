// The judge's advice, as the page gives it.
import test_tabs { BrowserTab, css }
import ./browsing { open_farm }
import ./rules/dog { Training }
import ./rules/farm_helpers { dogs_up_to, farm_of, play_to_the_end, sent }

with test_tabs

const flawless = Training { nerve: 100, balance: 100, steadiness: 100, range: 100 }

fn after_silent_trial(training: Training) -> BrowserTab {
  var farm = sent(farm_of(dogs_up_to(1, training: training), month: :october), :trial)
  play_to_the_end(edit farm)
  open_farm(farm)
}

test "a dog with 100 in every skill gets her marks, and no advice" {
  tab = after_silent_trial(flawless)
  expect tab.texts(css(".total")) == ["94 points out of 100"]
  expect tab.texts(css(".marks dd"))[1] == "14/20" and tab.count(css(".work-on")) == 0
}

test "Line names her balance at 69, and not at 70" {
  balance = each(69, 70)
  tab = after_silent_trial(Training { ..flawless, balance })
  expect tab.texts(css(".marks dd"))[1] != "20/20"
  expect tab.texts(css(".marks dt"))[1].ends_with("Work on her balance.") == (balance == 69)
}
