// The judge's advice, as the page gives it.
import test_tabs { BrowserTab, css }
import ./browsing { open_farm }
import ./rules/dog { Training }
import ./rules/ewe { Ewe }
import ./rules/farm_helpers { dog_of_year, farm_of }
import ./rules/outing { Outing }

with test_tabs

const flawless = Training { nerve: 100, balance: 100, steadiness: 100, range: 100 }

fn after_silent_trial(training: Training) -> BrowserTab {
  var farm = farm_of([dog_of_year(1, training: training)], month: :october)
  farm.set_out(:trial, Set.of(Ewe.all))
  farm.note_progress(Outing { ..(farm.outing else panic("she isn't out")), ticks: 100_000 })
  open_farm(farm)
}

test "a dog with 100 in every skill gets her marks, and no advice" {
  tab = after_silent_trial(flawless)
  expect tab.texts(css(".total")) == ["94 points out of 100"]
  expect tab.texts(css(".marks dd"))[1] == "14/20" and tab.count(css(".work-on")) == 0
}

test "Line names her balance at 69, and not at 70" {
  balance = each(69, 70)
  tab = after_silent_trial(Training { ..flawless, balance })
  expect tab.texts(css(".marks dd"))[1] != "20/20"
  expect tab.texts(css(".marks dt"))[1].ends_with("Work on her balance.") == (balance == 69)
}
