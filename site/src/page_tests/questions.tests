// Questions that are left open while the farm is played on in another tab.
import test_tabs { BrowserTab, css, wait }
import ../rules/ewe { Ewe }
import ../rules/farm { Farm }
import ../rules/farm_helpers {
  dog_of_year, dogs_up_to, farm_at_open, farm_of, play_to, play_to_the_end, sent,
}
import ../rules/helpers { schooled }
import ./browsing { hear_save, miss_save, new_tab, open_farm, press, retire_from_trial, saved_farm }

with test_tabs

test "a yes to retiring from the trial doesn't retire another dog from the Open" {
  first = open_farm(farm_of(dogs_up_to(2), month: :october))
  press(first, ["Send Jill", "Retire from the trial"])
  second = new_tab()
  press(second, ["Retire from the trial", "Retire", "On to the Open", "Send Moss"])
  wait(1s)
  second.click("Pause")
  first.click("Retire")
  for tab in [first, second] {
    expect tab.is_visible("Retire from the Open") and tab.has_text(css(".dog-card h3"), "Moss")
  }
}

test "a yes to last September's skip leaves the new pup her summer" {
  first = open_farm(farm_of([dog_of_year(1)], month: :september))
  first.click("Skip to the trial")
  second = new_tab()
  retire_from_trial(second, "Moss")
  press(second, ["Raise a pup of Moss's", "Keep Jill"])
  first.click("Go to the trial")
  for tab in [first, second] { expect tab.is_visible("April practice") }
}

test "a yes to passing last year's Open leaves this year's to be run" {
  first = open_farm(farm_at_open(dogs_up_to(2)))
  first.click("Pass the Open")
  second = new_tab()
  press(second, ["Pass the Open", "Pass", "Keep Floss"])
  retire_from_trial(second, "Floss")
  second.click("On to the Open")
  first.click("Pass")
  for tab in [first, second] { expect tab.is_visible("Pass the Open") }
  expect saved_farm(first).year() == 3
}

test "a yes to starting over leaves a farm that was started since" {
  first = open_farm(farm_of(dogs_up_to(2)))
  press(first, ["How to play", "Start a new farm"])
  second = new_tab()
  press(second, ["How to play", "Start a new farm", "Start over", "Keep Fly"])
  first.click("Start over")
  for tab in [first, second] { expect tab.is_visible("Send Fly") }
}

table Asking | opener: Str             | yes: Str {
  skip       | "Skip to the trial"     | "Go to the trial"
  pass       | "Pass the Open"         | "Pass"
  retire     | "Retire from the trial" | "Retire"
  start_over | "Start a new farm"      | "Start over"
}

// A farm on which this can be asked.
fn farm_for(asking: Asking, year: Int = 2, seed: Int = 7) -> Farm {
  dogs = dogs_up_to(year, training: schooled)
  if asking == :pass { return farm_at_open(dogs, seed: seed) }
  if asking == :retire {
    return sent(farm_of(dogs, month: :october, seed: seed), :trial)
  }

  farm_of(dogs, month: :may, seed: seed)
}

// The month's practice is over, a dog has been sent at the Open, or the trial is complete.
fn one_step_on(asking: Asking) -> Farm {
  var farm = farm_for(asking)
  match asking {
    :skip | :start_over => {
      farm.set_out(:paddock, Set.of(Ewe.all[..2]))
      play_to_the_end(edit farm)
      farm.close_outing()
    }
    :pass => farm.set_out(:open, Set.of(Ewe.all), age: 1)
    :retire => play_to_the_end(edit farm)
  }

  farm
}

fn expect_to_show(tab: BrowserTab, farm: Farm) {
  expect saved_farm(tab) == farm
  shown = tab.screen()
  tab.reload()
  expect tab.screen() == shown
}

// Another tab saves `ahead` while the question is open, and this one may not hear of it.
fn say_yes_after(asking: Asking, ahead: Farm) -> BrowserTab {
  tab = open_farm(farm_for(asking))
  if asking == :start_over { tab.click("How to play") }
  tab.click(asking.opener)
  if each(true, false) { hear_save(tab, ahead) } else { miss_save(tab, ahead) }
  tab.click(asking.yes)
  tab
}

test "once the farm has moved on, a yes changes nothing, and the tab shows the farm as it stands" {
  set_time_limit(120s)
  asking = each(Asking.all)
  another_farm = farm_for(asking, seed: 8)
  ahead = if asking == :start_over {
    another_farm
  } else {
    each(another_farm, farm_for(asking, year: 3), one_step_on(asking))
  }

  expect_to_show(say_yes_after(asking, ahead), ahead)
}

test "a yes still retires from the same trial, from as far as another tab has played it" {
  var ahead = farm_for(:retire)
  play_to(edit ahead, 300)
  tab = say_yes_after(:retire, ahead)
  expect tab.is_visible("Stopped early")
  expect saved_farm(tab).outing?.ticks == 300 and saved_farm(tab).outing?.is_called_home == true
}

test "a yes still starts over on the same farm, however far another tab has played it" {
  tab = say_yes_after(:start_over, farm_for(:start_over, year: 3))
  expect tab.is_visible("Choose your pup") and saved_farm(tab).dogs().is_empty()
}

test "a question that's asked in a tab that had already missed the saves is about what it showed" {
  tab = open_farm(farm_for(:retire))
  tab.click("Away you go")
  ahead = one_step_on(:pass)
  miss_save(tab, ahead)
  press(tab, ["Retire from the trial", "Retire"])
  expect_to_show(tab, ahead)
}

test "a yes applies when the browser has no room to save" {
  tab = open_farm(farm_for(:skip))
  tab.set_storage_full(true)
  press(tab, ["Skip to the trial", "Go to the trial", "Send Jill"])
  wait(1500ms)
  press(tab, ["Retire from the trial", "Retire", "On to the Open", "Pass the Open", "Pass"])
  press(tab, ["Keep Floss", "How to play", "Start a new farm", "Start over"])
  expect tab.is_visible("Keep Fly")
}

fn choosing_in(year: Int) -> Farm {
  var farm = farm_for(:pass, year: year)
  farm.pass_open()
  farm
}

fn results_in(year: Int) -> Farm {
  var farm = farm_for(:retire, year: year)
  play_to_the_end(edit farm)
  farm
}

test "a tab that missed a year keeps no pup, sends no dog and closes no results that it never showed" {
  (shown, ahead) = each(
    (choosing_in(2), choosing_in(3)),
    (farm_for(:pass), farm_for(:pass, year: 3)),
    (results_in(2), results_in(3)),
  )
  tab = open_farm(shown)
  miss_save(tab, ahead)
  tab.click(css("aside > footer .primary"))
  expect_to_show(tab, ahead)
}

test "a pup can be kept in a browser that has saved nothing yet" {
  tab = new_tab()
  press(tab, ["Keep Fly", "Clover", "Button", "Send Fly"])
  expect saved_farm(tab).run()?.scene.dog.name == "Fly"
}
