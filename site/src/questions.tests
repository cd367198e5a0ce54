// Questions that are left open while the farm is played on in another tab.
import json
import test_tabs { BrowserTab, css, open_tab, role, wait }
import ./browsing { open_farm, retire_from_trial, saved_farm }
import ./rules/ewe { Ewe }
import ./rules/farm { Farm, Month }
import ./rules/helpers { dog_of_year, farm_at_open, farm_of }

with test_tabs

fn second_tab() -> BrowserTab {
  tab = open_tab("/")
  tab.set_frame_rate(5)
  tab
}

fn press(tab: BrowserTab, steps: [Text]) {
  for step in steps { tab.click(step) }
}

const moss_and_jill = [dog_of_year(1), dog_of_year(2)]

test "a yes to retiring from the trial doesn't retire another dog from the Open" {
  first = open_farm(farm_of(moss_and_jill, month: :october))
  press(first, ["Send Jill", "Retire from the trial"])
  second = second_tab()
  press(second, ["Retire from the trial", "Retire", "On to the Open", "Send Moss"])
  wait(1s)
  second.click("Pause")
  first.click("Retire")
  for tab in [first, second] {
    expect tab.is_visible("Retire from the Open") and tab.has_text(css(".dog-card h3"), "Moss")
  }
}

test "a yes to last September's skip leaves the new pup her summer" {
  first = open_farm(farm_of([dog_of_year(1)], month: :september))
  first.click("Skip to the trial")
  second = second_tab()
  retire_from_trial(second, "Moss")
  press(second, ["Raise a pup of Moss's", "Keep Jill"])
  first.click("Go to the trial")
  for tab in [first, second] { expect tab.is_visible("April practice") }
}

test "a yes to passing last year's Open leaves this year's to be run" {
  first = open_farm(farm_at_open(moss_and_jill))
  first.click("Pass the Open")
  second = second_tab()
  press(second, ["Pass the Open", "Pass", "Keep Floss"])
  retire_from_trial(second, "Floss")
  second.click("On to the Open")
  first.click("Pass")
  for tab in [first, second] { expect tab.is_visible("Pass the Open") }
  expect saved_farm(first).year() == 3
}

test "a yes to starting over leaves a farm that was started since" {
  first = open_farm(farm_of(moss_and_jill))
  press(first, ["How to play", "Start a new farm"])
  second = second_tab()
  press(second, ["How to play", "Start a new farm", "Start over", "Keep Fly"])
  first.click("Start over")
  for tab in [first, second] { expect tab.is_visible("Send Fly") }
}
