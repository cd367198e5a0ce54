// The farm in two tabs at once, and a tab that has missed another's saves.
import test_tabs { BrowserTab, css, role, wait }
import ../rules/ewe { Ewe }
import ../rules/farm { Farm }
import ../rules/farm_helpers {
  call_home, dog_of_year, dogs_up_to, farm_at_open, farm_of, give_up, outing_of, play_to,
  play_to_the_end, sent,
}
import ../rules/helpers { schooled }
import ../rules/outing { Call }
import ./browsing {
  hear_save, miss_save, new_tab, open_farm, open_on_phone, plan_shown, press, retire_from_trial,
  saved_farm, send, send_moss, whistle_too_late,
}
import ./farms {
  end_of_trial, farm_where_thistle_gave_way, farm_with_seasoned_moss, first_year, moss_on_the_fell,
  out_with_duchess, two_to_choose_from,
}

with test_tabs

test "when a second tab takes over the outing, the first stops and follows it" {
  set_time_limit(120s)
  first = send_moss("Paddock", ["Clover", "Button"])
  wait(2s)
  second = new_tab()
  second.click("Carry on")
  second.press("down")
  wait(3s)
  expect first.is_visible("Paused") and not second.is_visible("Paused")

  // Taking it back keeps the whistle that was given in the other tab.
  first.click("Carry on")
  first.press("left")
  expect outing_of(saved_farm(first)).calls.map(call => call.whistle.label) == ["Lie down", "Left"]

  second.click("Call her home")
  second.click("On to May")
  expect first.is_visible("May practice") and saved_farm(first).month == :may
}

test "a false start in one tab shows the plan in both, and neither brings the outing back" {
  set_time_limit(120s)
  first = open_farm(farm_with_seasoned_moss())
  send(first, "Moss", "Orchard")
  wait(2s)
  first.click("Pause")
  second = new_tab()

  // The other tab may also be the one that's playing.
  (pressed, other) = each((first, second), (second, first))
  if each(false, true) { other.click("Carry on") }
  pressed.click("False start")
  wait(2s)
  for tab in [first, second] {
    expect plan_shown(tab) == ["May practice", "Send Moss", "Orchard", "Clover", "Button"]
  }

  for tab in [first, second] {
    tab.reload()
    expect tab.count(role(:timer)) == 0 and saved_farm(tab) == farm_with_seasoned_moss()
  }
}

test "a tab that missed another's whistles can't save over them, and catches up" {
  tab = open_farm(out_with_duchess(0))
  ahead = out_with_duchess(10, calls: [Call { tick: 5, whistle: :right }])
  miss_save(tab, ahead)
  tab.click("Away you go")
  wait(3s)
  expect saved_farm(tab).outing == ahead.outing and tab.is_visible("Paused")
}

// Its first tick brings a save, which is refused, and five more are due in the same frame.
test "a tab that catches up in the middle of a frame plays no further" {
  tab = open_farm(out_with_duchess(29))
  ahead = out_with_duchess(28, calls: [Call { tick: 5, whistle: :right }])
  miss_save(tab, ahead)
  tab.click("Carry on")
  wait(1s)
  expect saved_farm(tab).outing == ahead.outing and tab.is_visible("Paused")
}

test "a tab that missed a whole month doesn't play last month's outing into this one" {
  var farm = out_with_duchess(0)
  play_to_the_end(edit farm)

  // Duchess turns on tick 809 and a second is up on tick 810, so the first frame saves twice.
  tab = open_farm(out_with_duchess(807))
  farm.close_outing()
  farm.set_out(:orchard, Set.of([Ewe.pansy, Ewe.mabel]))
  miss_save(tab, farm)
  tab.click("Carry on")
  wait(1s)
  expect saved_farm(tab).outing == farm.outing and tab.is_visible("May practice")
}

test "a tab that missed a false start doesn't bring the outing back by playing on" {
  tab = open_farm(moss_on_the_fell())
  miss_save(tab, farm_with_seasoned_moss())
  tab.click("Away you go")
  wait(2s)
  expect plan_shown(tab) == ["May practice", "Send Moss", "High fell", "Clover", "Button"]
  expect saved_farm(tab) == farm_with_seasoned_moss()
}

type Missed = fifteen_seconds | calling_home | closing | next_outing

test "a tab that missed the end of the offer can't take a false start, and catches up" {
  missed = each(Missed.all)
  var ahead = moss_on_the_fell()
  tab = open_farm(ahead)
  if missed == :fifteen_seconds { play_to(edit ahead, 450) } else { call_home(edit ahead) }
  if missed is :closing | :next_outing { ahead.close_outing() }
  if missed == :next_outing {
    ahead.set_out(:fell, Set.of([Ewe.clover, Ewe.button]), age: 1)
  }

  miss_save(tab, ahead)

  tab.click("False start")
  expect saved_farm(tab) == ahead
  match missed {
    :fifteen_seconds => expect tab.texts(role(:timer)) == ["1:55"]
    :calling_home => expect tab.is_visible("Stopped early")
    :closing => expect plan_shown(tab) == ["June practice", "Send Jill", "High fell"]
    :next_outing => expect tab.is_visible("June practice") and tab.is_visible("Before she goes")
  }
}

test "a tab that's still in September's practice finds the trial, if another tab has closed it" {
  var farm = sent(farm_of([dog_of_year(1)], month: :september), :paddock, Ewe.all[..2])
  is_at_debrief = each(false, true)
  if is_at_debrief { call_home(edit farm) }
  tab = open_farm(farm)
  give_up(edit farm)
  if each(true, false) {
    hear_save(tab, farm)
  } else {
    miss_save(tab, farm)
    tab.click(if is_at_debrief { "On to October" } else { "Call her home" })
  }

  expect tab.is_visible("The autumn trial") and tab.is_visible("Send Moss")
  expect saved_farm(tab) == farm
}

test "if two tabs each send a dog, the first who was sent keeps the outing" {
  tab = open_farm(farm_where_thistle_gave_way())
  ahead = sent(farm_where_thistle_gave_way(), :paddock, Ewe.all[..2], age: 1)
  miss_save(tab, ahead)
  press(tab, ["Clover", "Button", "Send Jill"])
  wait(2s)
  expect saved_farm(tab).outing?.age == 1 and tab.has_text(css(".dog-card h3"), "Moss")
}

test "a tab that finds that its fetch was over long ago keeps no pup for a late whistle" {
  var ahead = end_of_trial(1)
  tab = open_on_phone(ahead, 667, 331)
  play_to_the_end(edit ahead)
  ahead.close_outing()
  miss_save(tab, ahead)
  whistle_too_late(tab)
  expect tab.is_visible("Choose your pup") and saved_farm(tab) == ahead
}

test "a tab that missed the end of the year doesn't bring a second winter" {
  tab = open_farm(first_year())
  retire_from_trial(tab, "Moss")
  var ahead = saved_farm(tab)
  ahead.close_outing()
  miss_save(tab, ahead)
  tab.click("Raise a pup of Moss's")
  expect tab.is_visible("Choose your pup") and saved_farm(tab).careers[0].dog.training.range == 79
}

test "a tab that missed what another did at the Open can neither undo it nor do it again" {
  tab = open_farm(two_to_choose_from())
  var ahead = two_to_choose_from()
  if each(true, false) { ahead.set_out(:open, Set.of(Ewe.all), age: 2) } else { ahead.pass_open() }
  miss_save(tab, ahead)
  if each(true, false) { tab.click("Send Jill") } else { press(tab, ["Pass the Open", "Pass"]) }

  farm = saved_farm(tab)
  expect farm.outing?.age == ahead.outing?.age and farm.year() == ahead.year()
  expect farm.careers == ahead.careers
}

table Asking | opener: Str             | yes: Str {
  skip       | "Skip to the trial"     | "Go to the trial"
  pass       | "Pass the Open"         | "Pass"
  retire     | "Retire from the trial" | "Retire"
  start_over | "Start a new farm"      | "Start over"
}

// A farm on which this can be asked.
fn farm_for(asking: Asking, year: Int = 2, seed: Int = 7) -> Farm {
  dogs = dogs_up_to(year, training: schooled)
  if asking == :pass { return farm_at_open(dogs, seed: seed) }
  if asking == :retire {
    return sent(farm_of(dogs, month: :october, seed: seed), :trial)
  }

  farm_of(dogs, month: :may, seed: seed)
}

fn choosing_in(year: Int) -> Farm {
  var farm = farm_for(:pass, year: year)
  farm.pass_open()
  farm
}

fn results_in(year: Int) -> Farm {
  var farm = farm_for(:retire, year: year)
  play_to_the_end(edit farm)
  farm
}

fn expect_to_show(tab: BrowserTab, farm: Farm) {
  expect saved_farm(tab) == farm
  shown = tab.screen()
  tab.reload()
  expect tab.screen() == shown
}

test "a tab that missed a year keeps no pup, sends no dog and closes no results that it never showed" {
  (shown, ahead) = each(
    (choosing_in(2), choosing_in(3)),
    (farm_for(:pass), farm_for(:pass, year: 3)),
    (results_in(2), results_in(3)),
  )
  tab = open_farm(shown)
  miss_save(tab, ahead)
  tab.click(css("aside > footer .primary"))
  expect_to_show(tab, ahead)
}

test "a yes to retiring from the trial doesn't retire another dog from the Open" {
  first = open_farm(farm_of(dogs_up_to(2), month: :october))
  press(first, ["Send Jill", "Retire from the trial"])
  second = new_tab()
  press(second, ["Retire from the trial", "Retire", "On to the Open", "Send Moss"])
  wait(1s)
  second.click("Pause")
  first.click("Retire")
  for tab in [first, second] {
    expect tab.is_visible("Retire from the Open") and tab.has_text(css(".dog-card h3"), "Moss")
  }
}

test "a yes to last September's skip leaves the new pup her summer" {
  first = open_farm(farm_of([dog_of_year(1)], month: :september))
  first.click("Skip to the trial")
  second = new_tab()
  retire_from_trial(second, "Moss")
  press(second, ["Raise a pup of Moss's", "Keep Jill"])
  first.click("Go to the trial")
  for tab in [first, second] { expect tab.is_visible("April practice") }
}

test "a yes to passing last year's Open leaves this year's to be run" {
  first = open_farm(farm_at_open(dogs_up_to(2)))
  first.click("Pass the Open")
  second = new_tab()
  press(second, ["Pass the Open", "Pass", "Keep Floss"])
  retire_from_trial(second, "Floss")
  second.click("On to the Open")
  first.click("Pass")
  for tab in [first, second] { expect tab.is_visible("Pass the Open") }
  expect saved_farm(first).year() == 3
}

test "a yes to starting over leaves a farm that was started since" {
  first = open_farm(farm_of(dogs_up_to(2)))
  press(first, ["How to play", "Start a new farm"])
  second = new_tab()
  press(second, ["How to play", "Start a new farm", "Start over", "Keep Fly"])
  first.click("Start over")
  for tab in [first, second] { expect tab.is_visible("Send Fly") }
}

// The month's practice is over, a dog has been sent at the Open, or the trial is complete.
fn one_step_on(asking: Asking) -> Farm {
  var farm = farm_for(asking)
  match asking {
    :skip | :start_over => {
      farm.set_out(:paddock, Set.of(Ewe.all[..2]))
      play_to_the_end(edit farm)
      farm.close_outing()
    }
    :pass => farm.set_out(:open, Set.of(Ewe.all), age: 1)
    :retire => play_to_the_end(edit farm)
  }

  farm
}

// Another tab saves `ahead` while the question is open, and this one may not hear of it.
fn say_yes_after(asking: Asking, ahead: Farm) -> BrowserTab {
  tab = open_farm(farm_for(asking))
  if asking == :start_over { tab.click("How to play") }
  tab.click(asking.opener)
  if each(true, false) { hear_save(tab, ahead) } else { miss_save(tab, ahead) }
  tab.click(asking.yes)
  tab
}

test "once the farm has moved on, a yes changes nothing, and the tab shows the farm as it stands" {
  set_time_limit(120s)
  asking = each(Asking.all)
  another_farm = farm_for(asking, seed: 8)
  ahead = if asking == :start_over {
    another_farm
  } else {
    each(another_farm, farm_for(asking, year: 3), one_step_on(asking))
  }

  expect_to_show(say_yes_after(asking, ahead), ahead)
}

test "a yes still retires from the same trial, from as far as another tab has played it" {
  var ahead = farm_for(:retire)
  play_to(edit ahead, 300)
  tab = say_yes_after(:retire, ahead)
  expect tab.is_visible("Stopped early")
  expect saved_farm(tab).outing?.ticks == 300 and saved_farm(tab).outing?.is_called_home == true
}

test "a yes still starts over on the same farm, however far another tab has played it" {
  tab = say_yes_after(:start_over, farm_for(:start_over, year: 3))
  expect tab.is_visible("Choose your pup") and saved_farm(tab).dogs().is_empty()
}

test "a question that's asked in a tab that had already missed the saves is about what it showed" {
  tab = open_farm(farm_for(:retire))
  tab.click("Away you go")
  ahead = one_step_on(:pass)
  miss_save(tab, ahead)
  press(tab, ["Retire from the trial", "Retire"])
  expect_to_show(tab, ahead)
}
