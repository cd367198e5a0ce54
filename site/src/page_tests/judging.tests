// The judge's card, her advice and the placings, as the page gives them.
import test_tabs { BrowserTab, css, role, wait }
import ../rules/dog { Level, Training }
import ../rules/farm { Farm }
import ../rules/farm_helpers {
  Memory, dog_of_year, dogs_up_to, farm_at_open, farm_of, has_ended, play_to_the_end, play_until,
  sent,
}
import ../rules/memory { Record }
import ./browsing { career_in_book, open_farm, press, retire_from_trial, saved_run }
import ./farms { calling_off_once, last_tick_of_trial, moss_against_clover, schooled_farm }

with test_tabs

test "the trial isn't over until the last sheep is in, and then it's judged" {
  tab = open_farm(last_tick_of_trial())

  // The last two go in side by side.
  expect tab.is_visible("6 of 8 penned") and tab.count(css(".rosette")) == 0
  tab.click("Carry on")
  wait(1s)

  // She made no mistakes and took 66 seconds, but the sheep ran six meters off the line on average.
  expect tab.texts(css(".marks dd")) == ["20/20", "15/20", "20/20", "20/20", "20/20"]
  expect tab.count(css(".work-on")) == 0
  expect tab.texts(css(".total")) == ["95 points out of 100"]
  expect tab.texts(css(".rosette")) == ["1st"]
  expect tab.texts(css(".placings tbody td"))[..8]
    == ["1st", "Moss", "Your farm", "95", "2nd", "Sweep", "Cold Keld", "90"]

  tab.click("Raise a pup of Moss's")
  expect tab.texts(css(".pup h3")) == ["Jill", "Meg", "Gael"]
  expect tab.has_text(css("aside"), "Moss has had three pups")
}

test "a finished Open is judged, and goes in the flock book beside her own trial" {
  tab = open_farm(moss_against_clover())
  expect tab.count(css(".verdict-called_off")) == 1
  expect tab.count(css(".verdict-dog_backed_down")) == 1
  expect tab.texts(css(".marks dd")) == ["20/20", "13/20", "16/20", "10/20", "14/20"]
  expect tab.texts(css(".work-on")) == ["Work on her steadiness.", "Work on her nerve."]
  expect tab.texts(css(".placings tbody td"))[8..16]
    == ["2nd", "Loos", "Yew Tree", "81", "4th", "Moss", "Your farm", "73"]

  ended = saved_run(tab).scene.dog.training
  expect (ended.lean, ended.balance, ended.steadiness) == (50, 90, 90)

  tab.click("Raise a pup of Jill's")
  expect tab.has_text(css("aside"), "Jill has had three pups")
  tab.reload()
  expect career_in_book(tab, "Moss") == [
    "Moss is in work.",
    "Moss came 1st in year 1, with 92 points.",
    "In the Open of year 2 she came 4th, with 73 points.",
  ]
  expect career_in_book(tab, "Jill")
    == ["Jill is in work.", "Jill didn't pen the flock at the trial in year 2."]

  // A second Open is listed after the first, which is as it was.
  tab.click("Keep Floss")
  retire_from_trial(tab, "Floss")
  press(tab, ["On to the Open", "Moss", "Send Moss", "Retire from the Open", "Retire"])

  tab.click("Raise a pup of Floss's")
  expect career_in_book(tab, "Moss")[2..] == [
    "In the Open of year 2 she came 4th, with 73 points.",
    "In the Open of year 3 she had no points and no place.",
  ]
}

// With this luck, and a defiance that's near her nerve, Clover turns on her within earshot.
fn called_off_at_trial(nerve: Level, defiance: Level) -> Farm {
  clover = Memory { ewe: :clover, year: 1, record: Record { defiance } }
  var farm = sent(schooled_farm(nerve: nerve, records: [clover], seed: 1), :trial)
  play_until(edit farm, has_ended, handler: calling_off_once)
  farm
}

test "the judge's card and the help both say what being called off costs" {
  tab = open_farm(called_off_at_trial(80, 80))
  expect tab.count(css(".verdict-called_off")) == 1
  expect tab.count(css(".verdict-dog_backed_down")) == 0
  expect tab.texts(css(".marks dd"))[3] == "17/20"
  expect tab.texts(css(".marks dt"))[3]
    == "Authority A good dog never backs down, and being called off costs 3 marks. Work on her nerve."

  tab.click("How to play")
  expect tab.has_text(role(:dialog), "at the trial the judge takes 3 marks for it")
  expect not tab.has_text(role(:dialog), "no harm")
}

fn after_silent_trial(training: Training) -> BrowserTab {
  var farm = sent(farm_of(dogs_up_to(1, training: training), month: :october), :trial)
  play_to_the_end(edit farm)
  open_farm(farm)
}

const flawless = Training { nerve: 100, balance: 100, steadiness: 100, range: 100 }

test "a dog with 100 in every skill gets her marks, and no advice" {
  tab = after_silent_trial(flawless)
  expect tab.texts(css(".total")) == ["94 points out of 100"]
  expect tab.texts(css(".marks dd"))[1] == "14/20" and tab.count(css(".work-on")) == 0
}

test "Line names her balance at 69, and not at 70" {
  balance = each(69, 70)
  tab = after_silent_trial(Training { ..flawless, balance })
  expect tab.texts(css(".marks dd"))[1] != "20/20"
  expect tab.texts(css(".marks dt"))[1].ends_with("Work on her balance.") == (balance == 69)
}

test "Authority names her nerve if the fetch leaves it at 99, and not if it leaves it at 100" {
  (at_start, at_end) = each((95, 99), (96, 100))
  farm = called_off_at_trial(at_start, 90)
  tab = open_farm(farm)
  expect farm.run()?.scene.dog.training.nerve == at_end
    and tab.texts(css(".marks dd"))[3] == "17/20"
  expect tab.texts(css(".work-on")).has("Work on her nerve.") == (at_end == 99)
}

test "a dog at her last Open still gets advice, though she retires straight after it" {
  moss = dog_of_year(1, training: Training { ..flawless, balance: 60 })
  var farm = sent(farm_at_open([moss, dog_of_year(2), dog_of_year(3)]), :open, age: 2)
  play_to_the_end(edit farm)
  tab = open_farm(farm)
  expect tab.texts(css(".marks dd")) == ["20/20", "16/20", "20/20", "20/20", "11/20"]
  expect tab.texts(css(".marks dt")).map(heading => heading.ends_with("Work on her balance."))
    == [false, true, false, false, true]

  tab.click("Raise a pup of Floss's")
  expect career_in_book(tab, "Moss") == [
    "Moss is retired.",
    "Moss came 1st in year 1, with 92 points.",
    "In the Open of year 3 she came 2nd, with 87 points.",
  ]
}

test "results with no points speak of her pups after her trial, and not after an Open" {
  tab = open_farm(farm_of(dogs_up_to(2)))
  no_points = "The judge gives no points unless every sheep is inside."
  retire_from_trial(tab, "Jill")
  expect tab.is_visible("{no_points} The flock will remember Jill, but her pups start afresh.")
  press(tab, ["On to the Open", "Send Moss", "Retire from the Open", "Retire"])
  expect tab.texts(css(".sheet > p"))[0] == no_points
}
