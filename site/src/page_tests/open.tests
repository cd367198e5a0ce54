// The page at the Open.
import test_tabs { css, role, wait }
import ../rules/dog { Training }
import ../rules/farm_helpers { Memory, dog_of_year, dogs_up_to, farm_at_open, farm_of }
import ../rules/helpers { schooled }
import ../rules/memory { Record }
import ./browsing {
  book_row, career_in_book, dogs_on_offer, gauges, open_farm, press, retire_from_trial, saved_farm,
  today,
}
import ./farms { moss_at_open, two_to_choose_from }

with test_tabs

test "the Open follows a trial that was given up, and belongs to the dog who's sent" {
  tab = open_farm(farm_of(dogs_up_to(3, training: schooled)))
  retire_from_trial(tab, "Floss")
  tab.click("On to the Open")
  tab.reload()
  expect tab.is_visible("The Open") and today(tab) == ["Open"]
  expect dogs_on_offer(tab) == ["Jill age 1", "Moss age 2"]

  tab.click("Send Jill")
  expect tab.texts(role(:timer)) == ["5:00"] and not tab.screen().contains("teach")
  wait(1s)
  tab.reload()
  expect tab.has_text(css(".dog-card h3"), "Jill") and tab.count(css(".kennel")) == 0
  press(tab, ["Retire from the Open", "Cancel"])
  expect tab.is_visible("Paused")
  press(tab, ["Retire from the Open", "Retire"])
  tab.reload()
  expect tab.texts(css(".placings .ours")) == ["–", "Jill", "Your farm", "None"]

  tab.click("Raise a pup of Floss's")
  expect tab.has_text(css("aside"), "Floss has had three pups") and today(tab) == ["Apr"]
  expect tab.texts(css(".winter li")) == [
    "Floss lost 20 balance, 20 steadiness and 20 range.",
    "Jill lost 20 balance, 20 steadiness and 20 range.",
  ]
  expect saved_farm(tab).careers[0].dog.training == schooled
  expect career_in_book(tab, "Jill")[2..]
    == ["In the Open of year 3 she had no points and no place."]
  expect career_in_book(tab, "Moss")
    == ["Moss is retired.", "Moss came 1st in year 1, with 92 points."]
}

test "passing the Open asks first, and a dog who's never sent retires after her second winter" {
  moss = Training { nerve: 76, balance: 63, steadiness: 10, range: 79, lean: 44 }
  records = [Memory { ewe: :duchess, year: 1, record: Record { stood_firm: 1, defiance: 87 } }]
  tab = open_farm(farm_at_open([dog_of_year(1, training: moss), dog_of_year(2)], records: records))
  press(tab, ["Pass the Open", "Cancel"])
  expect tab.is_visible("Send Moss")
  press(tab, ["Pass the Open", "Pass"])
  expect tab.has_text(css("aside"), "Jill has had three pups")
  expect tab.texts(css(".winter li"))[1] == "Moss lost 20 balance, 0 steadiness and 20 range."
  press(tab, ["Keep Floss", "Moss"])
  expect tab.count(css(".kennel button")) == 3
  expect gauges(tab) == ["76", "43", "10", "59"]

  retire_from_trial(tab, "Floss")
  press(tab, ["On to the Open", "Pass the Open", "Pass", "Keep Wren"])
  expect dogs_on_offer(tab) == ["Wren the pup", "Floss age 1", "Jill age 2"]
  expect saved_farm(tab).careers[0].dog.training == Training { ..moss, balance: 43, range: 59 }
  expect career_in_book(tab, "Moss")
    == ["Moss is retired.", "Moss came 1st in year 1, with 92 points."]
  for step in [role(:button, "Flock book"), role(:tab, "Moss")] { tab.click(step) }
  expect book_row(tab, :duchess) == ["0", "1", "0", "87"]
}

test "before either is sent, each older dog's odds against every ewe are side by side" {
  tab = open_farm(two_to_choose_from())
  expect tab.texts(css(".prospects th")) == ["Ewe and lot", "Jill", "Moss"]
  expect tab.texts(css(".prospects .who small"))
    == List<Text>.filled(4, "Lot 1") + List<Text>.filled(4, "Lot 2")
  (ewes, odds) = (tab.texts(css(".prospects .who strong")), tab.texts(css(".prospects .odds")))
  expect List.filled_by(8, i => "{ewes[i]}: {odds[2 * i]}, {odds[2 * i + 1]}") == [
    "Clover: Won't argue, Won't argue",
    "Pansy: An easy win, Won't argue",
    "Thistle: Needs your help, An easy win",
    "Bramble: An easy win, A fair match",
    "Button: An easy win, Won't argue",
    "Mabel: An easy win, Won't argue",
    "Agnes: Too much for her, An easy win",
    "Duchess: Too much for her, Needs your help",
  ]
  expect tab.texts(css(".prospect small"))[6..8]
    == ["Won 10, lost 11, called off 12", "No standoffs yet"]

  tab.click("Moss")
  tab.click("Send Moss")
  expect saved_farm(tab).run()?.scene.dog.name == "Moss"
}

test "with one lot in, the fetch goes on" {
  tab = open_farm(moss_at_open(it => it.penned_count() == 4))
  tab.click("Carry on")
  wait(3s)
  expect tab.is_visible("4 of 8 penned") and tab.count(css(".whistles")) == 1
}

test "the caption says when she's going back" {
  tab = open_farm(moss_at_open(it => it.penned_count() == 4 and it.scene.runner.position.y > 40.0))
  expect tab.texts(css(".caption")) == ["She goes back for the other lot."]
}
