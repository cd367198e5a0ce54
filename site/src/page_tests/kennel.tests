// The page, once the farm has more than one dog.
import test_tabs { becomes_true, css, role, wait }
import ../paint/camera { whole_field }
import ../rules/dog { Dog, Training }
import ../rules/ewe { Ewe }
import ../rules/farm { Farm }
import ../rules/farm_helpers { Memory, dog_of_year, dogs_up_to, farm_of, sent }
import ../rules/memory { Record }
import ../rules/vector { at }
import ./browsing {
  book_row, career_in_book, dogs_on_offer, gauges, miss_save, open_farm, press, reload_with,
  retire_from_trial, saved_farm,
}

with test_tabs

// April of year 2, with Jill as the pup. Moss has beaten Thistle twice.
fn farm_where_thistle_gave_way() -> Farm {
  moss = dog_of_year(1, training: Training { nerve: 60, balance: 70, steadiness: 70, range: 50 })
  thistle = Memory { ewe: :thistle, year: 1, record: Record { gave_way: 2, defiance: 37 } }
  farm_of([moss, dog_of_year(2)], records: [thistle])
}

test "in year 1 there's no choice of dog, and at the pup's trial there's none either" {
  expect dogs_on_offer(open_farm(farm_of([dog_of_year(1)]))).is_empty()

  tab = open_farm(farm_where_thistle_gave_way())
  expect dogs_on_offer(tab) == ["Jill the pup", "Moss age 1"]
  press(tab, ["Moss", "Skip to the trial", "Go to the trial"])
  expect dogs_on_offer(tab).is_empty() and tab.is_visible("Send Jill")
}

test "the gauges, the cards and the warnings are the chosen dog's" {
  tab = open_farm(farm_where_thistle_gave_way())
  tab.click("Thistle")
  expect gauges(tab) == ["15", "10", "10", "10"]
  expect tab.texts(css(".odds"))[4] == "Too much for her"
  expect tab.texts(css(".ewe small"))[4] == "No standoffs yet"
  expect tab.texts(css(".caution")) == ["Thistle is likely to see her off, and will remember it."]

  tab.click("Moss")
  expect gauges(tab) == ["60", "70", "70", "50"]
  expect tab.texts(css(".odds"))[4] == "Won't argue"
  expect tab.texts(css(".ewe small"))[4] == "Won 2, lost 0"
  expect tab.texts(css(".caution"))
    == ["None of these will stand up to her, so she'll gain no nerve."]
}

test "late in the summer, an older dog's warning is about the Open" {
  tab = open_farm(farm_of(dogs_up_to(2), month: :july))
  expect tab.has_text(css(".caution"), "The trial is near")
  tab.click("Moss")
  expect tab.has_text(css(".caution"), "The Open is near")
}

test "the dog who waits in the field is the chosen one" {
  tab = open_farm(farm_of([Dog { ..dog_of_year(1), coat: :red }, dog_of_year(2)]))
  box = tab.bounding_box(css(".field"))
  point = whole_field(:paddock).fit(at(box.width, box.height)).on_screen(at(15.0, 9.0), height: 1.5)
  for (name, is_red) in [("Moss", true), ("Jill", false)] {
    tab.click(name)
    wait(1s)
    color = tab.color_at(css(".field"), point.x, point.y)
    expect (color.r > color.g + 30) == is_red
  }
}

test "an older dog's practice is hers through a reload, and teaches the pup nothing" {
  set_time_limit(120s)
  tab = open_farm(farm_where_thistle_gave_way())
  press(tab, ["Moss", "Clover", "Agnes", "Send Moss"])
  wait(2s)
  tab.reload()
  expect tab.is_visible("Paused") and tab.has_text(css(".dog-card h3"), "Moss")
  tab.click("Carry on")
  expect becomes_true(75s, () => tab.is_visible("That'll do, Moss"))
  expect tab.texts(css(".verdicts li")) == ["Moss moved Agnes. Nerve +5."]

  tab.click("On to May")
  expect tab.is_visible("May practice") and tab.is_visible("Send Jill")
  expect gauges(tab) == ["15", "10", "10", "10"]
  tab.click("Moss")
  expect gauges(tab)[0] == "65"
  tab.click("Flock book")
  expect book_row(tab, :agnes) == ["0", "0", "0", "58"]
  tab.click(role(:tab, "Moss"))
  expect book_row(tab, :agnes) == ["1", "0", "0", "53"]
}

// She's retired from her trial before she has moved, so this is also how she ends it.
fn first_year() -> Farm {
  training = Training { nerve: 76, balance: 83, steadiness: 25, range: 99, lean: 44 }
  farm_of([Dog { ..dog_of_year(1, training: training), wary_of: Set.of([Ewe.duchess]) }])
}

test "winter comes once, whatever is reloaded, and spring shows what it took" {
  tab = open_farm(first_year())
  retire_from_trial(tab, "Moss")
  tab.reload()
  tab.click("Raise a pup of Moss's")
  news: List<Text> = ["Moss lost 20 balance, 15 steadiness and 20 range."]
  expect tab.is_visible("Choose your pup") and tab.texts(css(".winter li")) == news
  tab.reload()
  expect tab.texts(css(".winter li")) == news
  tab.click("Keep Jill")
  tab.reload()
  expect tab.texts(css(".winter li")) == news

  tab.click("Moss")
  expect gauges(tab) == ["76", "63", "10", "79"]
  moss = saved_farm(tab).careers[0].dog
  expect moss.training.lean == 44 and moss.wary_of == Set.of([Ewe.duchess])
  press(tab, ["Clover", "Button", "Send Moss", "Call her home", "On to May"])
  expect tab.count(css(".winter")) == 0
}

test "a tab that missed the end of the year doesn't bring a second winter" {
  tab = open_farm(first_year())
  retire_from_trial(tab, "Moss")
  var ahead = saved_farm(tab)
  ahead.close_outing()
  miss_save(tab, ahead)
  tab.click("Raise a pup of Moss's")
  expect tab.is_visible("Choose your pup") and saved_farm(tab).careers[0].dog.training.range == 79
}

test "an older farm that was saved in spring has had no winter, and shows none" {
  tab = open_farm(farm_where_thistle_gave_way())
  expect tab.is_visible("April practice") and tab.count(css(".winter")) == 0
}

// As the page wrote it before there was a kennel, ten seconds into June's outing in year 4.
const save_without_kennel = [
  `{"seed":7,"careers":[`,
  `{"dog":{"year":1,"name":"Moss","coat":"red","instincts":{"width":60,"eye":81,"rush":15},`,
  `"training":{"nerve":82,"balance":94,"steadiness":58,"range":99,"lean":46},"wary_of":[]},`,
  `"score":92},`,
  `{"dog":{"year":2,"name":"Jill","coat":"merle","instincts":{"width":81,"eye":38,"rush":34},`,
  `"training":{"nerve":41,"balance":50,"steadiness":48,"range":77,"lean":44},"wary_of":["agnes"]}},`,
  `{"dog":{"year":3,"name":"Nan","coat":"black","instincts":{"width":66,"eye":70,"rush":28},`,
  `"training":{"nerve":73,"balance":88,"steadiness":64,"range":90,"lean":58},"wary_of":[]},`,
  `"score":71}],`,
  `"pup":{"year":4,"name":"Wren","coat":"red","instincts":{"width":80,"eye":41,"rush":37},`,
  `"training":{"nerve":29,"balance":46,"steadiness":22,"range":10,"lean":50},"wary_of":[]},`,
  `"month":"june","outing":{"field":"paddock","ewes":["clover","button"],"seed":30000007,`,
  `"calls":[{"tick":30,"whistle":"left"}],"ticks":300,"is_called_home":false},`,
  `"flock":{"records":[[["duchess",1],{"gave_way":2,"stood_firm":0,"called_off":1,"defiance":69}],`,
  `[["agnes",2],{"gave_way":0,"stood_firm":2,"called_off":0,"defiance":74}]]}}`,
].join("")

test "a farm from before the kennel opens in the pup's outing, with its last two dogs in work" {
  tab = open_farm(Farm(7))
  reload_with(tab, save_without_kennel)
  expect tab.is_visible("June practice") and tab.texts(role(:timer)) == ["1:05"]
  expect tab.has_text(css(".dog-card h3"), "Wren")
  press(tab, ["Call her home", "On to July"])

  expect dogs_on_offer(tab) == ["Wren the pup", "Nan age 1", "Jill age 2"]
  tab.click("Nan")
  expect gauges(tab) == ["73", "88", "64", "90"]
  tab.click("Jill")
  expect gauges(tab) == ["41", "50", "48", "77"]
  expect tab.texts(css(".ewe small"))[5] == "Won 0, lost 2"

  expect ["Moss", "Jill", "Nan", "Wren"].map(name => career_in_book(tab, name)) == [
    ["Moss is retired.", "Moss came 1st in year 1, with 92 points."],
    ["Jill is in work.", "Jill didn't pen the flock at the trial in year 2."],
    ["Nan is in work.", "Nan came 3rd in year 3, with 71 points."],
    ["Wren is this year's pup."],
  ]

  tab.click("Flock book")
  tab.click(role(:tab, "Moss"))
  expect book_row(tab, :duchess) == ["2", "0", "1", "69"]
}

test "if two tabs each send a dog, the first who was sent keeps the outing" {
  tab = open_farm(farm_where_thistle_gave_way())
  ahead = sent(farm_where_thistle_gave_way(), :paddock, Ewe.all[..2], age: 1)
  miss_save(tab, ahead)
  press(tab, ["Clover", "Button", "Send Jill"])
  wait(2s)
  expect saved_farm(tab).outing?.age == 1 and tab.has_text(css(".dog-card h3"), "Moss")
}
