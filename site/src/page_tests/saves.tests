// What's saved and when, older and damaged saves, and a browser that has no room.
import json
import test_tabs { becomes_true, css, role, wait }
import ../rules/farm { Farm }
import ../rules/farm_helpers { dogs_up_to, farm_of, farm_with_moss }
import ../rules/helpers { schooled }
import ./browsing {
  book_row, career_in_book, dogs_on_offer, gauges, new_tab, open_farm, press, reload_with,
  saved_farm, send_moss,
}
import ./farms { out_with_duchess }

with test_tabs

test "a pup can be kept in a browser that has saved nothing yet" {
  tab = new_tab()
  press(tab, ["Keep Fly", "Clover", "Button", "Send Fly"])
  expect saved_farm(tab).run()?.scene.dog.name == "Fly"
}

test "a lost standoff can't be taken back by a reload, or by calling her home" {
  set_time_limit(120s)
  tab = send_moss("Paddock", ["Clover", "Duchess"])
  loss = "Moss backed down from Duchess. Nerve −2, and Duchess's defiance +8."
  expect becomes_true(40s, () => tab.is_visible(loss))
  tab.reload()
  expect tab.is_visible("Paused") and tab.is_visible(loss)

  tab.click("Call her home")
  tab.reload()
  expect tab.is_visible("The fetch isn't complete, with 0 of 2 in the pen.")
  tab.click("On to May")
  expect tab.texts(css(".ewe small"))[7] == "Won 0, lost 1"
}

test "a standoff is saved on the tick that it's lost, and not at the next whole second" {
  tab = open_farm(out_with_duchess(279))
  tab.click("Carry on")
  wait(500ms)
  expect saved_farm(tab).outing?.ticks == 281
  tab.reload()
  expect tab.has_text(css(".verdicts"), "Moss backed down from Duchess.")
}

test "the game goes on when the browser has no room to save it" {
  tab = open_farm(farm_with_moss())
  tab.set_storage_full(true)
  press(tab, ["Clover", "Button", "Send Moss", "Away you go"])
  wait(2s)
  press(tab, ["Call her home", "On to May"])
  expect tab.is_visible("May practice")
}

test "a yes applies when the browser has no room to save" {
  tab = open_farm(farm_of(dogs_up_to(2, training: schooled), month: :may))
  tab.set_storage_full(true)
  press(tab, ["Skip to the trial", "Go to the trial", "Send Jill"])
  wait(1500ms)
  press(tab, ["Retire from the trial", "Retire", "On to the Open", "Pass the Open", "Pass"])
  press(tab, ["Keep Floss", "How to play", "Start a new farm", "Start over"])
  expect tab.is_visible("Keep Fly")
}

// As the page wrote it before it counted the standoffs that were called off.
const save_without_calls_off = [
  `{"seed":7,"careers":[{"dog":{"year":1,"name":"Moss","coat":"red",`,
  `"instincts":{"width":60,"eye":81,"rush":15},`,
  `"training":{"nerve":82,"balance":94,"steadiness":58,"range":99,"lean":46},`,
  `"wary_of":[]},"score":92}],`,
  `"pup":{"year":2,"name":"Jill","coat":"merle","instincts":{"width":81,"eye":38,"rush":34},`,
  `"training":{"nerve":19,"balance":50,"steadiness":48,"range":10,"lean":44},"wary_of":["pansy"]},`,
  `"month":"july","flock":{"records":[`,
  `[["duchess",1],{"gave_way":2,"stood_firm":0,"defiance":69}],`,
  `[["pansy",2],{"gave_way":2,"stood_firm":1,"defiance":24}]]}}`,
].join("")

test "a farm that was saved before calls off were counted opens with all that it had, and none" {
  tab = open_farm(Farm(7))
  reload_with(tab, save_without_calls_off)
  expect tab.is_visible("July practice") and tab.is_visible("Send Jill")
  expect gauges(tab) == ["19", "50", "48", "10"]
  expect tab.texts(css(".ewe small"))[2] == "Won 2, lost 1"
  tab.click("Flock book")
  expect book_row(tab, :pansy) == ["2", "1", "0", "24"]
  tab.click(role(:tab, "Moss"))
  expect book_row(tab, :duchess) == ["2", "0", "0", "69"]
  expect tab.has_text(role(:dialog), "Moss came 1st in year 1, with 92 points.")
}

// As the page wrote it before there was a kennel, ten seconds into June's outing in year 4.
const save_without_kennel = [
  `{"seed":7,"careers":[`,
  `{"dog":{"year":1,"name":"Moss","coat":"red","instincts":{"width":60,"eye":81,"rush":15},`,
  `"training":{"nerve":82,"balance":94,"steadiness":58,"range":99,"lean":46},"wary_of":[]},`,
  `"score":92},`,
  `{"dog":{"year":2,"name":"Jill","coat":"merle","instincts":{"width":81,"eye":38,"rush":34},`,
  `"training":{"nerve":41,"balance":50,"steadiness":48,"range":77,"lean":44},"wary_of":["agnes"]}},`,
  `{"dog":{"year":3,"name":"Nan","coat":"black","instincts":{"width":66,"eye":70,"rush":28},`,
  `"training":{"nerve":73,"balance":88,"steadiness":64,"range":90,"lean":58},"wary_of":[]},`,
  `"score":71}],`,
  `"pup":{"year":4,"name":"Wren","coat":"red","instincts":{"width":80,"eye":41,"rush":37},`,
  `"training":{"nerve":29,"balance":46,"steadiness":22,"range":10,"lean":50},"wary_of":[]},`,
  `"month":"june","outing":{"field":"paddock","ewes":["clover","button"],"seed":30000007,`,
  `"calls":[{"tick":30,"whistle":"left"}],"ticks":300,"is_called_home":false},`,
  `"flock":{"records":[[["duchess",1],{"gave_way":2,"stood_firm":0,"called_off":1,"defiance":69}],`,
  `[["agnes",2],{"gave_way":0,"stood_firm":2,"called_off":0,"defiance":74}]]}}`,
].join("")

test "a farm from before the kennel opens in the pup's outing, with its last two dogs in work" {
  tab = open_farm(Farm(7))
  reload_with(tab, save_without_kennel)
  expect tab.is_visible("June practice") and tab.texts(role(:timer)) == ["1:05"]
  expect tab.has_text(css(".dog-card h3"), "Wren")
  press(tab, ["Call her home", "On to July"])

  expect dogs_on_offer(tab) == ["Wren the pup", "Nan age 1", "Jill age 2"]
  tab.click("Nan")
  expect gauges(tab) == ["73", "88", "64", "90"]
  tab.click("Jill")
  expect gauges(tab) == ["41", "50", "48", "77"]
  expect tab.texts(css(".ewe small"))[5] == "Won 0, lost 2"

  expect ["Moss", "Jill", "Nan", "Wren"].map(name => career_in_book(tab, name)) == [
    ["Moss is retired.", "Moss came 1st in year 1, with 92 points."],
    ["Jill is in work.", "Jill didn't pen the flock at the trial in year 2."],
    ["Nan is in work.", "Nan came 3rd in year 3, with 71 points."],
    ["Wren is this year's pup."],
  ]

  tab.click("Flock book")
  tab.click(role(:tab, "Moss"))
  expect book_row(tab, :duchess) == ["2", "0", "1", "69"]
}

test "a save that breaks the rules starts a new farm" {
  tab = open_farm(farm_with_moss())
  reload_with(tab, json.encode(farm_with_moss()).replace(`"year":1`, `"year":5`))
  expect tab.is_visible("Choose your pup")
}

test "a player whose save can't be read is told so, before anything replaces it" {
  warning = "Your saved farm couldn't be read, so this is a new one."
  good = json.encode(farm_with_moss())
  damaged =
    each(good.first_bytes(40), good.replace(`"year":1`, `"year":5`), good.replace("april", "march"))
  tab = open_farm(Farm(7))
  expect not tab.is_visible(warning)
  reload_with(tab, damaged)
  expect tab.is_visible(warning) and tab.stored(:local, "farm") == some(damaged)

  tab.click("Keep Fly")
  expect not tab.is_visible(warning) and tab.stored(:local, "farm.unread") == some(damaged)
}
