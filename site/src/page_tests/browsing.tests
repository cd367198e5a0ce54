// How the page's tests open it, press its buttons and read it back.
import json
import test_tabs {
  BoundingBox, BrowserTab, becomes_true, css, open_blank_tab, open_tab, role, wait,
}
import ../rules/ewe { Ewe }
import ../rules/farm { Farm }
import ../rules/farm_helpers { farm_with_moss, run_of }
import ../rules/run { Run }
import ../rules/vector { Vector }

// Opens the page on a saved farm. Frames are few, since each one has to be painted.
pub fn open_farm(farm: Farm) -> BrowserTab { open_in(open_blank_tab(), farm) }

pub fn open_on_phone(farm: Farm, width: Int, height: Int) -> BrowserTab {
  tab = open_blank_tab()
  tab.add_touch_screen()
  tab.resize(width, height)
  open_in(tab, farm)
}

fn open_in(tab: BrowserTab, farm: Farm) -> BrowserTab {
  hear_save(tab, farm)
  tab.set_frame_rate(5)
  tab.visit("/")
  tab
}

// Another tab of the same browser.
pub fn new_tab() -> BrowserTab {
  tab = open_tab("/")
  tab.set_frame_rate(5)
  tab
}

// Another tab saves this farm.
pub fn hear_save(tab: BrowserTab, farm: Farm) { tab.store(:local, "farm", json.encode(farm)) }

// Another tab saves this farm, and this one doesn't hear of it, as if the browser had frozen it.
pub fn miss_save(tab: BrowserTab, farm: Farm) {
  tab.store(:local, "farm", json.encode(farm), is_heard: false)
}

pub fn reload_with(tab: BrowserTab, save: Str) {
  tab.store(:local, "farm", save)
  tab.reload()
}

pub fn saved_farm(tab: BrowserTab) -> Farm {
  json.decode<Farm>(tab.stored(:local, "farm") else panic("nothing is saved"))
}

pub fn saved_run(tab: BrowserTab) -> Run { run_of(saved_farm(tab)) }

pub fn press(tab: BrowserTab, labels: [Text]) {
  for label in labels { tab.click(label) }
}

pub fn retire_from_trial(tab: BrowserTab, pup: Str) {
  press(tab, [
    "Skip to the trial",
    "Go to the trial",
    "Send {pup}",
    "Retire from the trial",
    "Retire",
  ])
}

// Where the calendar says that the year stands.
pub fn today(tab: BrowserTab) -> List<Text> { tab.texts(css(".calendar [aria-current=true]")) }

// Nerve, balance, steadiness and range.
pub fn gauges(tab: BrowserTab) -> List<Text> { tab.texts(css(".skills b")) }

pub fn dogs_on_offer(tab: BrowserTab) -> List<Text> { tab.texts(css(".kennel button")) }

// Gave way, stood firm, called off and defiance, for one ewe.
pub fn book_row(tab: BrowserTab, ewe: Ewe) -> List<Text> {
  tab.texts(css(".records .figure"))[4 * Int(ewe)..][..4]
}

// What the flock book says of a dog, above her records.
pub fn career_in_book(tab: BrowserTab, name: Str) -> List<Text> {
  tab.click("Flock book")
  tab.click(role(:tab, name))
  lines = tab.texts(css(".career li"))
  tab.click("Close")
  lines
}

// The color of a point on the field's canvas.
pub fn rgb_at(tab: BrowserTab, point: Vector) -> (Int, Int, Int) {
  color = tab.color_at(css(".field"), point.x, point.y)
  (color.r, color.g, color.b)
}

pub fn send_moss(field: Str, ewes: [Text]) -> BrowserTab {
  tab = open_farm(farm_with_moss())
  tab.click(field)
  press(tab, ewes)
  tab.click("Send Moss")
  tab.click("Away you go")
  tab
}

pub fn send(tab: BrowserTab, dog: Str, field: Str) {
  if tab.count(css(".kennel")) == 1 { tab.click(dog) }
  press(tab, [field, "Clover", "Button"])
  tab.click("Send {dog}")
}

// The month, the dog, the field and the ewes.
pub fn plan_shown(tab: BrowserTab) -> List<Text> {
  tab.texts(css("aside h2"))
    + tab.texts(css("aside > footer .primary"))
    + tab.texts(css(".fields [aria-pressed=true], .ewe[aria-pressed=true] strong"))
}

pub fn wait_for_the_end(tab: BrowserTab) {
  expect becomes_true(1s, () => tab.count(css(".whistles")) == 0)
}

// Touches the screen at a fraction of the way across a box and down it, whatever is there now.
pub fn tap_in(tab: BrowserTab, box: BoundingBox, across: F64, down: F64) {
  page = tab.bounding_box(css(".game"))
  (x, y) = (box.x + box.width * across, box.y + box.height * down)
  tab.finger_down(css(".game"), x - page.x, y - page.y)
  tab.finger_up()
}

// Taps where "Right" was, 0.2, 0.9 and 1.6 seconds after the fetch ends, and waits until 3.
pub fn whistle_too_late(tab: BrowserTab) {
  tab.click("Carry on")
  right = tab.bounding_box("Right")
  wait_for_the_end(tab)
  for delay in [200ms, 700ms, 700ms] {
    wait(delay)
    tap_in(tab, right, 0.5, 0.5)
  }

  wait(1400ms)
}
