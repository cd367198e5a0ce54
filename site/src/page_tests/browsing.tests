// How the page's tests open it, press its buttons and read it back.
import json
import test_tabs { BrowserTab, css, open_blank_tab, open_tab, role }
import ../rules/ewe { Ewe }
import ../rules/farm { Farm }
import ../rules/farm_helpers { farm_with_moss, run_of }
import ../rules/run { Run }
import ../rules/vector { Vector }

// Opens the page on a saved farm. Frames are few, since each one has to be painted.
pub fn open_farm(farm: Farm) -> BrowserTab { open_in(open_blank_tab(), farm) }

pub fn open_on_phone(farm: Farm, width: Int, height: Int) -> BrowserTab {
  tab = open_blank_tab()
  tab.add_touch_screen()
  tab.resize(width, height)
  open_in(tab, farm)
}

fn open_in(tab: BrowserTab, farm: Farm) -> BrowserTab {
  hear_save(tab, farm)
  tab.set_frame_rate(5)
  tab.visit("/")
  tab
}

// Another tab of the same browser.
pub fn new_tab() -> BrowserTab {
  tab = open_tab("/")
  tab.set_frame_rate(5)
  tab
}

// Another tab saves this farm.
pub fn hear_save(tab: BrowserTab, farm: Farm) { tab.store(:local, "farm", json.encode(farm)) }

// Another tab saves this farm, and this one doesn't hear of it, as if the browser had frozen it.
pub fn miss_save(tab: BrowserTab, farm: Farm) {
  tab.store(:local, "farm", json.encode(farm), is_heard: false)
}

pub fn reload_with(tab: BrowserTab, save: Str) {
  tab.store(:local, "farm", save)
  tab.reload()
}

pub fn saved_farm(tab: BrowserTab) -> Farm {
  json.decode<Farm>(tab.stored(:local, "farm") else panic("nothing is saved"))
}

pub fn saved_run(tab: BrowserTab) -> Run { run_of(saved_farm(tab)) }

pub fn press(tab: BrowserTab, labels: [Text]) {
  for label in labels { tab.click(label) }
}

pub fn retire_from_trial(tab: BrowserTab, pup: Str) {
  press(tab, [
    "Skip to the trial",
    "Go to the trial",
    "Send {pup}",
    "Retire from the trial",
    "Retire",
  ])
}

// Where the calendar says that the year stands.
pub fn today(tab: BrowserTab) -> List<Text> { tab.texts(css(".calendar [aria-current=true]")) }

// Nerve, balance, steadiness and range.
pub fn gauges(tab: BrowserTab) -> List<Text> { tab.texts(css(".skills b")) }

pub fn dogs_on_offer(tab: BrowserTab) -> List<Text> { tab.texts(css(".kennel button")) }

// Gave way, stood firm, called off and defiance, for one ewe.
pub fn book_row(tab: BrowserTab, ewe: Ewe) -> List<Text> {
  tab.texts(css(".records .figure"))[4 * Int(ewe)..][..4]
}

// What the flock book says of a dog, above her records.
pub fn career_in_book(tab: BrowserTab, name: Str) -> List<Text> {
  tab.click("Flock book")
  tab.click(role(:tab, name))
  lines = tab.texts(css(".career li"))
  tab.click("Close")
  lines
}

pub const white = (255, 255, 255)

// The color of a point on the field's canvas.
pub fn rgb_at(tab: BrowserTab, point: Vector) -> (Int, Int, Int) {
  color = tab.color_at(css(".field"), point.x, point.y)
  (color.r, color.g, color.b)
}

pub fn send_moss(field: Str, ewes: [Text]) -> BrowserTab {
  tab = open_farm(farm_with_moss())
  tab.click(field)
  press(tab, ewes)
  tab.click("Send Moss")
  tab.click("Away you go")
  tab
}
