// What the page's tests share.
import json
import test_tabs { BrowserTab, css, open_blank_tab, role }
import ./rules/ewe { Ewe }
import ./rules/farm { Farm }

// Opens the page on a saved farm. Frames are few, since each one has to be painted.
pub fn open_farm(farm: Farm) -> BrowserTab { open_in(open_blank_tab(), farm) }

pub fn open_on_phone(farm: Farm, width: Int, height: Int) -> BrowserTab {
  tab = open_blank_tab()
  tab.add_touch_screen()
  tab.resize(width, height)
  open_in(tab, farm)
}

fn open_in(tab: BrowserTab, farm: Farm) -> BrowserTab {
  tab.store(:local, "farm", json.encode(farm))
  tab.set_frame_rate(5)
  tab.visit("/")
  tab
}

pub fn saved_farm(tab: BrowserTab) -> Farm {
  json.decode<Farm>(tab.stored(:local, "farm") else panic("nothing is saved"))
}

// Gave way, stood firm, called off and defiance, for one ewe.
pub fn book_row(tab: BrowserTab, ewe: Ewe) -> List<Text> {
  tab.texts(css(".records .figure"))[4 * Int(ewe)..][..4]
}

// What the flock book says of a dog, above her records.
pub fn career_in_book(tab: BrowserTab, name: Str) -> List<Text> {
  tab.click("Flock book")
  tab.click(role(:tab, name))
  lines = tab.texts(css(".career li"))
  tab.click("Close")
  lines
}

pub fn retire_from_trial(tab: BrowserTab, pup: Str) {
  for step in ["Skip to the trial", "Go to the trial"] { tab.click(step) }
  tab.click("Send {pup}")
  for step in ["Retire from the trial", "Retire"] { tab.click(step) }
}
