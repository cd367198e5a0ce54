// The page on a phone that's held sideways, and on every larger screen.
import test_tabs { BoundingBox, BrowserTab, css, wait }
import ./browsing { open_on_phone }
import ./rules/farm { Farm, Month }
import ./rules/helpers { dog_of_year, farm_of }

with test_tabs

const side_buttons = "aside > footer button"

fn farm_in(year: Int, month: Month) -> Farm {
  farm_of(List.filled_by(year, i => dog_of_year(i + 1)), month: month)
}

fn is_on_screen(box: BoundingBox, width: Int, height: Int) -> Bool {
  0.0 <= box.x <= F64(width) - box.width and 0.0 <= box.y <= F64(height) - box.height
}

fn expect_controls_in_view(tab: BrowserTab, width: Int, height: Int) {
  expect not tab.overflows_horizontally(css("html"))
  for box in tab.bounding_boxes(css(".whistles button, {side_buttons}")) {
    expect is_on_screen(box, width, height) and box.height >= 44.0
  }
}

test "once she's sent, the whistles and the buttons are in view, and stay put when one goes" {
  set_time_limit(120s)
  (width, height) = each((568, 320), (640, 360), (667, 331), (800, 360), (844, 390), (896, 414))
  tab = open_on_phone(farm_in(each(1, 2), :may), width, height)

  // Scrolling may bring the second ewe to where the first was, which would look like a double tap.
  for ewe in ["Clover", "Button"] {
    tab.click(ewe)
    wait(600ms)
  }

  tab.click(css("aside > footer .primary"))
  expect tab.texts(css(side_buttons)) == ["Call her home", "Pause", "False start"]
  expect_controls_in_view(tab, width, height)

  controls = css(".whistles button, {side_buttons}")
  before = tab.bounding_boxes(controls)
  tab.set_frame_rate(4)
  while tab.is_visible("False start") { wait(1s) }
  expect tab.bounding_boxes(controls) == before[..5]
}
