// The page on a phone that's held sideways, and on every larger screen.
import test_tabs { BoundingBox, BrowserTab, css, wait }
import ../rules/farm { Farm }
import ../rules/farm_helpers { dogs_up_to, farm_of }
import ./browsing { open_on_phone, press }

with test_tabs

const side_buttons = "aside > footer button"

fn is_on_screen(box: BoundingBox, width: Int, height: Int) -> Bool {
  0.0 <= box.x <= F64(width) - box.width and 0.0 <= box.y <= F64(height) - box.height
}

fn expect_controls_in_view(tab: BrowserTab, width: Int, height: Int) {
  expect not tab.overflows_horizontally(css("html"))
  for box in tab.bounding_boxes(css(".whistles button, {side_buttons}")) {
    expect is_on_screen(box, width, height) and box.height >= 44.0
  }
}

test "once she's sent, the whistles and the buttons are in view, and stay put when one goes" {
  set_time_limit(120s)
  (width, height) = each((568, 320), (640, 360), (667, 331), (800, 360), (844, 390), (896, 414))
  tab = open_on_phone(farm_of(dogs_up_to(each(1, 2)), month: :may), width, height)

  // A test's click would scroll the ewes only as far as the back of the buttons below them.
  for ewe in ["Clover", "Button"] { tab.press_in(ewe, "enter") }
  tab.click(css("aside > footer .primary"))
  expect tab.texts(css(side_buttons)) == ["Call her home", "Pause", "False start"]
  expect_controls_in_view(tab, width, height)

  controls = css(".whistles button, {side_buttons}")
  before = tab.bounding_boxes(controls)
  tab.set_frame_rate(4)
  while tab.is_visible("False start") { wait(1s) }
  expect tab.bounding_boxes(controls) == before[..5]
}

// These are on either side of each size at which the layout changes.
const widths = [568, 667, 832, 833, 876, 931, 960, 961, 1280]
const heights = [320, 375, 408, 409, 600]

test "from 568 by 320 up, every control is in view and easy to tap, and hides none of the field" {
  set_time_limit(120s)
  (farm, steps): (Farm, List<Text>) = each(
    (farm_of(dogs_up_to(3), month: :may), ["High fell", "Clover", "Button", "Send Floss"]),
    (farm_of(dogs_up_to(3), month: :october), ["Send Floss"]),
  )
  tab = open_on_phone(farm, 1280, 800)
  press(tab, steps)
  width = each(widths)
  for height in heights {
    tab.resize(width, height)
    expect_controls_in_view(tab, width, height)
    expect not tab.overflows_horizontally(css(side_buttons))
    expect tab.bounding_boxes(css(".whistles button"))
      .all(it => it.width > 138.0 and it.height > 49.0)

    field = tab.bounding_box(css(".field"))
    expect is_on_screen(field, width, height)
    expect field.width >= 498.0 and field.height >= min(F64(height) - 77.0, 256.0)

    others = tab.bounding_boxes(css(".top button, {side_buttons}"))
    for i, box in others {
      expect is_on_screen(box, width, height) and box.width >= 43.0 and box.height >= 44.0
      expect not box.overlaps(field) and not others[..i].any(it => it.overlaps(box))
    }
  }
}

test "from 568 by 320 up, nothing between outings is wider than the screen or its panel" {
  set_time_limit(120s)
  tab = open_on_phone(farm_of(dogs_up_to(3), month: :april), 1280, 800)
  steps: List<List<Text>> = [
    [],
    ["Clover", "Button", "Send Floss", "Call her home"],
    ["On to May", "Skip to the trial", "Go to the trial"],
    ["Send Floss", "Retire from the trial", "Retire"],
    ["On to the Open"],
    ["Pass the Open", "Pass"],
  ]

  for presses in steps {
    for label in presses {
      wait(600ms)
      tab.click(label)
    }

    for width in widths {
      tab.resize(width, 320)
      expect not tab.overflows_horizontally(css("html, .top, .sheet, .placings, .prospects"))
    }
  }
}
