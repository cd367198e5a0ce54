// What fits on screens of each size. style.css lists the layouts.
import test_tabs { BoundingBox, BrowserTab, css, role, wait }
import ../rules/farm { Farm }
import ../rules/farm_helpers { Memory, dogs_up_to, farm_of, hard_eyed_moss, play_to }
import ../rules/memory { Record }
import ./browsing { book_row, open_farm, open_on_phone, press, saved_farm, send_moss }
import ./farms { called_off_mabel, moss_against_clover, moss_on_the_fell, two_to_choose_from }

with test_tabs

test "every screen fits a phone, with the whistles in reach" {
  tab = open_farm(Farm(7))
  tab.resize(360, 640)
  for step in ["Keep Fly", "Clover", "Button", "Send Fly", "Away you go"] {
    expect not tab.overflows_horizontally(css("html"))
    tab.click(step)
  }

  wait(1s)
  (field, whistles) = (tab.bounding_box(css(".field")), tab.bounding_box(css(".whistles")))
  expect field.y >= 0.0 and whistles.y + whistles.height <= 640.0
  tab.click("Call her home")
  expect not tab.overflows_horizontally(css("html"))
}

// Each line of a card's tally is about 16 pixels high.
test "a ewe's card keeps each count on one line with its words, on any screen" {
  (width, height) = each((320, 568), (360, 640), (1280, 800))
  record = Record { gave_way: 12, stood_firm: 10, called_off: 11, defiance: 36 }
  tab = open_farm(farm_of([hard_eyed_moss()], records: [Memory { ewe: :mabel, year: 1, record }]))
  tab.resize(width, height)
  expect tab.texts(css(".ewe .count")) == ["Won 12,", "lost 10,", "called off 11"]
  card = tab.bounding_box("Mabel")
  for count in tab.bounding_boxes(css(".ewe .count")) {
    expect count.height < 20.0 and count.x + count.width <= card.x + card.width
  }
}

test "the choice of dog and the odds at the Open fit a phone" {
  width = each(320, 360, 1280)
  tab = open_farm(two_to_choose_from())
  tab.resize(width, 640)
  expect tab.count(css(".prospects .odds")) == 16
  for part in ["html", ".sheet", ".prospects"] { expect not tab.overflows_horizontally(css(part)) }
  press(tab, ["Pass the Open", "Pass", "Keep Wren"])
  for part in ["html", ".sheet", ".kennel"] { expect not tab.overflows_horizontally(css(part)) }
}

test "the placings show everyone's points on a phone" {
  width = each(320, 360)
  tab = open_farm(moss_against_clover())
  tab.resize(width, 640)
  expect tab.count(css(".placings tbody tr")) == 6
  for part in ["html", ".placings"] { expect not tab.overflows_horizontally(css(part)) }
}

test "the flock book shows every figure with no scrolling sideways, on any screen" {
  (width, height) = each((320, 568), (360, 640), (667, 375), (844, 390), (1280, 800))
  tab = open_farm(called_off_mabel())
  tab.resize(width, height)
  tab.click("Flock book")
  expect book_row(tab, :mabel) == ["0", "0", "1", "36"]
  for part in ["html", ".book", ".records"] { expect not tab.overflows_horizontally(css(part)) }
  for figure in tab.bounding_boxes(css(".records .figure")) {
    expect figure.x >= 0.0 and figure.x + figure.width <= F64(width)
  }
}

test "the warning that a save has failed covers nothing that's needed in play, on any screen" {
  set_time_limit(120s)
  (width, height) = each((1280, 800), (360, 640), (568, 320), (667, 375), (844, 390))
  tab = send_moss("Paddock", ["Clover", "Button"])
  tab.resize(width, height)
  tab.set_storage_full(true)
  wait(2s)
  expect tab.has_text(role(:alert), "couldn't be saved")
  warning = tab.bounding_box(css("#notices"))
  expect warning.y >= 0.0 and warning.y + warning.height <= F64(height)
  for control in tab.bounding_boxes(css(".readings, .whistles, aside > footer button")) {
    expect not control.overlaps(warning)
  }
}

test "False start fits any screen, the others stay put when it goes, and no late tap calls her home" {
  set_time_limit(120s)
  (width, height) = each((320, 568), (360, 640), (667, 375), (1280, 800))
  var farm = moss_on_the_fell()
  play_to(edit farm, 440)
  tab = open_farm(farm)
  tab.resize(width, height)
  buttons = css("aside > footer button")
  expect tab.texts(buttons) == ["Go and get her", "Pause", "False start"]
  before = tab.bounding_boxes(buttons)
  for box in before {
    expect box.x >= 0.0 and box.x + box.width <= F64(width) and box.y + box.height <= F64(height)
    expect box.y == before[0].y and box.height >= 44.0
    expect not box.overlaps(tab.bounding_box(css(".whistles")))
  }

  for label in ["False start", "Go and get her"] { expect not tab.overflows_horizontally(label) }

  tab.click("Carry on")
  wait(1s)
  expect tab.texts(buttons) == ["Go and get her", "Pause"]
  expect tab.bounding_boxes(buttons) == before[..2]

  footer = tab.bounding_box(css("aside > footer"))
  for across in [before[2].width / 2.0, before[2].width - 1.0, 1.0] {
    expect not tab.is_visible("Paused")
    tab.finger_down(css("aside > footer"), before[2].x + across - footer.x, 30.0)
    tab.finger_up()
    expect saved_farm(tab).outing?.is_called_home == false
  }
}

const side_buttons = "aside > footer button"

fn is_on_screen(box: BoundingBox, width: Int, height: Int) -> Bool {
  0.0 <= box.x <= F64(width) - box.width and 0.0 <= box.y <= F64(height) - box.height
}

fn expect_controls_in_view(tab: BrowserTab, width: Int, height: Int) {
  expect not tab.overflows_horizontally(css("html"))
  for box in tab.bounding_boxes(css(".whistles button, {side_buttons}")) {
    expect is_on_screen(box, width, height) and box.height >= 44.0
  }
}

test "once she's sent, the whistles and the buttons are in view, and stay put when one goes" {
  set_time_limit(120s)
  (width, height) = each((568, 320), (640, 360), (667, 331), (800, 360), (844, 390), (896, 414))
  tab = open_on_phone(farm_of(dogs_up_to(each(1, 2)), month: :may), width, height)

  // A test's click would scroll the ewes only as far as the back of the buttons below them.
  for ewe in ["Clover", "Button"] { tab.press_in(ewe, "enter") }
  tab.click(css("aside > footer .primary"))
  expect tab.texts(css(side_buttons)) == ["Call her home", "Pause", "False start"]
  expect_controls_in_view(tab, width, height)

  controls = css(".whistles button, {side_buttons}")
  before = tab.bounding_boxes(controls)
  tab.set_frame_rate(4)
  while tab.is_visible("False start") { wait(1s) }
  expect tab.bounding_boxes(controls) == before[..5]
}

// These are on either side of each size at which the layout changes.
const widths = [568, 667, 832, 833, 876, 931, 960, 961, 1280]
const heights = [320, 375, 408, 409, 600]

test "from 568 by 320 up, every control is in view and easy to tap, and hides none of the field" {
  set_time_limit(120s)
  (farm, steps): (Farm, List<Text>) = each(
    (farm_of(dogs_up_to(3), month: :may), ["High fell", "Clover", "Button", "Send Floss"]),
    (farm_of(dogs_up_to(3), month: :october), ["Send Floss"]),
  )
  tab = open_on_phone(farm, 1280, 800)
  press(tab, steps)
  width = each(widths)
  for height in heights {
    tab.resize(width, height)
    expect_controls_in_view(tab, width, height)
    expect not tab.overflows_horizontally(css(side_buttons))
    expect tab.bounding_boxes(css(".whistles button"))
      .all(it => it.width > 138.0 and it.height > 49.0)

    field = tab.bounding_box(css(".field"))
    expect is_on_screen(field, width, height)
    expect field.width >= 498.0 and field.height >= min(F64(height) - 77.0, 256.0)

    others = tab.bounding_boxes(css(".top button, {side_buttons}"))
    for i, box in others {
      expect is_on_screen(box, width, height) and box.width >= 43.0 and box.height >= 44.0
      expect not box.overlaps(field) and not others[..i].any(it => it.overlaps(box))
    }
  }
}

test "from 568 by 320 up, nothing between outings is wider than the screen or its panel" {
  set_time_limit(120s)
  tab = open_on_phone(farm_of(dogs_up_to(3), month: :april), 1280, 800)
  steps: List<List<Text>> = [
    [],
    ["Clover", "Button", "Send Floss", "Call her home"],
    ["On to May", "Skip to the trial", "Go to the trial"],
    ["Send Floss", "Retire from the trial", "Retire"],
    ["On to the Open"],
    ["Pass the Open", "Pass"],
  ]

  for presses in steps {
    for label in presses {
      wait(600ms)
      tab.click(label)
    }

    for width in widths {
      tab.resize(width, 320)
      expect not tab.overflows_horizontally(css("html, .top, .sheet, .placings, .prospects"))
    }
  }
}
