// A few points of what's painted: the field, its tags and the corner map.
import test_tabs { BrowserTab, TestColor, css, wait }
import ../paint/camera { whole_field }
import ../rules/dog { Dog }
import ../rules/farm_helpers { dog_of_year, farm_of, farm_with_moss, play_to, run_of, sent }
import ../rules/vector { Vector, at }
import ./browsing { open_farm, rgb_at, saved_run }
import ./farms { last_tick_of_trial, moss_at_open }

with test_tabs

// The color of the field's canvas, at a fraction of the way across it and down it.
fn color_of_field(tab: BrowserTab, across: F64, down: F64) -> TestColor {
  box = tab.bounding_box(css(".field"))
  tab.color_at(css(".field"), box.width * across, box.height * down)
}

test "the far end of the fell is shaded blue, and the ground near the handler isn't" {
  tab = open_farm(farm_with_moss())
  tab.click("High fell")
  wait(4s)
  (near, far) = (color_of_field(tab, 0.56, 0.3), color_of_field(tab, 0.56, 0.8))
  expect near.r - near.b > 35 and far.r - far.b < 35
}

test "a ewe who's picked is painted just where the outing will find her" {
  tab = open_farm(farm_with_moss())
  bramble = run_of(sent(farm_with_moss(), :paddock, [:clover, :bramble])).scene.sheep[1].position
  box = tab.bounding_box(css(".field"))
  point = whole_field(:paddock).fit(at(box.width, box.height)).on_screen(bramble, height: 1.4)

  // Her fleece is brown, so it has more red than green, and the grass has less.
  for (name, is_brown) in [("Clover", false), ("Bramble", true), ("Bramble", false)] {
    tab.click(name)
    wait(1s)
    color = tab.color_at(css(".field"), point.x, point.y)
    expect (color.r > color.g) == is_brown
  }
}

test "the dog who waits in the field is the chosen one" {
  tab = open_farm(farm_of([Dog { ..dog_of_year(1), coat: :red }, dog_of_year(2)]))
  box = tab.bounding_box(css(".field"))
  point = whole_field(:paddock).fit(at(box.width, box.height)).on_screen(at(15.0, 9.0), height: 1.5)
  for (name, is_red) in [("Moss", true), ("Jill", false)] {
    tab.click(name)
    wait(1s)
    color = tab.color_at(css(".field"), point.x, point.y)
    expect (color.r > color.g + 30) == is_red
  }
}

test "the map of a finished fetch has a green dot where she won a standoff" {
  tab = open_farm(last_tick_of_trial())
  tab.click("Carry on")
  wait(7s)
  events = saved_run(tab).scene.events
  won = events.first_where(event => event.what is :settled(_)) else panic("she moved Duchess")
  box = tab.bounding_box(css(".field"))
  point = whole_field(:trial).fit(at(box.width, box.height)).on_screen(won.place)
  color = tab.color_at(css(".field"), point.x, point.y)
  expect color.r < 60 and color.g > 95 and color.b < 60
}

// On the fell, the corner map is 110 pixels for 122 meters, and starts 22 down and 16 from the
// right.
fn color_on_map(tab: BrowserTab, place: Vector) -> (Int, Int, Int) {
  right = tab.bounding_box(css(".field")).width - 16.0
  scale = 110.0 / 122.0
  rgb_at(tab, at(right + (place.x - 50.0) * scale, 22.0 + place.y * scale))
}

test "the corner map shows the dog, each ewe and the edge of earshot where they are" {
  var farm = sent(farm_with_moss(), :fell, [:clover, :button])
  play_to(edit farm, each(0, 210))
  scene = run_of(farm).scene
  tab = open_farm(farm)
  wait(1s)

  black = (26, 25, 30)
  expect color_on_map(tab, scene.runner.position) == black
  for sheep in scene.sheep { expect color_on_map(tab, sheep.position) == white }

  // The handler stands at (12.5, 8), and her whistle carries fifty meters.
  green = (143, 184, 102)
  blue = (127, 147, 163)
  expect [at(12.5, 56.0), at(-35.5, 8.0)].all(place => color_on_map(tab, place) == green)
  expect [at(12.5, 60.0), at(-39.5, 8.0)].all(place => color_on_map(tab, place) == blue)
}

const white = (255, 255, 255)
const amber = (255, 176, 48)

test "the corner map has each lot in its own color, in the pen too, on any screen" {
  set_time_limit(120s)
  (width, height) = each((360, 640), (667, 375), (1280, 800))
  penned = each(0, 4)
  farm = moss_at_open(it => it.penned_count() == penned and it.scene.runner.position.y > 30.0)
  tab = open_farm(farm)
  tab.resize(width, height)
  wait(1s)

  // The map is 16 pixels from the right, and the field is 134 meters long and 104 wide.
  box = tab.bounding_box(css(".field"))
  scale = (box.height / 6.0).clamp(75.0, 110.0) / 134.0
  gate = at(box.width - 16.0 - 52.0 * scale, if width == 360 { 62.0 } else { 22.0 })
  for sheep in run_of(farm).scene.sheep {
    expect rgb_at(tab, gate + sheep.position * scale)
      == if sheep.lot == :first { white } else { amber }
  }
}

test "while the camera follows the first lot, a tag at its edge points to the second" {
  farm = moss_at_open(it => it.scene.tick == 900)
  tab = open_farm(farm)
  tab.resize(360, 640)
  wait(5s)

  // The tag is 44 pixels from the right, and 30 above the 135 that the whistles cover.
  box = tab.bounding_box(css(".field"))
  expect rgb_at(tab, at(box.width - 44.0, box.height - 165.0 - 9.0)) == amber
}
