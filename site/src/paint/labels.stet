// Words and signs over the animals. They're drawn in pixels, so they can be read at any zoom.
import browser
import ../numbers { signed }
import ../rules/event { Happening }
import ../rules/field { earshot, post }
import ../rules/scene { Scene }
import ../rules/ticks { tick_seconds }
import ../rules/vector { Vector, at, toward_angle }
import ./brush { Brush, cream }
import ./camera { Camera }
import ./guides { far_blue }
import ./lots { paint_lots_on_map }

const good = "#e6ff9e"
const bad = "#ffb59c"
const seconds_shown = 2.2

pub fn paint_earshot_label(brush: Brush, scene: Scene, camera: Camera) {
  if scene.field == :paddock { return }
  edge = camera.on_screen(post + toward_angle(1.45) * earshot)
  if not (100.0 < edge.x < camera.size.x - 100.0) { return }
  brush.write("Your whistle carries this far", edge - at(0.0, 14.0), 13.0, cream)
}

pub fn paint_signs(brush: Brush, scene: Scene, camera: Camera) {
  for sheep in scene.sheep {
    if sheep.mood is :facing | :planted | :defiant {
      brush.write(
        sheep.ewe.label,
        camera.on_screen(sheep.position, height: 3.4) - at(0.0, 10.0),
        14.0,
        bad,
      )
    }
  }

  over_dog = camera.on_screen(scene.runner.position, height: 2.6) - at(0.0, 18.0)
  if sign_for(scene) is some((sign, color)) {
    brush.disc(over_dog, 14.0, cream)
    brush.disc(over_dog, 12.0, color)
    brush.write(sign, over_dog, 17.0, cream)
  }

  paint_news(brush, scene, camera)
}

// Left and right are her own, which is hard to picture when she's running toward the viewer.
pub fn paint_flank_hints(brush: Brush, scene: Scene, camera: Camera) {
  sight = scene.sight() else return
  place = scene.runner.position
  leftward = (place - sight.center).unit().turned() * (3.0 + 10.0 / camera.scale)
  brush.pen.global_alpha = 0.75
  brush.write("L", camera.on_screen(place + leftward), 12.0, cream)
  brush.write("R", camera.on_screen(place - leftward), 12.0, cream)
  brush.pen.global_alpha = 1.0
}

fn sign_for(scene: Scene) -> (Str, Str)? {
  if scene.is_about_to_rush() { return ("!", "#d8341c") }
  match scene.runner.move {
    :look_back | :hesitate => ("?", far_blue)
    :stare => ("…", "#94600a")
    else => none
  }
}

// What she has just learned floats up from where she learned it.
fn paint_news(brush: Brush, scene: Scene, camera: Camera) {
  for event in scene.events {
    age = F64(scene.tick - event.tick) * tick_seconds / seconds_shown
    if age >= 1.0 { continue }
    (words, color) = headline(event.what) else continue
    brush.pen.global_alpha = min(3.0 * (1.0 - age), 1.0)
    brush.write(words, camera.on_screen(event.place) + at(0.0, 34.0 - 22.0 * age), 17.0, color)
    brush.pen.global_alpha = 1.0
  }
}

fn headline(what: Happening) -> (Text, Str)? {
  match what {
    :learned(lesson) if lesson.amount < 0 => ("Wrong way: {signed(lesson.amount)} balance", bad)
    :learned(lesson) if lesson.amount == 0 => ("Enough {lesson.skill.name} for today", cream)
    :learned(lesson) => ("{signed(lesson.amount)} {lesson.skill.name}", good)
    :settled(verdict) => match verdict.outcome {
      :ewe_gave_way => ("{verdict.ewe.label} gives way: {signed(verdict.nerve)} nerve", good)
      :dog_backed_down => ("{verdict.ewe.label} will remember that", bad)
      :called_off => ("Called off", cream)
    }
    else => none
  }
}

// A map of the whole field in the corner, for when the pen is out of view.
pub fn paint_map(brush: Brush, scene: Scene, camera: Camera) {
  field = scene.field
  if field == :paddock { return }
  (corner, scale) = camera.corner_map(field)
  size = at(2.0 * field.half_width, field.length) * scale
  origin = corner + at(size.x / 2.0, 0.0)

  brush.box(corner - at(4.0, 10.0), size + at(8.0, 14.0), "rgb(255 252 240 / 0.92)", rounding: 6.0)
  brush.box(origin - at(5.0, 7.0), at(10.0, 7.0), "#c9a24e")
  brush.pen.save()
  brush.box(corner, size, "#7f93a3")
  brush.pen.clip()
  brush.disc(origin + post * scale, earshot * scale, "#8fb866")

  // The map's edge cuts off the animals too, except at the Open, where a lot that's in has to show
  // in the pen.
  cuts_off_animals = field != :open
  if not cuts_off_animals { brush.pen.restore() }
  paint_sheep_on_map(brush, scene, origin, scale)
  brush.disc(origin + scene.runner.position * scale, 3.0, "#1a191e")
  if cuts_off_animals { brush.pen.restore() }
}

fn paint_sheep_on_map(brush: Brush, scene: Scene, origin: Vector, scale: F64) {
  if scene.field == :open {
    paint_lots_on_map(brush, scene, origin, scale)
  } else {
    brush.ovals(scene.sheep.map(sheep => origin + sheep.position * scale), 2.2, 2.2, "white")
  }
}
