// What part of the field is on the screen.
import ../rules/field { Field, gate, pen_depth, post }
import ../rules/scene { Scene }
import ../rules/sheep { places_of }
import ../rules/vector { Vector, at }

// The field is seen from above and in front, so a meter down it looks shorter than one across it.
pub const tilt = 0.76

// A rectangle of ground that has to be in view.
pub data Frame { low: Vector, high: Vector }

pub fn frame_round(places: [Vector], margin: F64) -> Frame {
  xs = places.map(place => place.x)
  ys = places.map(place => place.y)
  Frame {
    low: at(xs.min() else 0.0, ys.min() else 0.0) - at(margin, margin),
    high: at(xs.max() else 0.0, ys.max() else 0.0) + at(margin, margin),
  }
}

pub fn whole_field(field: Field) -> Frame {
  frame_round([at(-field.half_width, -pen_depth - 6.0), at(field.half_width, field.length)], 4.0)
}

// The dog and the lot that she's working, and the pen as well once they're near it.
pub fn the_action(scene: Scene) -> Frame {
  var places = places_of(scene.sight()?.lot else :first, scene.sheep)
  places.push(scene.runner.position)
  if places.any(place => place.y < 34.0) { places.extend([gate - at(0.0, pen_depth - 4.0), post]) }
  frame_round(places, 11.0)
}

pub fn Frame.blend(self, other: Frame, amount: F64) -> Frame {
  Frame { low: @low.blend(other.low, amount), high: @high.blend(other.high, amount) }
}

// `scale` is in pixels to a meter, and `size` is the canvas's, in pixels.
pub data Camera { center: Vector, scale: F64, size: Vector }

// Fits the frame in the canvas, above the `covered` pixels along its bottom.
pub fn Frame.fit(self, size: Vector, covered: F64 = 0.0) -> Camera {
  span = @high - @low
  hidden = min(covered, size.y / 3.0)
  scale = min(min(size.x / span.x, (size.y - hidden) / (span.y * tilt)), 18.0)
  Camera { center: @low.blend(@high, 0.5) + at(0.0, hidden / 2.0 / scale / tilt), scale, size }
}

pub fn Camera.on_screen(self, place: Vector, height: F64 = 0.0) -> Vector {
  @size / 2.0 + (upright(place - @center) - at(0.0, height)) * @scale
}

pub fn Camera.can_see(self, place: Vector, radius: F64) -> Bool {
  offset = upright(place - @center)
  offset.x.abs() < @size.x / 2.0 / @scale + radius
    and offset.y.abs() < @size.y / 2.0 / @scale + radius
}

// The corner map's top left, and its pixels to a meter. On a small screen, two lots need a bigger
// map than one does.
pub fn Camera.corner_map(self, field: Field) -> (Vector, F64) {
  scale = (@size.y / 6.0).clamp(if field == :open { 75.0 } else { 0.0 }, 110.0) / field.length
  top = if @size.x < 520.0 { 62.0 } else { 22.0 }
  (at(@size.x - 2.0 * field.half_width * scale - 16.0, top), scale)
}

// Where something that stands at this place is drawn, in meters.
pub fn upright(place: Vector) -> Vector { at(place.x, place.y * tilt) }

test "both corners of a frame are on the screen, whatever its shape" {
  size = each(at(390.0, 700.0), at(1400.0, 500.0))
  frame = whole_field(each(Field.all))
  for corner in [frame.low, frame.high] {
    point = frame.fit(size).on_screen(corner)
    expect -0.01 < point.x < size.x + 0.01 and -0.01 < point.y < size.y + 0.01
  }
}
