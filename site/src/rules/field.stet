// The fields. Each is a walled rectangle, with the pen let into the middle of its top wall and the
// handler standing beside the gate.
import json { Json }
import ./ewe { Ewe }
import ./vector { Vector, at }

pub const pen_half_width = 6.0
pub const pen_depth = 10.0
pub const gate = Vector { x: 0.0, y: 0.0 }
pub const post = Vector { x: 12.5, y: 8.0 }
pub const earshot = 50.0

// Half the length of a sheep, which is how far an animal's middle stays from any wall.
pub const body_radius = 1.2

// `draw` is how hard the sheep pull to one side, and `lessons` is the most that whistles can add to
// a skill in one outing. The Open is run on the trial ground, with a clock of its own.
pub table Field | label: Str | half_width: F64 | length: F64 | draw: F64 | seconds: Int
    | lessons: Int {
  paddock | "Paddock"      | 25.0 | 43.0  | 0.5  | 75  | 20
  orchard | "Orchard"      | 36.0 | 72.0  | -0.7 | 90  | 16
  tarn    | "Tarn"         | 44.0 | 92.0  | 0.7  | 110 | 12
  fell    | "High fell"    | 50.0 | 122.0 | -0.6 | 130 | 8
  trial   | "Trial ground" | 52.0 | 134.0 | 0.6  | 150 | 0
  open    | "Trial ground" | 52.0 | 134.0 | 0.6  | 300 | 0
}

pub Field is Json

pub const practice_fields: List<Field> = [:paddock, :orchard, :tarn, :fell]

// A contest is the pup's trial or the Open. Any other outing is a practice.
pub fn Field.is_contest(self) -> Bool { self is :trial | :open }

// The sheep that graze together, in the order that they're fetched. Only the Open has a second lot.
pub table Lot | label: Str {
  first       | "Lot 1"
  second      | "Lot 2"
}

pub table lot_of(ewe: Ewe, field: Field) -> Lot {
  :button or :mabel or :agnes or :duchess | :open => :second
  _                                       | _     => :first
}

pub type Feature = tree | boulder | pond

pub data Obstacle { feature: Feature, center: Vector, radius: F64 }

fn tree(x: F64, y: F64) -> Obstacle { Obstacle { feature: :tree, center: at(x, y), radius: 0.8 } }

fn boulder(x: F64, y: F64, radius: F64) -> Obstacle {
  Obstacle { feature: :boulder, center: at(x, y), radius }
}

pub fn Field.obstacles(self) -> List<Obstacle> {
  match self {
    :paddock | :trial | :open => []
    :orchard => [
      tree(-22.0, 18.0), tree(23.0, 22.0), tree(-9.0, 31.0), tree(12.0, 38.0), tree(-24.0, 45.0),
      tree(26.0, 53.0),
    ]
    :tarn => [
      Obstacle { feature: :pond, center: at(-12.0, 42.0), radius: 9.0 },
      tree(27.0, 30.0),
      tree(-30.0, 68.0),
    ]
    :fell => [
      boulder(-20.0, 34.0, 2.2), boulder(13.0, 52.0, 2.8), boulder(-8.0, 76.0, 2.4),
      boulder(28.0, 88.0, 1.8), boulder(-31.0, 97.0, 2.8),
    ]
  }
}

// Where the sheep are grazing when the dog is sent.
pub fn Field.grazing(self, lot: Lot = :first) -> Vector {
  if self != :open { return at(0.0, @length * 0.88 - 9.0) }
  at(if lot == :first { -31.0 } else { 31.0 }, 100.0)
}

pub fn is_in_earshot(place: Vector) -> Bool {
  // A whistle carries fifty meters from the handler's post, in every direction.
  claim if place.x.abs() <= 200.0 and place.y.abs() <= 200.0 {
    (across, down) = (place.x - 12.5, place.y - 8.0)
    squared = across * across + down * down
    if result { squared <= 50.01 * 50.01 } else { squared >= 49.99 * 49.99 }
  }

  place.distance_to(post) <= earshot
}

// A sheep is inside once the whole of her is past the gate.
pub fn is_in_pen(place: Vector) -> Bool {
  // The figures are written out, so that a slip in a constant can't change the claims as well.
  claim if result { -6.0 <= place.x <= 6.0 and -10.0 <= place.y <= -1.2 }

  // Wherever a sheep can stand with the whole of her past the gate, she counts.
  claim every field: Field {
    if field.is_within_walls(place) and place.y <= -1.2 { result }
  }

  claim if -4.8 <= place.x <= 4.8 and -8.8 <= place.y <= -1.2 { result }

  -pen_half_width <= place.x <= pen_half_width and -pen_depth <= place.y <= -body_radius
}

pub fn Field.is_within_walls(self, place: Vector) -> Bool {
  is_in_field =
    place.x.abs() <= @half_width - body_radius and body_radius <= place.y <= @length - body_radius
  is_past_gate = place.x.abs() <= pen_half_width - body_radius
    and body_radius - pen_depth <= place.y <= body_radius
  is_in_field or is_past_gate
}

// The nearest place that's in the field itself, and at least `margin` from its walls.
pub fn Field.nearest_inside(self, place: Vector, margin: F64) -> Vector {
  at(
    place.x.clamp(margin - @half_width, @half_width - margin),
    place.y.clamp(margin, @length - margin),
  )
}

// Where an animal ends up if she takes this step. She slides along whatever is in her way.
pub fn Field.step(self, from: Vector, by: Vector) -> Vector {
  claim if @is_within_walls(from) { @is_within_walls(result) }

  to = @clear_of_obstacles(from + by)
  if @is_within_walls(to) { return to }
  if @is_within_walls(at(to.x, from.y)) { return at(to.x, from.y) }
  if @is_within_walls(at(from.x, to.y)) { return at(from.x, to.y) }
  from
}

fn Field.clear_of_obstacles(self, place: Vector) -> Vector {
  for obstacle in @obstacles() {
    reach = obstacle.radius + body_radius
    if place.distance_to(obstacle.center) < reach {
      return obstacle.center + (place - obstacle.center).unit() * reach
    }
  }

  place
}

// Bends a velocity so that it goes round an obstacle that's just ahead, at the same speed.
pub fn Field.steer_round(self, place: Vector, velocity: Vector) -> Vector {
  for obstacle in @obstacles() {
    ahead = obstacle.center - place
    gap = ahead.length() - obstacle.radius - body_radius
    if gap > 3.0 or ahead.dot(velocity) <= 0.0 { continue }
    sideways = ahead.unit().turned() * (if ahead.turn_to(velocity) >= 0.0 { 1.0 } else { -1.0 })
    return velocity.unit().blend(sideways, 1.0 - max(gap, 0.0) / 3.0).unit() * velocity.length()
  }

  velocity
}
