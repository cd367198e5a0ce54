// Where the stones, tufts and trees of a field are. It's worked out once, and is the same each
// time.
import random { Rng }
import ../rules/field { Field, pen_depth, pen_half_width }
import ../rules/vector { Vector, at }

// How far the countryside is filled in, beyond the walls.
const surround = 60.0

pub data Landscape {
  field: Field,
  stones: List<Vector>,
  patches: List<Vector>,
  tufts: List<Vector>,
  flowers: List<Vector>,
  trees: List<Vector>,
}

pub fn Landscape.new(field: Field) -> Landscape {
  // The Open is on the same ground as the trial.
  var dice = random.new(Int(if field == :open { Field.trial } else { field }))
  area = (field.half_width * field.length).to_int_clamped(0, 10_000)
  Landscape {
    field,
    stones: stones_along(outline_of(field), edit dice),
    patches: scatter(field, area / 70, -5.0, edit dice),
    tufts: scatter(field, 350 + area / 9, 28.0, edit dice),
    flowers: scatter(field, area / 24, -1.0, edit dice),
    trees: scatter(field, 260, surround, edit dice)
      .filter(place => has_room_for_tree(field, place)),
  }
}

// The corners of the wall, all the way round the field and its pen.
pub fn outline_of(field: Field) -> List<Vector> {
  (side, end) = (field.half_width, field.length)
  [
    at(pen_half_width, 0.0),
    at(side, 0.0),
    at(side, end),
    at(-side, end),
    at(-side, 0.0),
    at(-pen_half_width, 0.0),
    at(-pen_half_width, -pen_depth),
    at(pen_half_width, -pen_depth),
    at(pen_half_width, 0.0),
  ]
}

fn stones_along(corners: [Vector], edit dice: Rng) -> List<Vector> {
  var stones = List<Vector>()
  for i in 1..corners.size {
    count = (corners[i - 1].distance_to(corners[i]) / 0.95).to_int_clamped(1, 1_000)
    for step in 0..count {
      jitter = at(dice.float() - 0.5, dice.float() - 0.5) * 0.3
      stones.push(corners[i - 1].blend(corners[i], F64(step) / F64(count)) + jitter)
    }
  }

  stones
}

fn scatter(field: Field, count: Size, margin: F64, edit dice: Rng) -> List<Vector> {
  List.filled_by(count, _ => {
    across = (2.0 * dice.float() - 1.0) * (field.half_width + margin)
    at(across, dice.float() * (field.length + 2.0 * margin) - margin)
  })
}

// Trees keep clear of the field, of the yard above it, and of the view over the bottom wall.
fn has_room_for_tree(field: Field, place: Vector) -> Bool {
  is_beside = place.x.abs() > field.half_width + 5.0
  is_beside or place.y > field.length + 12.0 or place.y < -23.0
}
