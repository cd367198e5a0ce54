// What the dog can see of her sheep.
import ./ewe { Ewe }
import ./field { Lot, gate, pen_half_width }
import ./sheep { Sheep }
import ./vector { Vector, at, center_of }

// Sheep who are this close to the hindmost count as one bunch with her.
const bunch_radius = 13.0

// She circles to her own left or right as she faces the sheep, so left is clockwise.
pub type Side = left | right

pub data Sight {
  // She has eyes for one lot at a time.
  lot: Lot = :first,
  // The middle of the bunch that she's working, and how far its outermost sheep is from there.
  center: Vector,
  spread: F64,
  // The direction from the bunch in which she has to stand, to push it toward the pen.
  behind: Vector,
  // How far she has to circle to get there, in radians, which is positive to her left.
  off_balance: F64,
  nearest: Ewe,
  gap: F64,
  flock_speed: F64,
}

// There's nothing to see once every sheep is in the pen.
pub fn look(from: Vector, flock: [Sheep]) -> Sight? {
  claim (result is none) == flock.all(sheep => sheep.is_penned())

  // She leaves the second lot until all of the first is in.
  claim if result is some(sight) {
    (sight.lot == :first) == any sheep in flock { sheep.lot == :first and not sheep.is_penned() }
  }

  is_first_out = flock.any(sheep => sheep.lot == :first and not sheep.is_penned())
  lot: Lot = if is_first_out { :first } else { :second }
  loose = flock.filter(sheep => sheep.lot == lot and not sheep.is_penned())
  hindmost = try loose.max_by(sheep => sheep.position.distance_to(gate))
  nearest = try loose.min_by(sheep => sheep.position.distance_to(from))
  bunch = loose.filter(sheep => sheep.position.distance_to(hindmost.position) <= bunch_radius)
  center = center_of(bunch.map(sheep => sheep.position))
  behind = (center - aim_from(center)).unit()
  Sight {
    lot,
    center,
    spread: bunch.map(sheep => sheep.position.distance_to(center)).max() else 0.0,
    behind,
    off_balance: (from - center).turn_to(behind),
    nearest: nearest.ewe,
    gap: nearest.position.distance_to(from),
    flock_speed: center_of(bunch.map(sheep => sheep.velocity)).length(),
  }
}

// In a standoff, she has eyes only for the one ewe.
pub fn Sight.fixed_on(self, sheep: Sheep, from: Vector) -> Sight {
  Sight {
    ..self,
    center: sheep.position,
    nearest: sheep.ewe,
    gap: sheep.position.distance_to(from),
  }
}

// Sheep who are off to one side have to be brought in front of the gate before they can go in.
fn aim_from(center: Vector) -> Vector {
  at(0.0, ((center.x.abs() - pen_half_width) * 1.5).clamp(-6.0, 4.0))
}

pub fn side_to_close(angle: F64) -> Side {
  if angle > 0.0 { :left } else { :right }
}
