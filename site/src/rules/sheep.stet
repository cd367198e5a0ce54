// How a sheep moves: away from the dog, toward the others, and clear of the walls.
import math { tau }
import random { Rng }
import ./dog { share }
import ./ewe { Ewe }
import ./field { Field, Lot, gate, is_in_pen, lot_of, pen_depth, pen_half_width }
import ./standoff { Outcome }
import ./ticks { tick_seconds, ticks_in }
import ./vector { Vector, at, center_of, toward_angle }

const top_speed = 7.0
const neighborhood = 9.0

pub type Mood = calm | facing | planted | defiant | hurrying

pub data Sheep {
  ewe: Ewe,
  lot: Lot = :first,
  // At the Open, she grazes round this spot until the dog disturbs her lot.
  pitch: Vector? = none,
  position: Vector,
  velocity: Vector = Vector {},
  heading: Vector = Vector { x: 1.0 },
  // How far she has walked, which times her legs.
  stride: F64 = 0.0,
  wander: Vector = Vector {},
  mood: Mood = :calm,
  mood_ticks: Int = 0,
  // She puts up with being driven until she's this near to the gate.
  turns_within: F64 = 0.0,
  // She starts no standoff until this has run out.
  truce_ticks: Int = 0,
  // She stops for the day once she has given way, or has made her point twice.
  stands_left: Int = 2,
}

// The dog as a sheep sees her: where she is, and from how far off she's frightening.
pub data Threat { position: Vector, reach: F64 }

pub fn Sheep.is_penned(self) -> Bool { is_in_pen(@position) }

pub fn Sheep.set_mood(edit self, mood: Mood, seconds: F64) {
  @mood = mood
  @mood_ticks = ticks_in(seconds)
}

pub fn Sheep.is_ready_to_turn(self, dog_at: Vector) -> Bool {
  @mood == :calm
    and @truce_ticks == 0
    and @stands_left > 0
    and @position.y > 3.0
    and @position.distance_to(gate) < @turns_within
    and @position.distance_to(dog_at) < 17.0
}

pub fn Sheep.leave_standoff(edit self, outcome: Outcome) {
  match outcome {
    :ewe_gave_way => {
      @stands_left = 0
      @set_mood(:hurrying, 1.6)
    }
    :dog_backed_down => {
      @stands_left -= 1
      @truce_ticks = ticks_in(16.0)
      @set_mood(:defiant, 6.0)
    }
    :called_off => {
      @truce_ticks = ticks_in(7.0)
      @set_mood(:planted, 4.0)
    }
  }
}

pub spec fn are_same_ewes(a: [Sheep], b: [Sheep]) -> Bool {
  a.size == b.size and every i in 0..a.size { a[i].ewe == b[i].ewe }
}

// Each lot starts in a loose spiral, so that no sheep overlaps another.
pub fn turn_out(ewes: [Ewe], field: Field, edit dice: Rng) -> List<Sheep> {
  claim result.map(sheep => sheep.ewe) == ewes

  // Two lots leave less room to either side.
  shift =
    at((dice.float() - 0.5) * field.half_width * (if field == :open { 0.1 } else { 0.6 }), 0.0)
  var flock = List<Sheep>()
  for ewe in ewes {
    lot = lot_of(ewe, field)
    center = field.grazing(lot: lot) + shift
    pitch = if field == :open { some(center) } else { none }
    i = flock.count(sheep => sheep.lot == lot)
    position = center + toward_angle(F64(i) * 2.4) * (2.3 * (F64(i) + 0.5).sqrt())
    heading = toward_angle(dice.float() * tau)
    turns_within = center.length() * (0.3 + 0.85 * share(ewe.stubbornness) + 0.3 * dice.float())
    flock.push(Sheep { ewe, lot, pitch, position, heading, turns_within })
  }

  flock
}

pub fn move_flock(edit flock: [Sheep], field: Field, threat: Threat, edit dice: Rng) {
  claim are_same_ewes(flock, old flock)

  places = flock.map(sheep => sheep.position)
  (first, second) = (places_of(:first, flock), places_of(:second, flock))
  for edit sheep in flock {
    mates = if sheep.lot == :first { first[..] } else { second[..] }
    if sheep.pitch is not none and mates.any(place => fear_at(place, threat) > 0.0) {
      sheep.pitch = none
    }

    sheep.pass_time(edit dice)
    sheep.walk(sheep.wish(field, threat, places, mates), field, threat)
  }
}

pub fn places_of(lot: Lot, flock: [Sheep]) -> List<Vector> {
  flock.filter_map(sheep => if sheep.lot == lot { sheep.position } else { none })
}

fn fear_at(place: Vector, threat: Threat) -> F64 {
  (1.0 - place.distance_to(threat.position) / threat.reach).clamp(0.0, 1.0)
}

fn Sheep.pass_time(edit self, edit dice: Rng) {
  @truce_ticks = max(@truce_ticks - 1, 0)
  @mood_ticks = max(@mood_ticks - 1, 0)
  if @mood_ticks == 0 and @mood != :facing { @mood = :calm }
  if dice.chance(0.4 * tick_seconds) {
    @wander = if dice.chance(0.5) { Vector {} } else { toward_angle(dice.float() * tau) * 0.6 }
  }
}

// The velocity that she'd like to have. She makes room for any sheep, but keeps with her own lot.
fn Sheep.wish(self, field: Field, threat: Threat, places: [Vector], mates: [Vector]) -> Vector {
  room = @wish_for_room(places)
  if @is_past_gate() {
    return room + at(0.0, (2.0 - pen_depth - @position.y) * 0.45)
  }

  away = (@position - threat.position).unit()
  own_wish = match @mood {
    :facing => return away * -((@position.distance_to(threat.position) - 5.2) * 2.0).clamp(0.0, 3.5)
    :planted => return Vector {}
    :defiant => (field.grazing(lot: @lot) - @position).limited_to(2.4)
    :hurrying => away * 2.5 + (gate - @position).unit() * 2.0
    :calm => @wish_when_calm(field, threat, mates)
  }

  own_wish + room + @wish_near_walls(field)
}

fn Sheep.wish_when_calm(self, field: Field, threat: Threat, places: [Vector]) -> Vector {
  neighbors = places.filter(place => place.distance_to(@position) < neighborhood)

  // Fright is catching, and a bunch runs mostly as one. Stubborn ewes hang back in it.
  caught = neighbors.map(place => fear_at(place, threat)).max() else 0.0
  fear = 0.35 * fear_at(@position, threat) + 0.65 * caught
  away = (center_of(neighbors).blend(@position, 0.4) - threat.position).unit()
  flight = away * (fear * (13.0 - F64(@ewe.stubbornness) / 40.0))

  to_others = center_of(places) - @position
  company = to_others.unit() * ((to_others.length() - 2.0) * 0.6).clamp(0.0, 1.4 + 2.5 * fear)
  alarm = min(fear * 5.0, 1.0)
  wish = flight + company + @wander.blend(at(field.draw, 0.0), alarm)
  if @pitch is some(pitch) { wish + (pitch - center_of(places)) * 0.3 } else { wish }
}

// She keeps off the walls, which leads her along the top one toward the gap in it.
fn Sheep.wish_near_walls(self, field: Field) -> Vector {
  push = (field.nearest_inside(@position, 6.0) - @position) * 0.7
  if push.y <= 0.0 { return push }
  aside = ((@position.x.abs() - pen_half_width + 2.0) / 8.0).clamp(0.0, 1.0)
  at(push.x - @position.x.sign() * push.y * min(aside * 3.0, 0.6), push.y * max(aside, 0.2))
}

fn Sheep.wish_for_room(self, places: [Vector]) -> Vector {
  elbow_room = if @is_past_gate() { 2.9 } else { 3.5 }
  var push = Vector {}
  for other in places {
    apart = @position - other
    push += apart.unit() * (max(elbow_room - apart.length(), 0.0) * 3.5)
  }

  push
}

fn Sheep.is_past_gate(self) -> Bool { @position.y < 0.5 }

fn Sheep.walk(edit self, wish: Vector, field: Field, threat: Threat) {
  wanted = field.steer_round(@position, wish.limited_to(top_speed))
  next = field.step(@position, @velocity.blend(wanted, 0.14) * tick_seconds)
  @velocity = (next - @position) / tick_seconds
  @stride += next.distance_to(@position)
  @position = next

  if @mood is :facing | :planted {
    @heading = turned_toward(@heading, threat.position - @position, 0.25)
  } else if @velocity.length() > 0.35 {
    @heading = turned_toward(@heading, @velocity, 0.14)
  }
}

pub fn turned_toward(heading: Vector, goal: Vector, most: F64) -> Vector {
  toward_angle(heading.angle() + heading.turn_to(goal).clamp(-most, most))
}
