// The dog's body in the field, which carries out a move whoever chose it.
import math { pi }
import ./dog { Dog, share }
import ./field { Field, body_radius, post }
import ./mind { Move, berth }
import ./sheep { Threat, turned_toward }
import ./sight { Side, Sight }
import ./ticks { tick_seconds }
import ./vector { Vector, toward_angle }

pub data Runner {
  position: Vector,
  velocity: Vector = Vector {},
  heading: Vector = Vector { y: 1.0 },
  stride: F64 = 0.0,
  move: Move = :wait,
}

pub fn Runner.threat(self, dog: Dog) -> Threat {
  reach = match @move {
    :wait | :lie_down | :look_back | :hesitate | :retreat => 6.0
    :flank(_) => 10.0
    :stare => 7.5
    :face => 10.5
    :walk_up | :itch => 10.5 + 2.0 * share(dog.instincts.eye)
    :rush => 15.0
  }

  Threat { position: @position, reach }
}

pub fn Runner.make(edit self, move: Move, dog: Dog, sight: Sight, field: Field) {
  @move = move
  wanted = field.steer_round(@position, @wish(dog, sight, field))
  stepped = field.step(@position, @velocity.blend(wanted, 0.22) * tick_seconds)

  // She never follows the sheep into the pen.
  next = field.nearest_inside(stepped, body_radius)
  @velocity = (next - @position) / tick_seconds
  @stride += next.distance_to(@position)
  @position = next

  looking = if move == :look_back {
    post - next
  } else if @velocity.length() > 2.0 {
    @velocity
  } else {
    sight.center - next
  }

  @heading = turned_toward(@heading, looking, 0.3)
}

fn Runner.wish(self, dog: Dog, sight: Sight, field: Field) -> Vector {
  inward = (sight.center - @position).unit()
  match @move {
    :flank(side) =>
      @flank_direction(side, dog, sight, field) * (if sight.gap > 25.0 { 13.0 } else { 10.0 })
    :walk_up => inward * walking_pace(dog, sight)
    :itch => inward * 1.5
    :rush => if @move_is_committed() { @velocity.unit() * 12.0 } else { inward * 12.0 }
    :retreat => inward * -4.5
    :hesitate => inward * -0.8
    :wait | :stare | :face | :look_back | :lie_down => Vector {}
  }
}

// Once a rush is up to speed, it carries her straight through the sheep.
fn Runner.move_is_committed(self) -> Bool { @velocity.length() > 9.0 }

fn walking_pace(dog: Dog, sight: Sight) -> F64 {
  pace = 3.0 + 0.9 * share(dog.instincts.rush)
  if sight.gap < 4.0 { pace * 0.3 } else { pace + ((sight.gap - 11.0) * 0.9).clamp(0.0, 7.0) }
}

// She heads for the edge of a circle round the sheep, and cuts inside it where a wall is in the
// way.
fn Runner.flank_direction(self, side: Side, dog: Dog, sight: Sight, field: Field) -> Vector {
  inward = sight.center - @position
  closeness = (sight.spread + berth(dog)) / max(inward.length(), 0.1)
  var swing = if closeness < 1.0 {
    closeness.asin() + 0.4 * share(dog.instincts.width) * (1.0 - closeness)
  } else {
    pi / 2.0 + min(closeness - 1.0, 0.35)
  }

  turn = if side == :left { -1.0 } else { 1.0 }
  loop {
    direction = toward_angle(inward.angle() + turn * swing)
    ahead = @position + direction * 3.0
    if swing <= 0.0 or field.nearest_inside(ahead, body_radius) == ahead { return direction }
    swing -= 0.2
  }
}
