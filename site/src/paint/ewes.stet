// How each ewe looks.
import math { pi }
import ../rules/ewe { Ewe }
import ../rules/sheep { Sheep }
import ./brush { Brush }
import ./figure { Figure }

// `mark` is the dab of dye on her back.
table Look | wool: Str | shade: Str | face: Str | mark: Str | size: F64 | has_horns: Bool {
  clover   | "#fffdf6" | "#e9e1cf"  | "#e3bfa4" | "#59b36a" | 0.92      | false
  button   | "#fffaf0" | "#e6dcc6"  | "#3d3835" | "#f0c02e" | 0.96      | false
  pansy    | "#fbf3e2" | "#e0d3b8"  | "#b98d63" | "#a073d6" | 1.02      | false
  mabel    | "#f6ecd6" | "#dbccad"  | "#9b9187" | "#f08fb0" | 1.14      | false
  thistle  | "#b9b8b6" | "#979695"  | "#f4efe4" | "#3f9fd0" | 1.04      | false
  agnes    | "#f7f0df" | "#dbcfb6"  | "#34302e" | "#f08a36" | 1.1       | true
  bramble  | "#7a5d49" | "#5c4435"  | "#33271f" | "#4fd0c0" | 1.12      | true
  duchess  | "#f1e7cf" | "#d2c2a0"  | "#242120" | "#d63c3c" | 1.26      | true
}

fn look_of(ewe: Ewe) -> Look { Look.from_name(ewe.name) else panic("every ewe has a look") }

// `clock` is in seconds, and moves whatever doesn't depend on her walking.
pub fn paint_sheep(brush: Brush, sheep: Sheep, clock: F64, can_graze: Bool = true) {
  look = look_of(sheep.ewe)
  pace = min(sheep.velocity.length() / 1.5, 1.0)
  is_bristling = sheep.mood is :facing | :planted
  appetite = ((clock * 0.7 + F64(Int(sheep.ewe)) * 2.1).sin() * 3.0 + 1.0).clamp(0.0, 1.0)
  grazing = if can_graze and sheep.mood == :calm { appetite * (1.0 - pace) } else { 0.0 }
  stamp = if is_bristling { max((clock * 9.0).sin(), 0.0) * 0.45 } else { 0.0 }
  bounce = (sheep.stride * 3.0).sin().abs() * 0.1 * pace

  var figure = Figure(sheep.position, sheep.heading, 1.12 * look.size)
  add_legs(edit figure, look, sheep.stride, pace, stamp)
  add_fleece(edit figure, look, 1.2 + bounce)
  add_head(
    edit figure,
    look,
    1.25 + 0.2 * grazing,
    (if is_bristling { 1.85 } else { 1.6 }) - 1.0 * grazing + bounce,
  )
  figure.paint_shadow(brush, 0.55, 0.8)
  figure.paint(brush)
}

fn add_legs(edit figure: Figure, look: Look, stride: F64, pace: F64, stamp: F64) {
  for (forward, side, phase) in [
    (0.55, 0.35, 0.0),
    (0.55, -0.35, pi),
    (-0.55, 0.35, pi),
    (-0.55, -0.35, 0.0),
  ] {
    lift = if forward > 0.0 and side > 0.0 { stamp } else { 0.0 }
    swing = (stride * 3.0 + phase).sin() * 0.32 * pace + lift * 0.6
    figure.rod((forward, side, 0.65), (forward + swing, side, 0.05 + lift), 0.11, look.face)
  }
}

fn add_fleece(edit figure: Figure, look: Look, height: F64) {
  for i in 0..8 {
    angle = F64(i) * pi / 4.0
    figure.ball((0.68 * angle.cos(), 0.4 * angle.sin(), height - 0.12), 0.48, look.shade)
  }

  for i in 0..6 {
    angle = F64(i) * pi / 3.0
    figure.ball((0.55 * angle.cos(), 0.3 * angle.sin(), height + 0.25), 0.45, look.wool)
  }

  figure.ball((-1.2, 0.0, height), 0.2, look.wool)
  figure.ball((-0.3, 0.0, height + 0.68), 0.2, look.mark)
}

fn add_head(edit figure: Figure, look: Look, forward: F64, height: F64) {
  figure.rod((forward, 0.0, height), (forward + 0.3, 0.0, height - 0.16), 0.29, look.face)
  figure.ball((forward - 0.08, 0.0, height + 0.32), 0.22, look.wool)
  for side in [-1.0, 1.0] {
    figure.rod(
      (forward - 0.1, 0.3 * side, height + 0.05),
      (forward - 0.18, 0.6 * side, height),
      0.095,
      look.face,
    )
    figure.ball((forward + 0.24, 0.19 * side, height + 0.1), 0.075, "#fff6dc")
    figure.ball((forward + 0.27, 0.2 * side, height + 0.11), 0.042, "#15120f")
    if look.has_horns { add_horn(edit figure, forward, side, height) }
  }
}

// A horn curls up, back and round her ear.
fn add_horn(edit figure: Figure, forward: F64, side: F64, height: F64) {
  curl = List.filled_by(6, i => {
    turn = 1.2 + F64(i) * 0.85
    (
      forward - 0.1 + 0.27 * turn.cos(),
      (0.2 + 0.075 * F64(i)) * side,
      height + 0.14 + 0.27 * turn.sin(),
    )
  })

  for i in 1..curl.size {
    figure.rod(curl[i - 1], curl[i], 0.125 - 0.012 * F64(i), "#cfa55a")
  }
}
