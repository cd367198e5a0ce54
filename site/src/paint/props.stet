// The things that stand up from the ground, apart from the animals.
import math { pi }
import ../rules/field { pen_half_width }
import ../rules/vector { Vector, at, toward_angle }
import ./brush { Brush, cream, shadow }
import ./camera { upright }
import ./figure { Figure }
import ./season { Season }

const timber = "#7a5636"

pub fn paint_tree(brush: Brush, place: Vector, season: Season) {
  foot = upright(place)
  size = 1.0 + 0.2 * (place.x * 7.0).sin()
  brush.oval(foot + at(1.2, 0.3), 3.3 * size, 1.5 * size, shadow)
  brush.line([foot, foot - at(0.0, 3.0)], 0.85, "#5d4430")

  boughs = [at(-1.8, -4.2), at(1.8, -4.3), at(0.0, -3.9), at(-0.9, -6.0), at(1.1, -5.8)]
  brush.ovals(boughs.map(bough => foot + bough * size), 1.9 * size, 1.7 * size, season.leaves)
  sunlit = [at(-2.0, -4.9), at(-0.9, -6.5), at(0.8, -6.2), at(-0.2, -5.0)]
  brush.ovals(sunlit.map(bough => foot + bough * size), 1.05 * size, 0.85 * size, season.light)
}

pub fn paint_boulder(brush: Brush, place: Vector, radius: F64) {
  foot = upright(place)
  brush.oval(foot + at(0.5, 0.2), radius * 1.1, radius * 0.65, shadow)
  edge = [
    at(-1.0, 0.2), at(-0.85, -0.55), at(-0.25, -1.0), at(0.6, -0.8), at(1.0, 0.1), at(0.3, 0.55),
    at(-0.5, 0.5),
  ]
  brush.shape(edge.map(corner => foot + corner * radius), "#85877f")
  top = [at(-0.85, -0.55), at(-0.25, -1.0), at(0.6, -0.8), at(0.35, -0.25), at(-0.45, -0.15)]
  brush.shape(top.map(corner => foot + corner * radius), "#b4b5a9")
}

// The two halves of the gate stand open into the field, until `shut` goes from 0 to 1.
pub fn paint_gate(brush: Brush, shut: F64) {
  for side in [-1.0, 1.0] {
    hinge = at(side * pen_half_width, 0.3)
    swing = toward_angle(0.22 * pi + 0.78 * pi * shut)
    (near, far) = (upright(hinge), upright(hinge + at(swing.x * side, swing.y) * 5.9))
    brush.line([near + at(0.3, 0.2), far + at(0.3, 0.2)], 0.4, shadow)
    for height in [0.4, 0.95, 1.5] {
      brush.line([near - at(0.0, height), far - at(0.0, height)], 0.22, "#b98a55")
    }

    brush.line([near - at(0.0, 0.4), far - at(0.0, 1.5)], 0.18, timber)
    brush.line([far, far - at(0.0, 1.7)], 0.3, timber)
    brush.line([near, near - at(0.0, 2.1)], 0.5, timber)
  }
}

pub fn paint_person(brush: Brush, place: Vector, facing: Vector, coat: Str, has_crook: Bool) {
  var figure = Figure(place, facing, 1.2)
  for side in [-1.0, 1.0] {
    figure.rod((0.0, 0.22 * side, 1.0), (0.05, 0.24 * side, 0.1), 0.19, "#36422f")
    figure.rod((0.0, 0.5 * side, 2.15), (0.25, 0.62 * side, 1.45), 0.16, coat)
  }

  figure.rod((0.0, 0.0, 1.35), (0.0, 0.0, 2.05), 0.47, coat)
  figure.ball((0.15, 0.0, 2.8), 0.38, "#eec39e")
  figure.rod((-0.2, 0.0, 3.12), (0.0, 0.0, 3.2), 0.29, "#6a6250")
  if has_crook {
    figure.rod((0.4, 0.8, 0.0), (0.4, 0.8, 3.1), 0.06, "#caa066")
    figure.rod((0.4, 0.8, 3.1), (0.4, 1.0, 3.35), 0.06, "#caa066")
    figure.rod((0.4, 1.0, 3.35), (0.4, 1.2, 3.05), 0.06, "#caa066")
  }

  figure.paint_shadow(brush, 0.1, 0.6)
  figure.paint(brush)
}

pub fn paint_farmhouse(brush: Brush, place: Vector) {
  foot = upright(place)
  brush.box(foot + at(-6.0, -0.6), at(14.5, 1.6), shadow, rounding: 0.8)
  brush.box(foot + at(-7.0, -4.4), at(14.0, 4.4), "#f3ead8")
  brush.box(foot + at(3.6, -9.2), at(1.4, 2.6), "#8d8e84")
  roof = [at(-7.7, -4.2), at(-6.4, -7.8), at(6.4, -7.8), at(7.7, -4.2)]
  brush.shape(roof.map(corner => foot + corner), "#59636e")
  brush.box(foot + at(-0.9, -3.0), at(1.8, 3.0), "#a63d32", rounding: 0.2)
  for across in [-5.2, 3.0] {
    brush.box(foot + at(across, -3.2), at(2.2, 1.7), "#4b5560", rounding: 0.15)
    brush.box(foot + at(across + 0.2, -3.0), at(1.8, 1.3), "#ffd985")
  }
}

const festive = ["#c8452f", "#3f6fa8", "#e6b23a", "#4f8a58", "#8b5a9b"]

// On trial day there's a tent, a line of people along the wall, and bunting over their heads.
pub fn paint_crowd(brush: Brush, clock: F64, is_cheering: Bool) {
  foot = upright(at(-24.0, -8.0))
  brush.box(foot + at(-8.0, -3.6), at(16.0, 3.6), "#efe6d2")
  brush.shape(
    [foot + at(-9.0, -3.5), foot + at(-5.0, -7.5), foot + at(5.0, -7.5), foot + at(9.0, -3.5)],
    cream,
  )
  brush.shape([foot + at(-1.8, 0.0), foot + at(0.0, -3.4), foot + at(1.8, 0.0)], "#6b5d48")

  for side in [-1.0, 1.0] {
    for i in 0..10 {
      hop = if is_cheering { (clock * 7.0 + F64(i)).sin().abs() * 0.7 } else { 0.0 }
      place = at(side * (9.5 + F64(i) * 2.9), -2.6 - (F64(i) * 2.3).sin().abs() * 1.4 - hop)
      paint_person(brush, place, at(0.0, 1.0), festive[(i * 3) % festive.size], has_crook: false)
    }

    for i in 0..=26 {
      hook = at(side * (8.0 + F64(i) * 1.2), -10.2 + (F64(i) * pi / 6.5).sin().abs() * 0.9)
      brush.line([hook - at(0.6, 0.0), hook + at(0.6, 0.0)], 0.08, cream)
      if i % 26 == 0 { brush.line([hook, at(hook.x, -4.5)], 0.16, timber) }
      flutter = (clock * 3.0 + F64(i)).sin() * 0.15
      brush.shape(
        [hook - at(0.5, 0.0), hook + at(0.5, 0.0), hook + at(flutter, 1.1)],
        festive[i % festive.size],
      )
    }
  }
}
