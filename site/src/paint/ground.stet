// The flat things: grass, water and the walls.
import browser
import ../rules/field { Obstacle, pen_depth, pen_half_width }
import ../rules/vector { Vector, at }
import ./brush { Brush, shadow }
import ./camera { Camera, tilt, upright }
import ./landscape { Landscape, outline_of }
import ./season { Season }

fn in_view(places: [Vector], camera: Camera, radius: F64) -> List<Vector> {
  places.filter(place => camera.can_see(place, radius)).map(upright)
}

pub fn paint_ground(brush: Brush, land: Landscape, season: Season, camera: Camera, clock: F64) {
  brush.shape(outline_of(land.field).map(upright), season.grass)
  brush.ovals(in_view(land.patches, camera, 5.0), 4.6, 2.2, season.patch)
  paint_tufts(brush, in_view(land.tufts, camera, 1.0), season, clock)
  brush.ovals(in_view(land.flowers, camera, 1.0), 0.17, 0.15, season.flower)

  paint_pen_floor(brush)
  for obstacle in land.field.obstacles() {
    if obstacle.feature == :pond { paint_pond(brush, obstacle, clock) }
  }

  paint_walls(brush, land, camera)
}

fn paint_tufts(brush: Brush, tufts: [Vector], season: Season, clock: F64) {
  brush.pen.begin_path()
  for tuft in tufts {
    sway = (clock * 1.6 + tuft.x * 0.25).sin() * 0.12
    brush.pen.move_to(tuft.x - 0.3 + sway, tuft.y - 0.5)
    brush.pen.line_to(tuft.x, tuft.y)
    brush.pen.line_to(tuft.x + 0.25 + sway, tuft.y - 0.65)
  }

  brush.stroke(0.14, season.tuft)
}

// The pen is bedded with straw, and the way into it is worn bare.
fn paint_pen_floor(brush: Brush) {
  brush.oval(at(0.0, 0.6), pen_half_width + 0.4, 3.2, "rgb(206 180 115 / 0.6)")
  size = at(2.0 * pen_half_width, pen_depth * tilt)
  brush.box(upright(at(-pen_half_width, -pen_depth)), size, "#d6ba78")

  brush.pen.begin_path()
  for i in 0..70 {
    wisp = at((F64(i) * 12.9).sin() * 5.0, (F64(i) * 7.3).sin() * 4.0 - 2.9)
    brush.pen.move_to(wisp.x, wisp.y)
    brush.pen.line_to(wisp.x + F64(i).cos() * 0.7, wisp.y + F64(i).sin() * 0.3)
  }

  brush.stroke(0.11, "#efdb9f")
}

fn paint_pond(brush: Brush, pond: Obstacle, clock: F64) {
  (center, radius) = (upright(pond.center), pond.radius)
  brush.oval(center, radius + 0.7, (radius + 0.7) * tilt, "#b9ad7e")
  brush.oval(center, radius, radius * tilt, "#5d9db8")
  brush.oval(center + at(0.0, 0.4), radius - 0.9, (radius - 1.2) * tilt, "#79b7cc")
  for i in 0..5 {
    glint = center + at((F64(i) * 2.4).cos() * 4.5 + (clock + F64(i)).sin() * 0.4, F64(i - 2) * 1.9)
    brush.line([glint - at(0.9, 0.0), glint + at(0.9, 0.0)], 0.16, "#d6eef4")
  }
}

// A dry stone wall is a dark core, with two courses of stones laid over it.
fn paint_walls(brush: Brush, land: Landscape, camera: Camera) {
  corners = outline_of(land.field).map(upright)
  brush.line(corners.map(corner => corner + at(0.45, 0.3)), 1.3, shadow)
  brush.line(corners.map(corner => corner - at(0.0, 0.25)), 1.45, "#5f6058")

  stones = in_view(land.stones, camera, 2.0)
  brush.ovals(stones.map(stone => stone + at(0.3, 0.08)), 0.42, 0.27, "#8d8e84")
  for shade, color in ["#b4b4a6", "#a3a498", "#c6c4b4"] {
    caps = stones.filter(
      stone => (stone.x * 37.0 + stone.y * 91.0).to_int_clamped().floor_mod(3) == shade
    )
    brush.ovals(caps.map(stone => stone - at(0.0, 0.55)), 0.5, 0.33, color)
  }
}
