// An animal or a person is a heap of balls and rods in three dimensions. Painting those from back
// to front lets her face any way, with no pictures to load.
import ../rules/vector { Vector, at }
import ./brush { Brush, shadow }
import ./camera { upright }

const outline = "#3a3529"

// A point on a figure: how far forward, how far to her right and how far up.
pub type Point = (F64, F64, F64)

data Part { from: Vector, to: Vector, radius: F64, color: Text, depth: F64 }

pub type Figure { position: Vector, heading: Vector, size: F64, parts: List<Part> = [] }

pub fn Figure.new(position: Vector, heading: Vector, size: F64) -> Figure {
  Figure { position, heading, size }
}

fn Figure.ground_under(self, point: Point) -> Vector {
  @position + (@heading * point.0 + @heading.turned() * point.1) * @size
}

fn Figure.drawn_at(self, point: Point) -> Vector {
  upright(@ground_under(point)) - at(0.0, point.2 * @size * 0.92)
}

fn Figure.depth_of(self, point: Point) -> F64 { @ground_under(point).y + point.2 * @size * 0.7 }

pub fn Figure.rod(edit self, from: Point, to: Point, radius: F64, color: Str) {
  @parts.push(Part {
    from: @drawn_at(from),
    to: @drawn_at(to),
    radius: radius * @size,
    color,
    depth: (@depth_of(from) + @depth_of(to)) / 2.0,
  })
}

pub fn Figure.ball(edit self, center: Point, radius: F64, color: Str) {
  @rod(center, center, radius, color)
}

pub fn Figure.paint_shadow(self, brush: Brush, length: F64, radius: F64) {
  slant = at(0.3, 0.05) * @size
  ends = [@drawn_at((-length, 0.0, 0.0)) + slant, @drawn_at((length, 0.0, 0.0)) + slant]
  brush.line(ends, radius * @size * 1.6, shadow)
}

pub fn Figure.paint(self, brush: Brush) {
  parts = @parts.sorted_by(part => part.depth)
  for part in parts {
    paint_part(brush, part, part.radius + 0.055 * @size, outline)
  }

  for part in parts { paint_part(brush, part, part.radius, part.color) }
}

fn paint_part(brush: Brush, part: Part, radius: F64, color: Str) {
  if part.from == part.to {
    brush.disc(part.from, radius, color)
  } else {
    brush.line([part.from, part.to], radius * 2.0, color)
  }
}
