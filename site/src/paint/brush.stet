// The few shapes that everything is painted with.
import browser
import math { tau }
import ../rules/vector { Vector }

pub const ink = "#2b2a22"
pub const cream = "#fffaf0"
pub const shadow = "rgb(30 45 20 / 0.24)"

pub data Brush { pen: CanvasRenderingContext2D }

pub fn Brush.disc(self, center: Vector, radius: F64, color: Str) {
  @oval(center, radius, radius, color)
}

pub fn Brush.oval(self, center: Vector, across: F64, down: F64, color: Str) {
  @ovals([center], across, down, color)
}

// One fill for many shapes is far quicker than a fill for each.
pub fn Brush.ovals(self, centers: [Vector], across: F64, down: F64, color: Str) {
  @pen.begin_path()
  for center in centers {
    @pen.move_to(center.x + across, center.y)
    @pen.ellipse(center.x, center.y, across, down, 0, 0, tau)
  }

  @pen.fill_style = color
  @pen.fill()
}

pub fn Brush.box(self, corner: Vector, size: Vector, color: Str, rounding: F64 = 0.0) {
  @pen.begin_path()
  @pen.round_rect(corner.x, corner.y, size.x, size.y, rounding)
  @pen.fill_style = color
  @pen.fill()
}

pub fn Brush.shape(self, corners: [Vector], color: Str) {
  @pen.begin_path()
  for corner in corners { @pen.line_to(corner.x, corner.y) }
  @pen.fill_style = color
  @pen.fill()
}

pub fn Brush.line(self, points: [Vector], width: F64, color: Str) {
  @pen.begin_path()
  for point in points { @pen.line_to(point.x, point.y) }
  @stroke(width, color)
}

pub fn Brush.ring(self, center: Vector, across: F64, down: F64, width: F64, color: Str) {
  @pen.begin_path()
  @pen.ellipse(center.x, center.y, across, down, 0, 0, tau)
  @stroke(width, color)
}

pub fn Brush.stroke(self, width: F64, color: Str) {
  @pen.line_width = width
  @pen.line_cap = :round
  @pen.line_join = :round
  @pen.stroke_style = color
  @pen.stroke()
}

fn Brush.choose_type(self, size: F64) {
  @pen.font = "700 {size}px system-ui, sans-serif"
  @pen.text_align = :center
  @pen.text_baseline = :middle
}

// Centered words, for a plain background.
pub fn Brush.print(self, words: Str, center: Vector, size: F64, color: Str) {
  @choose_type(size)
  @pen.fill_style = color
  @pen.fill_text(words, center.x, center.y)
}

// Centered words, with a dark edge so that they can be read on any ground.
pub fn Brush.write(self, words: Str, center: Vector, size: F64, color: Str) {
  @choose_type(size)
  @pen.line_join = :round
  @pen.line_width = size / 3.5
  @pen.stroke_style = "rgb(35 45 25 / 0.8)"
  @pen.stroke_text(words, center.x, center.y)
  @pen.fill_style = color
  @pen.fill_text(words, center.x, center.y)
}

// Makes the canvas as sharp as the screen, and returns its size in CSS pixels, which the brush then
// works in.
pub fn Brush.fit_canvas(self) -> Vector {
  canvas = @pen.canvas
  size = Vector { x: F64(max(canvas.client_width, 1)), y: F64(max(canvas.client_height, 1)) }
  ratio = min(window.device_pixel_ratio, 2.0)
  (width, height) =
    ((size.x * ratio).to_int_clamped(1, 8192), (size.y * ratio).to_int_clamped(1, 8192))
  if canvas.width != width { canvas.width = width }
  if canvas.height != height { canvas.height = height }
  @pen.set_transform(ratio, 0, 0, ratio, 0, 0)
  size
}
