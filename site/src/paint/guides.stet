// Marks on the ground that help the player: how far a whistle carries, where the dog should be, and
// where she has been.
import browser
import math { tau }
import ../rules/field { earshot, is_in_earshot, post }
import ../rules/outing { Call }
import ../rules/run { Run }
import ../rules/scene { Scene }
import ../rules/ticks { tick_seconds }
import ../rules/whistle { balanced_within }
import ./brush { Brush }
import ./camera { tilt, upright }

pub const far_blue = "#35476b"

// The ground beyond earshot is in a blue shade, with a dashed edge.
pub fn paint_earshot(brush: Brush, scene: Scene) {
  if scene.field == :paddock { return }
  center = upright(post)
  brush.pen.begin_path()
  brush.pen.rect(-400, -400, 800, 800)
  brush.pen.move_to(center.x + earshot, center.y)
  brush.pen.ellipse(center.x, center.y, earshot, earshot * tilt, 0, 0, tau)
  brush.pen.fill_style = "rgb(20 80 150 / 0.15)"
  brush.pen.fill(:evenodd)
  dashed(
    brush,
    1.2,
    () => brush.ring(center, earshot, earshot * tilt, 0.25, "rgb(255 255 255 / 0.8)"),
  )
}

fn dashed(brush: Brush, length: F64, draw: fn()) {
  brush.pen.set_line_dash([length, length])
  draw()
  brush.pen.set_line_dash(List<F64>())
}

// The spot behind the sheep, which fills in while the dog is on it.
pub fn paint_balance_spot(brush: Brush, run: Run) {
  sight = run.scene.sight() else return
  distance = run.scene.runner.position.distance_to(sight.center)
    .clamp(sight.spread + 5.0, sight.spread + 11.0)
  spot = upright(run.scene.field.nearest_inside(sight.center + sight.behind * distance, 2.0))
  if sight.off_balance.abs() <= balanced_within {
    brush.oval(spot, 2.6, 2.6 * tilt, "rgb(255 255 255 / 0.3)")
  }

  dashed(brush, 0.68, () => brush.ring(spot, 2.6, 2.6 * tilt, 0.26, "rgb(255 255 255 / 0.95)"))
}

// In a standoff, her stare is a beam that ends at the ewe.
pub fn paint_stare(brush: Brush, scene: Scene) {
  rival = scene.sheep.first_where(sheep => sheep.mood == :facing) else return
  (eye, ewe) = (scene.runner.position, rival.position)
  across = (ewe - eye).unit().turned() * 2.3
  brush.shape([eye, ewe + across, ewe - across].map(upright), "rgb(255 236 150 / 0.5)")
  brush.oval(upright(ewe), 2.4, 2.4 * tilt, "#e59a5c")
}

// A whistle spreads out from the handler, and dies at the edge of earshot.
pub fn paint_whistles(brush: Brush, calls: [Call], tick: Int) {
  for call in calls[max(calls.size - 4, 0)..] {
    reached = F64(tick - call.tick) * tick_seconds / 0.55
    if not (0.0 < reached < 1.0) { continue }
    radius = earshot * reached
    brush.ring(
      upright(post),
      radius,
      radius * tilt,
      0.45,
      "rgb(255 244 190 / {0.9 - 0.7 * reached})",
    )
  }
}

// Her path is white where she could hear, and blue where she was on her own.
pub fn paint_trail(brush: Brush, scene: Scene) {
  path = scene.trail.map(footprint => footprint.dog)
  for i in 1..path.size {
    color = if is_in_earshot(path[i]) { "#fffbe8" } else { far_blue }
    brush.line([upright(path[i - 1]), upright(path[i])], 0.32, color)
  }

  for event in scene.events {
    :settled(verdict) = event.what else continue
    if verdict.outcome == :called_off { continue }
    brush.disc(upright(event.place), 1.25, "#fffbe8")
    brush.disc(
      upright(event.place),
      0.95,
      if verdict.outcome == :ewe_gave_way { "#2f7030" } else { "#b1472b" },
    )
  }
}
