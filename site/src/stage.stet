// The canvas, which is painted afresh on every frame.
import browser
import ./backdrop
import ./home
import ./paint/brush { Brush }
import ./paint/camera { Frame, the_action, whole_field }
import ./paint/landscape { Landscape }
import ./paint/picture { Shot, paint_scene }
import ./paint/season { season_of }
import ./rules/run { Run }
import ./session

// What lasts from one frame to the next, so that the camera and the gate can glide.
data Projector { land: Landscape, frame: Frame, gate_shut: F64 = 0.0, clock: F64 = 0.0 }

fn Projector.show(edit self, brush: Brush, run: Run, goal: Frame, clock: F64) {
  if @land.field != run.scene.field { @land = Landscape(run.scene.field) }
  ease = 1.0 - (-2.5 * max(clock - @clock, 0.0)).exp()
  @clock = clock
  @frame = @frame.blend(goal, ease)
  @gate_shut = if run.ending == some(:complete) {
    @gate_shut + (1.0 - @gate_shut) * ease
  } else {
    0.0
  }

  shot = Shot {
    camera: @frame.fit(brush.fit_canvas()),
    season: season_of(home.farm.month),
    clock,
    lead: if session.run is none { backdrop.pace.spare } else { session.pace.spare },
    gate_shut: @gate_shut,
  }

  paint_scene(brush, run.scene, @land, shot)
}

fn animate(canvas: HTMLCanvasElement) {
  brush = Brush { pen: canvas.get_context("2d") else return }
  var projector = Projector { land: Landscape(:paddock), frame: whole_field(:paddock) }
  loop {
    clock = await Window.next_frame() / 1000.0
    if session.run is some(run) {
      projector.show(brush, run, the_action(run.scene), clock)
    } else if backdrop.waiting is some(run) {
      projector.show(brush, run, whole_field(run.scene.field), clock)
    } else if backdrop.audition is some(run) {
      projector.show(brush, run, the_action(run.scene), clock)
    }
  }
}

pub view Stage() {
  <canvas
    class="field"
    role="img"
    aria-label="The field"
    on.mount={await animate(element)}
  ></canvas>
}
