// The canvas, which is painted afresh on every frame.
import browser
import ./backdrop
import ./home
import ./paint/brush { Brush }
import ./paint/camera { Frame, the_action, whole_field }
import ./paint/guides {
  paint_balance_spot, paint_earshot, paint_stare, paint_trail, paint_whistles,
}
import ./paint/labels { paint_earshot_label, paint_flank_hints, paint_map, paint_signs }
import ./paint/landscape { Landscape }
import ./paint/lots { paint_lot_tags }
import ./paint/picture { Shot, paint_scene }
import ./paint/season { season_of }
import ./rules/run { Run }
import ./session

// The pixels along the bottom that the whistles and the caption cover. This follows their heights
// in style.css, under `.handling`, which come to about 100 with a caption of one line and 120 with
// two. It leaves no room for a standoff's bars.
const room_for_controls = 135.0

type Occasion = audition | waiting | working | over

// What lasts from one frame to the next, so that the camera and the gate can glide.
data Projector {
  land: Landscape,
  frame: Frame,
  covered: F64 = 0.0,
  gate_shut: F64 = 0.0,
  clock: F64 = 0.0,
}

fn Projector.glide(edit self, run: Run, occasion: Occasion, clock: F64) {
  if @land.field != run.scene.field { @land = Landscape(run.scene.field) }
  ease = 1.0 - (-2.5 * max(clock - @clock, 0.0)).exp()
  @clock = clock

  // After a complete fetch, the camera stays to see the gate shut.
  is_complete = run.ending == some(:complete)
  is_close = occasion is :audition | :working or (is_complete and @gate_shut < 0.99)
  @frame =
    @frame.blend(if is_close { the_action(run.scene) } else { whole_field(@land.field) }, ease)
  @covered += ((if occasion == :working { room_for_controls } else { 0.0 }) - @covered) * ease
  @gate_shut = if is_complete { @gate_shut + (1.0 - @gate_shut) * ease } else { 0.0 }
}

fn Projector.show(edit self, brush: Brush, run: Run, occasion: Occasion, clock: F64) {
  @glide(run, occasion, clock)
  camera = @frame.fit(brush.fit_canvas(), covered: @covered)
  lead = if occasion == :audition { backdrop.pace.spare } else { session.pace.spare }
  shot = Shot {
    camera,
    season: season_of(home.farm.month),
    clock,
    lead,
    gate_shut: @gate_shut,
    is_at_ease: run.ending is not none,
  }

  paint_scene(brush, run.scene, @land, shot, () => paint_guides(brush, run, occasion))
  paint_earshot_label(brush, run.scene, camera)
  if occasion != :over { paint_lot_tags(brush, run.scene, camera, @covered) }
  if occasion is :audition | :working { paint_signs(brush, run.scene, camera) }
  if occasion == :working and run.is_taking_directions() {
    paint_flank_hints(brush, run.scene, camera)
  }

  if occasion == :working { paint_map(brush, run.scene, camera) }
}

fn paint_guides(brush: Brush, run: Run, occasion: Occasion) {
  paint_earshot(brush, run.scene)
  if occasion is :audition | :over { paint_trail(brush, run.scene) }
  if occasion == :working {
    if run.is_taking_directions() { paint_balance_spot(brush, run) }
    paint_stare(brush, run.scene)
    paint_whistles(brush, session.calls, run.scene.tick)
  }
}

fn animate(canvas: HTMLCanvasElement) {
  brush = Brush { pen: canvas.get_context("2d") else return }
  var projector = Projector { land: Landscape(:paddock), frame: whole_field(:paddock) }
  loop {
    clock = await Window.next_frame() / 1000.0
    if session.run is some(run) {
      projector.show(brush, run, if run.ending is none { :working } else { :over }, clock)
    } else if backdrop.waiting is some(run) {
      projector.show(brush, run, :waiting, clock)
    } else if backdrop.audition is some(run) {
      projector.show(brush, run, :audition, clock)
    }
  }
}

pub view Stage() {
  <canvas
    class="field"
    role="img"
    aria-label="The field"
    on.mount={await animate(element)}
  ></canvas>
}
