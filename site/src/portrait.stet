// Small pictures of the animals, for cards and lists.
import browser
import ./paint/brush { Brush }
import ./paint/collie { paint_dog }
import ./paint/ewes { paint_sheep }
import ./rules/dog { Coat }
import ./rules/ewe { Ewe }
import ./rules/runner { Runner }
import ./rules/sheep { Sheep }
import ./rules/vector { Vector, toward_angle }

// A brush that works in meters, with the animal's feet near the bottom of the canvas.
fn brush_for(canvas: HTMLCanvasElement, meters: F64) -> Brush? {
  brush = Brush { pen: try canvas.get_context("2d") }
  side = brush.fit_canvas().x
  brush.pen.transform(side / meters, 0, 0, side / meters, 0.48 * side, 0.72 * side)
  brush
}

fn draw_dog(canvas: HTMLCanvasElement, coat: Coat) {
  brush = brush_for(canvas, 4.6) else return
  paint_dog(brush, Runner { position: Vector {}, heading: toward_angle(0.6) }, coat, 0.0)
}

fn draw_ewe(canvas: HTMLCanvasElement, ewe: Ewe) {
  brush = brush_for(canvas, 4.7) else return
  sheep = Sheep { ewe, position: Vector {}, heading: toward_angle(0.6) }
  paint_sheep(brush, sheep, 0.0, can_graze: false)
}

pub view DogPortrait(coat: Coat) {
  <canvas
    key={coat.name}
    class="portrait"
    aria-hidden="true"
    on.mount={draw_dog(element, coat)}
  ></canvas>
}

pub view EwePortrait(ewe: Ewe) {
  <canvas
    key={ewe.name}
    class="portrait"
    aria-hidden="true"
    on.mount={draw_ewe(element, ewe)}
  ></canvas>
}
