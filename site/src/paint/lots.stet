// The Open's two lots. Each has a color and a number, in the picture and on the corner map.
import ../rules/field { Lot, is_in_pen }
import ../rules/scene { Scene }
import ../rules/sheep { places_of }
import ../rules/vector { Vector, at, center_of }
import ./brush { Brush, ink }
import ./camera { Camera }

pub table color_of(lot: Lot) -> Str {
  :first  => "#ffffff"
  :second => "#ffb030"
}

const tag_size = Vector { x: 48.0, y: 22.0 }

// A lot needs pointing out only while some of it is loose.
fn loose_places(lot: Lot, scene: Scene) -> List<Vector> {
  places_of(lot, scene.sheep).filter(place => not is_in_pen(place))
}

// Where a lot's tag goes. If the lot is out of view, the tag waits at the edge with an arrow.
pub data Tag { center: Vector, arrow: Vector? }

// A tag keeps clear of the readings, the corner map and the `covered` pixels along the bottom.
pub fn tag_for(lot: Lot, scene: Scene, camera: Camera, covered: F64) -> Tag? {
  places = loose_places(lot, scene)
  top = try places.map(place => place.y).min()

  // The camera is on a lot that she's close to, and a tag would only hide it.
  if places.any(place => place.distance_to(scene.runner.position) < 25.0) { return none }

  middle = camera.on_screen(center_of(places))
  over = camera.on_screen(at(0.0, top), height: 3.4).y - 30.0
  var center = at(
    max(min(middle.x, camera.size.x - 44.0), 44.0),
    max(min(over, camera.size.y - covered - 30.0), 72.0),
  )

  (corner, scale) = camera.corner_map(scene.field)
  if center.y < corner.y + scene.field.length * scale + 20.0 {
    center.x = min(center.x, corner.x - 46.0)
  }

  is_in_view = 0.0 < middle.x < camera.size.x and 0.0 < middle.y < camera.size.y - covered
  Tag { center, arrow: if is_in_view { none } else { (middle - center).unit() } }
}

pub fn paint_lot_tags(brush: Brush, scene: Scene, camera: Camera, covered: F64) {
  if scene.field != :open { return }
  for lot in Lot.all {
    if tag_for(lot, scene, camera, covered) is some(tag) { paint_tag(brush, lot, tag) }
  }
}

fn paint_tag(brush: Brush, lot: Lot, tag: Tag) {
  if tag.arrow is some(way) {
    base = tag.center + at(way.x * 28.0, way.y * 16.0)
    arrow = [base + way * 12.0, base + way.turned() * 8.0, base - way.turned() * 8.0]
    brush.line([arrow[0], arrow[1], arrow[2], arrow[0]], 3.0, ink)
    brush.shape(arrow, color_of(lot))
  }

  brush.box(
    tag.center - tag_size / 2.0 - at(1.5, 1.5),
    tag_size + at(3.0, 3.0),
    ink,
    rounding: 12.0,
  )
  brush.box(tag.center - tag_size / 2.0, tag_size, color_of(lot), rounding: 11.0)
  brush.print(lot.label, tag.center, 13.0, ink)
}

pub fn paint_lots_on_map(brush: Brush, scene: Scene, origin: Vector, scale: F64) {
  for lot in Lot.all {
    dots = places_of(lot, scene.sheep).map(place => origin + place * scale)
    brush.ovals(dots, 3.3, 3.3, ink)
    brush.ovals(dots, 2.4, 2.4, color_of(lot))
    loose = loose_places(lot, scene)
    if loose.is_empty() { continue }
    outward = at(if lot == :first { -11.0 } else { 11.0 }, 0.0)
    brush.write("{Int(lot) + 1}", origin + center_of(loose) * scale + outward, 11.0, color_of(lot))
  }
}
