// Paints a whole scene, from the ground up.
import browser
import ../rules/field { Obstacle, post }
import ../rules/scene { Scene }
import ../rules/sheep { Sheep }
import ../rules/vector { Vector, at }
import ./brush { Brush }
import ./camera { Camera, upright }
import ./collie { paint_dog }
import ./ewes { paint_sheep }
import ./ground { paint_ground }
import ./landscape { Landscape }
import ./props { paint_boulder, paint_crowd, paint_farmhouse, paint_gate, paint_person, paint_tree }
import ./season { Season }

// How and when a scene is seen.
pub data Shot {
  camera: Camera,
  season: Season,
  // Seconds on the page's own clock, which goes on while the scene stands still.
  clock: F64,
  // Seconds since the scene's last tick. Animals are drawn that far ahead, so they move smoothly.
  lead: F64,
  gate_shut: F64,
  // Once a fetch is over, the animals stand at ease and aren't frozen in midstride.
  is_at_ease: Bool,
}

const yard = Vector { x: -19.0, y: -6.0 }

type Standing = tree(Vector) | boulder(Obstacle) | sheep(Sheep) | dog | handler | gate | yard

// `paint_guides` paints on the ground, in meters, under everything that stands.
pub fn paint_scene(brush: Brush, scene: Scene, land: Landscape, shot: Shot, paint_guides: fn()) {
  camera = shot.camera
  brush.box(Vector {}, camera.size, shot.season.rough)
  brush.pen.save()
  origin = camera.on_screen(Vector {})
  brush.pen.transform(camera.scale, 0, 0, camera.scale, origin.x, origin.y)

  paint_ground(brush, land, shot.season, camera, shot.clock)
  paint_guides()
  things = what_stands(scene, land)
    .filter(((place, thing)) => thing == :yard or camera.can_see(place, 9.0))
  for (_, thing) in things.sorted_by(((place, _)) => place.y) {
    paint_standing(brush, thing, scene, shot)
  }

  paint_cloud_shadows(brush, scene, shot.clock)
  brush.pen.restore()
}

fn what_stands(scene: Scene, land: Landscape) -> List<(Vector, Standing)> {
  var things: List<(Vector, Standing)> = [
    (scene.runner.position, :dog),
    (post, :handler),
    (at(0.0, 0.3), :gate),
    (yard, :yard),
  ]
  for sheep in scene.sheep { things.push((sheep.position, :sheep(sheep))) }
  for tree in land.trees { things.push((tree, :tree(tree))) }
  for obstacle in scene.field.obstacles() {
    match obstacle.feature {
      :tree => things.push((obstacle.center, :tree(obstacle.center)))
      :boulder => things.push((obstacle.center, :boulder(obstacle)))
      :pond => {}
    }
  }

  things
}

fn paint_standing(brush: Brush, thing: Standing, scene: Scene, shot: Shot) {
  match thing {
    :tree(place) => {
      // A tree turns ghostly while the dog is behind it, so that she's never lost from sight.
      is_hiding_dog = scene.runner.position.distance_to(place - at(0.0, 6.0)) < 6.0
      brush.pen.global_alpha = if is_hiding_dog { 0.55 } else { 1.0 }
      paint_tree(brush, place, shot.season)
      brush.pen.global_alpha = 1.0
    }
    :boulder(boulder) => paint_boulder(brush, boulder.center, boulder.radius)
    :sheep(sheep) => {
      var ahead = copy sheep
      if shot.is_at_ease { (ahead.velocity, ahead.mood) = (Vector {}, :calm) }
      ahead.position += ahead.velocity * shot.lead
      paint_sheep(
        brush,
        ahead,
        shot.clock,
        can_graze: sheep.position.distance_to(scene.runner.position) > 13.0,
      )
    }
    :dog => {
      var ahead = copy scene.runner
      if shot.is_at_ease { (ahead.velocity, ahead.move) = (Vector {}, :wait) }
      ahead.position += ahead.velocity * shot.lead
      paint_dog(brush, ahead, scene.dog.coat, shot.clock)
    }
    :handler =>
      paint_person(brush, post, (scene.runner.position - post).unit(), "#8a4b35", has_crook: true)
    :yard if scene.field.is_contest() =>
      paint_crowd(brush, shot.clock, is_cheering: shot.gate_shut > 0.0)
    :yard => paint_farmhouse(brush, yard)
    :gate => paint_gate(brush, shot.gate_shut)
  }
}

fn paint_cloud_shadows(brush: Brush, scene: Scene, clock: F64) {
  clouds = List.filled_by(4, i => {
    across = (clock * 1.1 + F64(i) * 83.0).floor_mod(260.0) - 130.0
    upright(at(across, scene.field.length * F64(i) / 3.0))
  })

  puffs = clouds.flat_map(cloud => [cloud, cloud + at(11.0, 3.0), cloud + at(-9.0, 4.0)])
  brush.ovals(puffs, 12.0, 6.0, "rgb(25 45 60 / 0.055)")
}
