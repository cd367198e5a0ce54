import ../rules/ewe { Ewe }
import ../rules/helpers { advance_by, pup, schooled, start }
import ./camera { the_action }

test "all through an Open, each loose lot is in the picture or has an arrow, on any screen" {
  size = each(at(320.0, 416.0), at(667.0, 256.0), at(848.0, 748.0))
  var run = start(:open, pup(training: schooled), Ewe.all)
  while run.ending is none {
    camera = the_action(run.scene).fit(size, covered: 135.0)
    for sheep in run.scene.sheep.filter(it => not it.is_penned()) {
      tag = tag_for(sheep.lot, run.scene, camera, 135.0)
      if sheep.lot == run.scene.sight()?.lot {
        expect camera.can_see(sheep.position, -1.0)
      } else {
        center = tag?.center else panic("the waiting lot has no tag")
        expect 24.0 <= center.x <= size.x - 24.0 and 60.0 <= center.y <= size.y - 135.0
        expect tag?.arrow is not none or camera.can_see(sheep.position, 4.0)
      }
    }

    advance_by(edit run, 15)
  }
}
