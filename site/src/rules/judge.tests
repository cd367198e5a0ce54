import ./event { Event, Happening, Verdict }
import ./ewe { Ewe }
import ./helpers { left_alone, pup, schooled, start }
import ./scene { Footprint }
import ./vector { at }

test "each fault comes off its own line of the card" {
  var scene = start(:trial, pup(), Ewe.all).scene
  lost = Verdict { ewe: :agnes, outcome: :dog_backed_down, nerve: -2, defiance: 8 }
  faults: List<Happening> = [
    :looked_back,
    :looked_back,
    :rushed,
    :settled(lost),
    :settled(Verdict { ..lost, outcome: :called_off }),
  ]

  scene.events = faults.map(what => Event { tick: 0, place: at(0.0, 0.0), what })
  scene.trail =
    [at(0.0, 100.0), at(-6.0, 50.0), at(0.0, 0.0)].map(sheep => Footprint { dog: sheep, sheep })
  scene.tick = 90 * 30
  expect Heading.all.map(heading => marks(scene, heading)) == [14, 19, 16, 10, 12]
}

test "a schooled dog scores well, and one who's called home doesn't score" {
  var run = start(:trial, pup(training: schooled), Ewe.all)
  expect (score(left_alone(run)) else 0) > 80
  run.call_home()
  expect score(run) is none
}

expect [89, 88, 87, 0].map(points => place_of(points, usual_rivals)) == [1, 1, 2, 6]
