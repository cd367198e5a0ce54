import ./event { Event, Happening, Verdict }
import ./ewe { Ewe }
import ./helpers { left_alone, pup, schooled, start }
import ./scene { Footprint }
import ./vector { at }

test "each fault comes off its own line of the card" {
  var scene = start(:trial, pup(), Ewe.all).scene
  lost = Verdict { ewe: :agnes, outcome: :dog_backed_down, nerve: -2, defiance: 8 }
  faults: List<Happening> = [
    :looked_back,
    :looked_back,
    :rushed,
    :settled(lost),
    :settled(Verdict { ..lost, outcome: :called_off }),
  ]

  scene.events = faults.map(what => Event { tick: 0, place: at(0.0, 0.0), what })
  scene.trail =
    [at(0.0, 100.0), at(-6.0, 50.0), at(0.0, 0.0)].map(sheep => Footprint { dog: sheep, sheep })
  scene.tick = 90 * 30
  expect Heading.all.map(heading => marks(scene, heading)) == [14, 19, 16, 10, 12]
}

test "a heading that lost even one mark names its skill, and one with full marks names none" {
  awarded = each(0, 19)
  expect Heading.all.map(heading => advice(heading, awarded)?.name)
    == ["range", "balance", "steadiness", "nerve", "balance"]
  expect Heading.all.all(heading => advice(heading, 20) is none)
}

test "a schooled dog scores well, and one who's called home doesn't score" {
  var run = start(:trial, pup(training: schooled), Ewe.all)
  expect (score(left_alone(run)) else 0) > 80
  run.call_home()
  expect score(run) is none
}

expect [89, 88, 87, 0].map(points => place_of(points, usual_rivals)) == [1, 1, 2, 6]

fn order_with(points: Int?) -> Text {
  placings("Fly", points, usual_rivals).map(row => "{row.place else 0} {row.dog}").join(", ")
}

expect order_with(70) == "1 Sweep, 2 Old Hemp, 3 Fly, 4 Wisp, 5 Cap, 6 Biscuit"
expect order_with(79) == "1 Sweep, 2 Fly, 2 Old Hemp, 4 Wisp, 5 Cap, 6 Biscuit"
expect order_with(none) == "1 Sweep, 2 Old Hemp, 3 Wisp, 4 Cap, 5 Biscuit, 0 Fly"
