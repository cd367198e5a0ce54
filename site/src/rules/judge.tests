import ./event { Event, Happening, Verdict }
import ./ewe { Ewe }
import ./helpers { advance_until, left_alone, pup, schooled, start }
import ./vector { Vector, at }

test "each fault comes off its own line of the card" {
  var scene = start(:trial, pup(), Ewe.all).scene
  lost = Verdict { ewe: :agnes, outcome: :dog_backed_down, nerve: -2, defiance: 8 }
  faults: List<Happening> = [
    :looked_back,
    :looked_back,
    :rushed,
    :settled(lost),
    :settled(Verdict { ..lost, outcome: :called_off }),
  ]

  scene.events = faults.map(what => Event { tick: 0, place: at(0.0, 0.0), what })
  scene.trail =
    [at(0.0, 100.0), at(-6.0, 50.0), at(0.0, 0.0)].map(sheep => Footprint { dog: sheep, sheep })
  scene.tick = 90 * 30
  expect Heading.all.map(heading => marks(scene, heading)) == [14, 19, 16, 10, 12]
}

test "a heading that lost even one mark names its skill, and one with full marks names none" {
  awarded = each(0, 19)
  expect Heading.all.map(heading => advice(heading, awarded, Training {})?.name)
    == ["range", "balance", "steadiness", "nerve", "balance"]
  expect Heading.all.all(heading => advice(heading, 20, Training {}) is none)
}

test "each skill is named up to the point where more of it can't help" {
  just_short = Training { nerve: 99, balance: 69, steadiness: 99, range: 99 }
  enough = Training { nerve: 100, balance: 70, steadiness: 100, range: 100 }
  expect Heading.all.all(heading => advice(heading, 19, just_short) is not none)
  expect Heading.all.all(heading => advice(heading, 0, enough) is none)
}

test "a schooled dog scores well, and one who's called home doesn't score" {
  var run = start(:trial, pup(training: schooled), Ewe.all)
  expect (score(left_alone(run)) else 0) > 80
  run.call_home()
  expect score(run) is none
}

fn trail_of(lot: Lot, places: [Vector]) -> List<Footprint> {
  places.map(sheep => Footprint { dog: sheep, sheep, lot })
}

test "at the Open, each lot is measured against its own straight line to the gate" {
  // The second lot's line runs along (3, 4), so (27, 11) is 15 meters off it.
  (halfway, line) = each((at(15.0, 20.0), 20), (at(27.0, 11.0), 19), (at(39.0, 2.0), 16))
  var scene = start(:open, pup(), Ewe.all).scene
  scene.trail = trail_of(:first, [at(-30.0, 40.0), at(-15.0, 20.0), at(0.0, 0.0)])
    + trail_of(:second, [at(30.0, 40.0), halfway, at(0.0, 0.0)])
  expect marks(scene, :line) == line
}

test "the Open's par is 115 seconds" {
  (seconds, time) = each((117, 20), (118, 19), (175, 0))
  var scene = start(:open, pup(), Ewe.all).scene
  scene.tick = seconds * 30
  expect marks(scene, :time) == time
}

test "going back for the second lot costs a schooled dog nothing, unless she looks back" {
  var run = start(:open, pup(training: schooled), Ewe.all, seed: each(0..12))
  advance_until(edit run, it => it.penned_count() == 4)
  turning = copy run.scene
  advance_until(edit run, it => it.scene.runner.position.y > 90.0)
  expect marks(run.scene, :line) >= marks(turning, :line)

  scene = left_alone(run).scene
  has_looked_back = scene.events.any(event => event.what == :looked_back)
  expect (marks(scene, :outrun) == 20) == not has_looked_back
  expect marks(scene, :time) == 20
}

test "an Open whose time runs out with seven inside has no points" {
  var scene = start(:open, pup(training: schooled), Ewe.all).scene
  for i in 0..7 { scene.sheep[i].position = at(F64(i) - 3.0, -6.0) }
  scene.tick = 300 * 30 - 1
  run = left_alone(Run(scene))
  expect run.ending == some(:out_of_time) and run.penned_count() == 7 and score(run) is none
}

test "the Open has five other rivals, each stronger than the trial's of the same rank" (seed: Int) {
  (trial, open) = (rivals(:trial, seed), rivals(:open, seed))
  expect open.size == 5
  for i, rival in open {
    expect rival.score > trial[i].score and trial.all(other => other.dog != rival.dog)
  }
}

test "each rival scores within 3 of the figure in README.md" (seed: Int) {
  (field, usual) = each((Field.trial, [88, 79, 68, 54, 36]), (Field.open, [89, 84, 78, 71, 62]))
  for i, rival in rivals(field, seed) { expect (rival.score - usual[i]).abs() <= 3 }
}

expect [89, 88, 87, 0].map(points => place_of(points, usual_rivals)) == [1, 1, 2, 6]

fn order_with(points: Int?) -> Text {
  placings("Fly", points, usual_rivals).map(row => "{row.place else 0} {row.dog}").join(", ")
}

expect order_with(70) == "1 Sweep, 2 Old Hemp, 3 Fly, 4 Wisp, 5 Cap, 6 Biscuit"
expect order_with(79) == "1 Sweep, 2 Fly, 2 Old Hemp, 4 Wisp, 5 Cap, 6 Biscuit"
expect order_with(none) == "1 Sweep, 2 Old Hemp, 3 Wisp, 4 Cap, 5 Biscuit, 0 Fly"
