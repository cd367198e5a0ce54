import ./dog { Dog, Instincts }
import ./ewe { Ewe }
import ./field { Field, earshot, post }
import ./helpers { left_alone, pup, schooled, start }
import ./mind { Move }
import ./vector { at }

test "a schooled dog pens the sheep by herself, on every field" {
  run = left_alone(start(each(Field.all), pup(training: schooled), Ewe.all[..4], seed: each(1..4)))
  expect run.ending == some(:complete) and run.penned_count() == 4
}

test "every ewe starts the trial nearly twice as far off as a whistle carries" (seed: Int) {
  for sheep in start(:trial, pup(), Ewe.all, seed: seed).scene.sheep {
    expect sheep.position.distance_to(post) > 1.85 * earshot
  }
}

test "a fetch runs out of time on its last tick, unless that tick pens the last sheep" {
  (down, ending) = each((20.0, Ending.out_of_time), (-5.0, Ending.complete))
  var scene = start(:paddock, pup(), [:clover, :button]).scene
  scene.sheep[0].position = at(-3.0, -5.0)
  scene.sheep[1].position = at(3.0, down)
  scene.tick = 75 * 30 - 1
  var run = Run(scene)
  run.advance()
  expect run.ending == some(ending)
}

test "a pup circles as widely as she was bred to" {
  wide = closest_on_outrun(Instincts { width: 95, eye: 50, rush: 0 })
  tight = closest_on_outrun(Instincts { width: 5, eye: 50, rush: 0 })
  expect wide > tight + 5.0
}

// How near she comes to the sheep as she passes them on her way out.
fn closest_on_outrun(instincts: Instincts) -> F64 {
  var run = start(:trial, pup(instincts, schooled), Ewe.all[..3])
  while run.scene.runner.position.y < run.scene.sheep[0].position.y { run.advance() }
  run.scene.sight()?.gap else panic("the sheep are still out")
}

// How many ticks of six fetches she spends on this move.
fn ticks_spent(move: Move, dog: Dog) -> Int {
  var ticks = 0
  for seed in 0..6 {
    var run = start(:fell, dog, [:clover], seed: seed)
    while run.ending is none {
      run.advance()
      if run.scene.runner.move == move { ticks += 1 }
    }
  }

  ticks
}

test "a hard eye sticks, a hot head rushes and a homebody looks back, until they're trained" {
  born = Instincts { width: 50, eye: 95, rush: 95 }
  mild = Instincts { width: 50, eye: 5, rush: 5 }
  expect ticks_spent(:stare, pup(born)) > 4 * ticks_spent(:stare, pup(mild))
  expect ticks_spent(:rush, pup(born)) > 2 * ticks_spent(:rush, pup(mild))

  fault = each(Move.stare, Move.rush, Move.look_back)
  expect ticks_spent(fault, pup(born)) > 3 * ticks_spent(fault, pup(born, schooled))
}
