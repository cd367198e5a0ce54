// The Open's two lots, and how the dog goes about them.
import ./dog { Instincts, Training }
import ./ewe { Ewe }
import ./field { Lot, earshot, post }
import ./helpers { Turn, advance_by, advance_until, pup, schooled, start }
import ./run { Run }
import ./sheep { places_of }
import ./vector { Vector, center_of }

fn center(lot: Lot, run: Run) -> Vector { center_of(places_of(lot, run.scene.sheep)) }

fn penned(run: Run) -> List<Ewe> {
  run.scene.sheep.filter(sheep => sheep.is_penned()).map(sheep => sheep.ewe)
}

test "the lots start at least fifty meters apart, and beyond earshot" (seed: Int) {
  flock = start(:open, pup(), Ewe.all, seed: seed).scene.sheep
  first = flock.filter(sheep => sheep.lot == :first)
  expect first.map(sheep => sheep.ewe) == [:clover, :pansy, :thistle, :bramble]
  for sheep in flock {
    expect sheep.position.distance_to(post) > 1.6 * earshot
    expect sheep.lot == :first or first.all(it => it.position.distance_to(sheep.position) >= 50.0)
  }
}

test "both lots stay where they are, however long she's kept lying at the post" {
  var run = start(:open, pup(), Ewe.all, seed: each(0..4))
  starts = Lot.all.map(lot => center(lot, run))
  while run.ending is none {
    run.whistle(:lie_down)
    advance_by(edit run, 50)
    for i, lot in Lot.all { expect center(lot, run).distance_to(starts[i]) < 4.0 }
  }
}

test "in silence she pens one lot while the other grazes, and then goes back for it" (
  instincts: Instincts,
  seed: u8,
) {
  lean = each(0, 100)
  var run = start(:open, pup(instincts, Training { ..schooled, lean }), Ewe.all, seed: seed)
  waiting_at = center(:second, run)
  advance_until(edit run, it => it.penned_count() == 4)
  expect penned(run) == [:clover, :pansy, :thistle, :bramble] and run.ending is none
  expect center(:second, run).distance_to(waiting_at) < 4.0

  // She never turns back to the first lot.
  while run.ending is none {
    expect run.scene.sight()?.lot == some(:second)
    run.advance()
  }

  expect run.ending == some(:complete) and run.penned_count() == 8
}

test "a ewe who sees her off marches back toward her own lot's grazing" {
  (ewe, side) = each((Ewe.bramble, -1.0), (Ewe.duchess, 1.0))
  var run = start(:open, pup(training: Training { ..schooled, nerve: 15 }), [ewe])
  advance_until(edit run, it => it.scene.sheep[0].mood == :defiant)
  advance_by(edit run, 170)
  expect run.scene.sheep[0].position.x * side > 20.0
}

test "whistles at the Open teach her nothing" (turns: List<Turn>) {
  var run = start(:open, pup(), Ewe.all)
  for turn in turns {
    run.whistle(turn.whistle)
    advance_by(edit run, turn.then_ticks % 40)
  }

  training = run.scene.dog.training
  expect training == Training { nerve: training.nerve, range: training.range }
}
