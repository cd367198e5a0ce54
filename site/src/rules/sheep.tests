import random

const far_away = Threat { position: Vector { x: 500.0 }, reach: 10.0 }

fn after(seconds: F64, take flock: List<Sheep>, threat: Threat) -> List<Sheep> {
  var dice = random.new(1)
  for _ in 0..ticks_in(seconds) { move_flock(edit flock, :paddock, threat, edit dice) }
  flock
}

test "a sheep moves away from a dog, unless she has planted her feet" {
  dog = Threat { position: at(0.0, 30.0), reach: 12.0 }
  var sheep = Sheep { ewe: :mabel, position: at(0.0, 25.0) }
  expect after(2.0, [sheep], dog)[0].position.y < 20.0
  sheep.set_mood(:planted, 3.0)
  expect after(2.0, [sheep], dog)[0].position == at(0.0, 25.0)
}

test "sheep who are left alone gather, without standing on each other" {
  apart = [
    Sheep { ewe: :mabel, position: at(-12.0, 25.0) },
    Sheep { ewe: :pansy, position: at(12.0, 25.0) },
  ]
  flock = after(20.0, apart, far_away)
  expect 2.0 < flock[0].position.distance_to(flock[1].position) < 9.0
}

test "the pen has room for all eight, and they settle inside it" {
  var dice = random.new(1)
  flock = Ewe.all.map(ewe => Sheep { ewe, position: at(dice.float() * 8.0 - 4.0, -dice.float()) })
  expect after(8.0, flock, far_away).all(sheep => sheep.is_penned())
}
