test "a sheep who is standing in the gateway isn't in the pen yet" {
  expect not is_in_pen(at(0.0, -1.0)) and is_in_pen(at(0.0, -1.3))
  expect not is_in_pen(at(7.0, -5.0))
}

test "the only way through the top wall is the gate" {
  expect Field.paddock.step(at(10.0, 1.25), at(0.5, -0.5)) == at(10.5, 1.25)
  expect Field.paddock.step(at(2.0, 1.25), at(0.5, -0.5)) == at(2.5, 0.75)
}

test "an animal who walks straight at the tarn goes round it, and stays dry" {
  var place = at(-12.0, 60.0)
  for _ in 0..300 {
    place = Field.tarn.step(place, Field.tarn.steer_round(place, at(0.0, -0.2)))
    expect place.distance_to(at(-12.0, 42.0)) > 9.0
  }

  expect place.y < 30.0
}

test "a whistle reaches all of the paddock's grazing, and none of the trial's" {
  expect is_in_earshot(Field.paddock.grazing() + at(-10.0, 10.0))
  expect Field.trial.grazing().distance_to(post) > 2.0 * earshot
}

test "a whistle reaches every corner of the paddock" {
  corner = Field.paddock.nearest_inside(at(each(-99.0, 99.0), each(-99.0, 99.0)), body_radius)
  expect is_in_earshot(corner)
}
