import ./helpers { pup }

test "winter takes 20, but none below 10, and leaves a skill that's already lower" {
  (before, after) = each((100, 80), (30, 10), (25, 10), (10, 10), (7, 7), (0, 0))
  var dog = pup(training: Training { balance: before, steadiness: before, range: before })
  lost = before - after
  expect overwinter(edit dog) == Losses { balance: lost, steadiness: lost, range: lost }
  expect dog.training == Training { balance: after, steadiness: after, range: after }
}
