import ./dog { Instincts }
import ./helpers { hasty, patient, play_out, pup }

test "the stronger will wins" {
  expect play_out(pup(patient), 1) == :ewe_gave_way
  expect play_out(pup(patient), -1) == :dog_backed_down
}

test "lying her down wins a standoff that she would just have lost" {
  expect play_out(pup(patient), -8, is_told_to_lie: true) == :ewe_gave_way
  expect play_out(pup(patient), -9, is_told_to_lie: true) == :dog_backed_down
}

test "a hasty pup throws away a won standoff, unless she's held or has learned steadiness" {
  expect play_out(pup(hasty), 6) == :dog_backed_down
  expect play_out(pup(hasty), 6, is_told_to_lie: true) == :ewe_gave_way
  expect play_out(pup(hasty, Training { steadiness: 70 }), 6) == :ewe_gave_way
}

test "a hard stare adds to her edge, and a remembered defeat takes from it" {
  var dog = pup(Instincts { width: 50, eye: 90, rush: 50 })
  expect edge_over(dog, :mabel, 36) == -4
  dog.wary_of.add(:mabel)
  expect edge_over(dog, :mabel, 36) == -9 and edge_over(dog, :pansy, 26) == 6
}

test "any dog with an edge of 0 or more wins by lying down, whatever the ewe's mood" (dog: Dog) {
  edge = each(0..40)
  mood = each(-widest_mood, widest_mood)
  expect play_out(dog, edge + mood, is_told_to_lie: true) == :ewe_gave_way
}

test "her dive shifts a ewe only if lying down from then on would have too" {
  (won, lost) = (Outcome.ewe_gave_way, Outcome.dog_backed_down)
  (rush, steadiness, edge, in_silence, lying_down) = each(
    (90, 50, -12, lost, lost),
    (90, 50, -8, lost, won),
    (90, 50, -4, won, won),
    (50, 10, -4, lost, won),
    (50, 10, -1, won, won),
  )
  dog = pup(Instincts { width: 50, eye: 50, rush }, Training { steadiness })
  expect play_out(dog, edge) == in_silence
  expect play_out(dog, edge, is_told_to_lie: true) == lying_down
}
