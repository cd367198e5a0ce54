import ./farm_helpers { farm_with_moss, play_to_the_end }
import ./helpers { pup }

test "moving a stubborn ewe builds more nerve than moving a meek one" {
  var flock = Flock(), bold = pup(), cautious = pup()
  flock.remember_giving_way(:pansy, edit bold)
  flock.remember_giving_way(:clover, edit cautious)
  expect bold.training.nerve == 24 and cautious.training.nerve == 18
}

test "a ewe who wins defies that dog, and no other ewe or dog is affected" {
  var flock = Flock(), dog = pup()
  flock.remember_standing_firm(:mabel, edit dog)
  expect flock.record(:mabel, 1) == Record { stood_firm: 1, defiance: 44 }
  expect flock.record(:mabel, 2) == Record { defiance: 36 }
  expect flock.record(:thistle, 1) == Record { defiance: 47 }
  expect dog.training.nerve == 13 and dog.wary_of == Set.of([Ewe.mabel])
}

test "a later win ends the dog's wariness, but doesn't undo all that the ewe learned" {
  var flock = Flock(), dog = pup()
  flock.remember_standing_firm(:mabel, edit dog)
  flock.remember_giving_way(:mabel, edit dog)
  expect flock.record(:mabel, 1) == Record { gave_way: 1, stood_firm: 1, defiance: 39 }
  expect dog.wary_of.is_empty()
}

test "a ewe who defied the mother meets the daughter afresh" {
  var farm = farm_with_moss()
  farm.skip_to_trial()
  farm.set_out(:trial, Set.of(Ewe.all))
  play_to_the_end(edit farm)
  farm.close_outing()
  farm.keep_pup(0)
  expect farm.flock.record(:duchess, 1).defiance > 79
  expect farm.flock.record(:duchess, 2) == Record { defiance: 79 }
}
