// How a year goes: six practices, the trial and then the Open.
import ./ewe { Ewe }
import ./farm { Open }
import ./farm_helpers {
  end_trial, farm_with_moss, give_up, outing_of, play_to_the_end, played_to_year, years_on_offer,
}
import ./outing { Outing }

test "six practices lead to the trial, and then to a litter of her own" {
  var farm = farm_with_moss()
  for _ in 0..6 {
    expect farm.month != :october
    farm.set_out(:paddock, Set.of([Ewe.clover, Ewe.button]))
    play_to_the_end(edit farm)
    farm.close_outing()
  }

  farm.set_out(:trial, Set.of(Ewe.all))
  play_to_the_end(edit farm)
  farm.close_outing()
  expect farm.year() == 2 and farm.pup is none and farm.litter().mother.name == "Moss"
}

test "a plan that doesn't suit the month is refused" {
  var farm = farm_with_moss()
  farm.set_out(:paddock, Set.of(Ewe.all[..each(0, 1, 5)]))
  farm.set_out(:trial, Set.of(Ewe.all))
  farm.skip_to_trial()
  farm.set_out(:paddock, Set.of(Ewe.all[..3]))
  farm.set_out(:trial, Set.of(Ewe.all[..7]))
  expect farm.month == :october and farm.outing is none
}

test "from year 2 the trial leads to the Open, for the older dogs in work and no others" {
  year = each(2, 3, 4)
  offered = [year - 1, year - 2].filter(older => older >= 1)
  var farm = played_to_year(year)
  farm.set_out(:open, Set.of(Ewe.all), age: 1)
  farm.pass_open()
  end_trial(edit farm)
  expect farm.year() == year and farm.phase() == :open and years_on_offer(farm) == offered
  expect farm.standing_of(farm.careers[year - 1].dog) == :pup

  for age in [0, min(year, 3)] { farm.set_out(:open, Set.of(Ewe.all), age: age) }
  farm.set_out(:open, Set.of(Ewe.all[..7]), age: 1)
  farm.set_out(:trial, Set.of(Ewe.all))
  farm.set_out(:paddock, Set.of(Ewe.all[..2]), age: 1)
  farm.keep_pup(0)
  expect farm.outing is none and farm.pup is none
}

test "once a dog is sent, the Open can't be passed or given to another, and it ends the year" {
  var farm = played_to_year(3)
  end_trial(edit farm)
  farm.set_out(:open, Set.of(Ewe.all), age: 1)
  farm.pass_open()
  farm.set_out(:open, Set.of(Ewe.all), age: 2)
  farm.note_progress(Outing { ..outing_of(farm), age: 2 })
  expect farm.run()?.scene.dog.year == 2

  give_up(edit farm)
  farm.set_out(:open, Set.of(Ewe.all), age: 2)
  farm.pass_open()
  expect farm.year() == 4 and farm.outing is none
  expect farm.opens == [Open { year: 3, dog_year: 2, score: none }]
}
