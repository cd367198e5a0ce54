// The dogs from year to year: who's in work, who can be sent, and when winter comes to each.
import json
import ./dog { Training }
import ./ewe { Ewe }
import ./farm { Farm }
import ./farm_helpers {
  call_home, dog_of_year, dogs_up_to, end_trial, end_year, farm_of, play_to_the_end, played_to_year,
  run_of, years_on_offer,
}
import ./helpers { schooled }

test "a dog is in work for the two years after her own, though she scored nothing" {
  expect [1, 2, 3, 4].map(year => years_on_offer(played_to_year(year)))
    == [[1], [2, 1], [3, 2, 1], [4, 3, 2]]

  farm = played_to_year(4)
  expect farm.dogs().map(dog => farm.standing_of(dog)) == [:retired, :in_work, :in_work, :pup]
}

test "a dog who's retired or unborn can't be sent, and an older dog can't run the pup's trial" {
  (year, age) = each((1, 1), (2, 2), (4, 3), (4, -1))
  var farm = played_to_year(year)
  farm.set_out(:paddock, Set.of(Ewe.all[..2]), age: age)
  farm.skip_to_trial()
  farm.set_out(:trial, Set.of(Ewe.all), age: 1)
  expect farm.month == :october and farm.outing is none and years_on_offer(farm) == [year]
}

test "a practice takes the month, and changes only the dog who ran it and the records with her" {
  before = played_to_year(4)
  age = each(0..3)
  var farm = copy before
  farm.set_out(:paddock, Set.of([Ewe.clover, Ewe.duchess]), age: age)
  play_to_the_end(edit farm)
  farm.close_outing()
  expect farm.month == :may
  for i, dog in farm.dogs() {
    has_run = dog.year == 4 - age
    expect (dog != before.dogs()[i]) == has_run
    expect (farm.flock.record(:duchess, dog.year).stood_firm > 0) == has_run
  }
}

test "a dog who's never sent has two winters, and then retires as she is" {
  trained = Training { nerve: 76, balance: 83, steadiness: 25, range: 99, lean: 44 }
  var farm = farm_of([dog_of_year(1, training: trained)])
  for (balance, range) in [(63, 79), (43, 59), (43, 59), (43, 59)] {
    mother = copy farm.pup?.name
    end_year(edit farm)
    expect farm.careers[0].dog.training == Training { ..trained, balance, steadiness: 10, range }
    expect some(farm.litter().mother.name) == mother
    farm.keep_pup(0)
  }

  expect farm.wintered().map(((dog, _)) => dog.year) == [4, 3]
}

test "a dog who retires after her last Open keeps what it taught her, and has no more winters" {
  var farm = farm_of(dogs_up_to(3, training: Training { ..schooled, nerve: 60 }))
  end_trial(edit farm)
  farm.set_out(:open, Set.of(Ewe.all), age: 2)
  play_to_the_end(edit farm)
  ran = run_of(farm).scene.dog
  farm.close_outing()
  expect ran.training.nerve != 60 and farm.careers[0].dog == ran
  expect farm.careers.map(career => career.dog.training.balance) == [90, 70, 70]
}

type Step = keep | skip | practice(age: u8) | trial | enter(age: u8) | stop | close | pass | reload

// Nobody moves in these outings, so only winter changes a dog.
test "whatever is pressed or reloaded, each dog has her two winters, and a year one Open at most" (
  steps: List<Step>,
) {
  var farm = farm_of(dogs_up_to(2, training: schooled))
  if each(false, true) { end_trial(edit farm) }
  for step in steps {
    match step {
      :keep => farm.keep_pup(0)
      :skip => farm.skip_to_trial()
      :practice(age) => farm.set_out(:paddock, Set.of(Ewe.all[..2]), age: age % 4)
      :trial => end_trial(edit farm)
      :enter(age) => farm.set_out(:open, Set.of(Ewe.all), age: age % 4)
      :stop => if farm.outing is not none { call_home(edit farm) }
      :close => farm.close_outing()
      :pass => farm.pass_open()
      :reload => farm = json.decode<Farm>(json.encode(farm))
    }

    // Moss's first winter was before this farm was saved.
    winters = [min(farm.year() - 2, 1), min(farm.year() - 2, 2)]
    expect farm.dogs()[..2].map(dog => Int(dog.training.range)) == winters.map(n => 90 - 20 * n)
    expect Set.of(farm.opens.map(open => open.year)).size == farm.opens.size
  }
}
