// Whole seasons with a simulated handler, which show that the game is fair.
import ./ewe { Ewe }
import ./farm { Farm, Seed }
import ./farm_helpers { end_trial, has_ended, play_until }
import ./field { Field }
import ./helpers { good_whistle }
import ./standoff { edge_over }

// She's sent, the fetch is played out and it's closed. A handler who whistles looks up once a
// second.
fn go_out(edit farm: Farm, field: Field, ewes: [Ewe], is_whistling: Bool, age: Int = 0) {
  farm.set_out(field, Set.of(ewes), age: age)
  play_until(edit farm, has_ended, handler: it => if is_whistling and it.scene.tick % 30 == 0 {
    good_whistle(it)
  } else {
    none
  })

  farm.close_outing()
}

// The four most stubborn ewes over whom she has at least this edge, or else the meekest two.
fn ewes_for(farm: Farm, least_edge: Int, age: Int = 0) -> List<Ewe> {
  dog = farm.dogs_on_offer()[age]
  ewes = Ewe.all.filter(ewe => edge_over(dog, ewe, farm.flock.defiance(ewe, dog)) >= least_edge)
  if ewes.size < 2 { Ewe.all[..2] } else { ewes[max(ewes.size - 4, 0)..] }
}

const sensible_fields: List<Field> = [:paddock, :paddock, :orchard, :tarn, :fell, :fell]

// A first year, with ewes over whom she has at least this edge.
fn after_season(seed: Seed, index: Int, least_edge: Int, is_whistling: Bool) -> Farm {
  var farm = Farm(seed)
  farm.keep_pup(index)
  for field in sensible_fields {
    go_out(edit farm, field, ewes_for(farm, least_edge), is_whistling)
  }

  go_out(edit farm, :trial, Ewe.all, is_whistling)
  farm
}

fn score_after_season(seed: Seed, index: Int, least_edge: Int, is_whistling: Bool) -> Int? {
  after_season(seed, index, least_edge, is_whistling).careers[0].score
}

const seeds: List<Seed> = [1, 2, 3, 4, 5]

test "any pup can be brought on to win" {
  index = each(0..3)
  expect seeds.any(seed => (score_after_season(seed, index, -3, true) else 0) > 91)
}

// One unlucky standoff can spoil any season, so this is the mean of fifteen.
fn mean_score(least_edge: Int, is_whistling: Bool) -> Int {
  seeds.sum(
    seed => [0, 1, 2].sum(index => score_after_season(seed, index, least_edge, is_whistling) else 0)
  ) / 15
}

test "both the choice of sheep and the whistles matter" {
  bold = mean_score(-3, true)
  expect bold >= 80 and mean_score(6, true) < bold - 15 and mean_score(-3, false) < bold - 15
}

test "a pup who's set on the worst ewes all summer never pens the flock" {
  expect score_after_season(1, each(0..3), -100, true) is none
}

// Her points and her place at the next year's Open, after this many practices in the paddock.
fn open_after(take farm: Farm, practices: Int) -> (Int, Int?) {
  farm.keep_pup(0)
  for _ in 0..practices {
    go_out(edit farm, :paddock, ewes_for(farm, -3, age: 1), true, age: 1)
  }

  end_trial(edit farm)
  go_out(edit farm, :open, Ewe.all, true, age: 1)
  points = farm.opens[0].score
  (points else 0, points.map(it => farm.place_in(:open, 2, it)))
}

// README.md gives these figures, for each first pup of twenty farms.
test "a well-trained dog can win the Open after two practices, and does clearly worse after none" {
  set_time_limit(120s)
  var practiced = List<(Int, Int?)>(), rusty = List<(Int, Int?)>()
  for seed in 1..=20 {
    for index in 0..3 {
      farm = after_season(seed, index, -3, true)
      practiced.push(open_after(farm, 2))
      rusty.push(open_after(farm, 0))
    }
  }

  means = [practiced, rusty].map(runs => (runs.sum(run => run.0) + 30) / 60)
  wins = [practiced, rusty].map(runs => runs.count(run => run.1 == 1))
  expect wins[0] > 0 and means[1] <= means[0] - 10
  expect means == [80, 68] and wins == [12, 2]
}
