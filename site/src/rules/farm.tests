import ./helpers { good_whistle }
import ./memory { Record }
import ./outing { Call }
import ./standoff { edge_over }
import ./whistle { Whistle }

fn farm_with_pup() -> Farm {
  var farm = Farm(7)
  farm.keep_pup(1)
  farm
}

fn play_to_the_end(edit farm: Farm) {
  outing = farm.outing else panic("she isn't out")
  farm.note_progress(Outing { ..outing, ticks: 100_000 })
  farm.close_outing()
}

test "six practices lead to the trial, and then to a litter of her own" {
  var farm = farm_with_pup()
  for _ in 0..6 {
    expect farm.month != :october
    farm.set_out(:paddock, Set.of([Ewe.clover, Ewe.button]))
    play_to_the_end(edit farm)
  }

  farm.set_out(:trial, Set.of(Ewe.all))
  play_to_the_end(edit farm)
  expect farm.year() == 2 and farm.pup is none and farm.litter().mother.name == "Moss"
}

test "a ewe who defied the mother meets the daughter afresh" {
  var farm = farm_with_pup()
  farm.skip_to_trial()
  farm.set_out(:trial, Set.of(Ewe.all))
  play_to_the_end(edit farm)
  farm.keep_pup(0)
  expect farm.flock.record(:duchess, 1).defiance > 79
  expect farm.flock.record(:duchess, 2) == Record { defiance: 79 }
}

test "a plan that doesn't suit the month is refused" {
  var farm = farm_with_pup()
  farm.set_out(:paddock, Set.of(Ewe.all[..each(0, 1, 5)]))
  farm.set_out(:trial, Set.of(Ewe.all))
  farm.skip_to_trial()
  farm.set_out(:paddock, Set.of(Ewe.all[..3]))
  farm.set_out(:trial, Set.of(Ewe.all[..7]))
  expect farm.month == :october and farm.outing is none
}

test "an outing can't be closed early, wound back or closed twice" {
  var farm = farm_with_pup()
  farm.set_out(:paddock, Set.of(Ewe.all[..2]))
  outing = farm.outing else panic("she isn't out")
  farm.note_progress(Outing { ..outing, ticks: 50 })
  farm.note_progress(Outing { ..outing, ticks: 20 })
  farm.close_outing()
  expect farm.outing?.ticks == 50

  play_to_the_end(edit farm)
  farm.close_outing()
  expect farm.month == :may
}

data Turn { whistle: Whistle, then_ticks: u8 }

test "an outing that's saved and read back is the one that was played" (turns: List<Turn>) {
  var farm = farm_with_pup()
  farm.set_out(:orchard, Set.of([Ewe.pansy, Ewe.agnes]))
  var run = farm.run() else panic("she isn't out")
  var outing = copy farm.outing else panic("she isn't out")
  for turn in turns {
    outing.calls.push(Call { tick: run.scene.tick, whistle: turn.whistle })
    run.whistle(turn.whistle)
    for _ in 0..turn.then_ticks { run.advance() }
  }

  farm.note_progress(Outing { ..outing, ticks: run.scene.tick })
  replayed = json.decode<Farm>(json.encode(farm)).run() else panic("she isn't out")
  expect replayed.scene.sheep == run.scene.sheep and replayed.scene.dog == run.scene.dog
  expect replayed.scene.events == run.scene.events and replayed.ending == run.ending
}

// The handler looks up about once a second.
fn go_out(edit farm: Farm, field: Field, ewes: [Ewe], is_whistling: Bool) -> Run {
  farm.set_out(field, Set.of(ewes))
  var run = farm.run() else panic("she isn't out")
  var outing = copy farm.outing else panic("she isn't out")
  while run.ending is none {
    if is_whistling and run.scene.tick % 30 == 0 and good_whistle(run) is some(whistle) {
      outing.calls.push(Call { tick: run.scene.tick, whistle })
      run.whistle(whistle)
    }

    run.advance()
  }

  farm.note_progress(Outing { ..outing, ticks: run.scene.tick })
  farm.close_outing()
  run
}

// The four most stubborn ewes over whom she has at least this edge, or else the meekest two.
fn ewes_for(farm: Farm, least_edge: Int) -> List<Ewe> {
  dog = farm.pup else panic("there's no pup")
  ewes = Ewe.all.filter(ewe => edge_over(dog, ewe, farm.flock.defiance(ewe, dog)) >= least_edge)
  if ewes.size < 2 { Ewe.all[..2] } else { ewes[max(ewes.size - 4, 0)..] }
}

const sensible_fields: List<Field> = [:paddock, :paddock, :orchard, :tarn, :fell, :fell]

// Her score at the trial, after a season with ewes over whom she has at least this edge.
fn score_after_season(seed: Seed, index: Int, least_edge: Int, is_whistling: Bool) -> Int? {
  var farm = Farm(seed)
  farm.keep_pup(index)
  for field in sensible_fields {
    _ = go_out(edit farm, field, ewes_for(farm, least_edge), is_whistling)
  }

  score(go_out(edit farm, :trial, Ewe.all, is_whistling))
}

const seeds: List<Seed> = [1, 2, 3, 4, 5]

test "any pup can be brought on to win" {
  index = each(0..3)
  expect seeds.any(seed => (score_after_season(seed, index, -3, true) else 0) > 91)
}

// One unlucky standoff can spoil any season, so this is the mean of fifteen.
fn mean_score(least_edge: Int, is_whistling: Bool) -> Int {
  seeds.sum(
    seed => [0, 1, 2].sum(index => score_after_season(seed, index, least_edge, is_whistling) else 0)
  ) / 15
}

test "both the choice of sheep and the whistles matter" {
  bold = mean_score(-3, true)
  expect bold >= 80 and mean_score(6, true) < bold - 15 and mean_score(-3, false) < bold - 15
}

test "a pup who's set on the worst ewes all summer never pens the flock" {
  expect score_after_season(1, each(0..3), -100, true) is none
}
