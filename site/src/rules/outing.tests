// Saving an outing as it goes, and playing it again from what was saved.
import ./farm { Farm }
import ./farm_helpers { farm_with_moss, outing_of, play_to, play_to_the_end, run_of, sent }
import ./helpers { Turn, advance_by }

test "an outing that's saved and read back is the one that was played" (turns: List<Turn>) {
  var farm = sent(farm_with_moss(), :orchard, [:pansy, :agnes])
  var run = run_of(farm)
  var calls = List<Call>()
  for turn in turns {
    calls.push(Call { tick: run.scene.tick, whistle: turn.whistle })
    run.whistle(turn.whistle)
    advance_by(edit run, turn.then_ticks)
  }

  play_to(edit farm, run.scene.tick, calls: calls)
  replayed = run_of(json.decode<Farm>(json.encode(farm)))
  expect replayed.scene.sheep == run.scene.sheep and replayed.scene.dog == run.scene.dog
  expect replayed.scene.events == run.scene.events and replayed.ending == run.ending
}

test "an outing can't be closed early, wound back or closed twice" {
  var farm = sent(farm_with_moss(), :paddock, Ewe.all[..2])
  play_to(edit farm, 50)
  play_to(edit farm, 20)
  farm.close_outing()
  expect farm.outing?.ticks == 50

  play_to_the_end(edit farm)
  farm.close_outing()
  farm.close_outing()
  expect farm.month == :may
}

fn losses_to(ewe: Ewe, farm: Farm) -> Int { run_of(farm).scene.flock.record(ewe, 1).stood_firm }

// Half a minute into her first practice, Moss has had one whistle and has backed down from Duchess.
fn farm_after_a_loss() -> Farm {
  var farm = sent(farm_with_moss(), :paddock, [:clover, :duchess])
  play_to(edit farm, 900, calls: [Call { tick: 30, whistle: :left }])
  farm
}

test "a lost standoff can't be wiped out by swapping the ewe for another" {
  var farm = sent(farm_with_moss(), :paddock, [:clover, :duchess])
  play_to(edit farm, 900)
  expect losses_to(:duchess, farm) == 1
  farm.note_progress(Outing { ..outing_of(farm), ewes: Set.of([Ewe.clover, Ewe.button]) })
  expect losses_to(:duchess, farm) == 1
}

test "no other telling of an outing replaces the one that's saved" {
  var farm = farm_after_a_loss()
  saved = copy outing_of(farm)
  later = Outing { ..saved, ticks: 901 }
  farm.note_progress(
    each(
      Outing { ..later, seed: saved.seed + 1 },
      Outing { ..later, field: :orchard },
      Outing { ..later, age: 1 },
      Outing { ..later, ewes: Set.of([Ewe.clover, Ewe.button, Ewe.duchess]) },
      Outing { ..later, calls: [] },
      Outing { ..later, calls: [Call { tick: 30, whistle: :right }] },
      Outing { ..later, calls: [Call { tick: 31, whistle: :left }] },
      Outing { ..later, calls: saved.calls + [Call { tick: 899, whistle: :lie_down }] },
      Outing { ..later, ticks: 899, is_called_home: true },
    )
  )
  expect outing_of(farm) == saved and losses_to(:duchess, farm) == 1
}

test "a whistle on the very tick that was saved is kept, and nothing is once she's called home" {
  var farm = farm_after_a_loss()
  var progress = copy outing_of(farm)
  progress.calls.push(Call { tick: 900, whistle: :lie_down })
  progress.is_called_home = true
  farm.note_progress(progress)
  farm.note_progress(Outing { ..progress, ticks: 901, is_called_home: each(true, false) })
  expect outing_of(farm) == progress
}
