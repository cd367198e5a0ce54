import ./dog { Instincts, Level }
import ./helpers { Turn, advance_by, advance_until, left_alone, patient, pup, start }
import ./memory { Record }
import ./run { Run }

fn facing(ewe: Ewe) -> Run {
  var run = start(:paddock, pup(patient), [ewe])
  advance_until(edit run, it => it.scene.standoff is not none)
  run
}

test "a ewe who gives way builds the pup's nerve, and gives no more trouble that evening" {
  run = left_alone(facing(:button))
  expect run.scene.verdicts()
    == [Verdict { ewe: :button, outcome: :ewe_gave_way, nerve: 6, defiance: -5 }]
  expect run.scene.flock.record(:button, 1) == Record { gave_way: 1, defiance: 11 }
}

test "a ewe who wins learns to defy the pup, and marches back down the field" {
  var run = facing(:agnes)
  advance_until(edit run, it => it.scene.standoff is none)
  expect run.scene.flock.record(:agnes, 1) == Record { stood_firm: 1, defiance: 66 }
  expect run.scene.intent.move == :retreat and run.scene.sheep[0].mood == :defiant
}

test "calling her off in time is counted, and leaves no mark on either of them" {
  var run = facing(:agnes)
  advance_by(edit run, 35)
  run.whistle(each(Whistle.left, Whistle.right))
  expect run.scene.verdicts()
    == [Verdict { ewe: :agnes, outcome: :called_off, nerve: 0, defiance: 0 }]
  expect run.scene.flock.record(:agnes, 1) == Record { called_off: 1, defiance: 58 }
}

test "a whistle in a standoff's first second doesn't break it off" {
  var run = facing(:agnes)
  run.whistle(:left)
  advance_by(edit run, 5)
  expect run.scene.standoff is not none
}

test "calling her off or home once she has faltered counts as backing down" {
  var run = facing(:agnes)
  advance_by(edit run, 70)
  if each(true, false) { run.whistle(:left) } else { run.call_home() }
  expect run.scene.flock.record(:agnes, 1) == Record { stood_firm: 1, defiance: 66 }
}

test "stopping the practice can't save her from a standoff that's out of earshot" {
  var run = start(:fell, pup(patient), [:duchess])
  advance_until(edit run, it => it.scene.standoff is not none)
  expect not run.can_hear()
  run.call_home()
  expect run.scene.flock.record(:duchess, 1).stood_firm == 1
}

test "a standoff is still remembered if the ewe ends up in the pen in the middle of it" {
  var scene = facing(:agnes).scene
  scene.sheep[0].position = at(0.0, -5.0)
  var run = Run(scene)
  run.advance()
  expect run.ending == some(:complete) and run.scene.flock.record(:agnes, 1).stood_firm == 1
}

// A standoff in the paddock, which starts with this many ticks left on the clock.
fn facing_the_clock(dog: Dog, edge: Int, ticks_left: Int) -> Run {
  var scene = facing(:pansy).scene
  scene.dog = dog
  scene.standoff = Standoff { ewe: :pansy, edge }
  scene.tick = 75 * 30 - ticks_left
  Run(scene)
}

test "lying her down just before time runs out doesn't lose a standoff that her dive would win" {
  var run = facing_the_clock(pup(), -1, 60)
  advance_by(edit run, 58)
  if each(false, true) { run.whistle(:lie_down) }
  advance_by(edit run, 2)
  expect run.ending == some(:out_of_time) and run.scene.count_of(:ewe_gave_way) == 1
}

// A handler who keeps her down whistles again only as each order lapses.
fn is_won(take run: Run, is_kept_down: Bool) -> Bool {
  while run.scene.standoff is not none {
    if is_kept_down and run.order is none { run.whistle(:lie_down) }
    run.advance()
  }

  run.scene.count_of(:ewe_gave_way) == 1
}

test "in a fetch, whenever it ends, keeping her down from any moment wins what silence would" (
  rush: Level,
  steadiness: Level,
  moment: u8,
) {
  dog = pup(Instincts { width: 50, eye: 50, rush }, Training { steadiness })
  ticks_to_spare = each(1, 5, 60, 200)
  for edge in -12..=4 {
    var run = facing_the_clock(dog, edge, Int(moment % 160) + ticks_to_spare)
    advance_by(edit run, moment % 160)
    if is_won(run, is_kept_down: false) { expect is_won(run, is_kept_down: true) }
  }
}

fn edge_in(run: Run) -> Int { run.scene.standoff?.edge else panic("no ewe is facing her") }

test "a ewe who has won before is that much harder in the next outing" {
  first = left_alone(facing(:mabel)).scene
  expect first.flock.record(:mabel, 1) == Record { stood_firm: 2, defiance: 52 }

  // The pup and the seed are as they were, so only what Mabel remembers is different.
  var again = Run(Scene(:paddock, pup(patient), first.flock, [:mabel], 1))
  advance_until(edit again, it => it.scene.standoff is not none)
  expect edge_in(again) == edge_in(facing(:mabel)) - 16
}

test "a ewe stops challenging for the day once she has won twice" {
  run = left_alone(start(:fell, pup(patient), [:duchess], seed: each(1..4)))
  expect run.scene.verdicts().map(verdict => verdict.outcome)
    == [:dog_backed_down, :dog_backed_down]
}

test "a ewe doesn't argue with a dog who has far outgrown her" {
  run = left_alone(start(:paddock, pup(training: Training { nerve: 60 }), [:clover, :button]))
  expect run.scene.verdicts().is_empty()
}

test "however she's whistled, each ewe's record is the tally of her standoffs, and nobody escapes" (
  field: Field,
  instincts: Instincts,
  turns: List<Turn>,
  seed: u8,
) {
  var run = start(field, pup(instincts), [:button, :pansy, :bramble], seed: seed)
  for turn in turns {
    run.whistle(turn.whistle)
    advance_by(edit run, turn.then_ticks)
    expect field.is_within_walls(run.scene.runner.position)
    expect run.scene.sheep.all(sheep => field.is_within_walls(sheep.position))
  }

  run.call_home()
  for ewe in Ewe.all {
    record = run.scene.flock.record(ewe, 1)
    own = run.scene.verdicts().filter(verdict => verdict.ewe == ewe)
    expect own.size == run.scene.events.count(event => event.what == :challenged(ewe))
    expect record.gave_way == own.count(verdict => verdict.outcome == :ewe_gave_way)
    expect record.stood_firm == own.count(verdict => verdict.outcome == :dog_backed_down)
    expect record.called_off == own.count(verdict => verdict.outcome == :called_off)
  }
}
