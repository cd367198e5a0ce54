import ./dog { Instincts, Level, Training }
import ./ewe { Ewe }
import ./farm { Farm }
import ./farm_helpers { farm_of, give_up, play_until, run_of, sent }
import ./field { Field, practice_fields }
import ./helpers { Turn, advance_by, advance_until, left_alone, pup, start }
import ./run { Run }

fn off_balance(run: Run) -> F64 { run.scene.sight()?.off_balance else 0.0 }

fn is_behind_sheep(run: Run) -> Bool {
  run.scene.runner.move == :walk_up and off_balance(run).abs() < 0.2
}

test "from behind the sheep, left and right send her to that side of the screen" {
  var run = start(:paddock, pup(training: Training { balance: 100 }), [:clover])
  advance_until(edit run, is_behind_sheep)
  from = run.scene.runner.position.x
  (whistle, sign) = each((Whistle.left, -1.0), (Whistle.right, 1.0))
  run.whistle(whistle)
  advance_by(edit run, 21)
  expect (run.scene.runner.position.x - from) * sign > 3.0
  expect run.order is none
}

test "lying her down when she's about to rush stops it, and teaches steadiness" {
  var run = start(:paddock, pup(Instincts { width: 50, eye: 0, rush: 100 }), [:clover])
  advance_until(edit run, it => it.scene.is_about_to_rush())
  run.whistle(:lie_down)
  advance_by(edit run, 50)
  expect not run.scene.events.any(event => event.what == :rushed)
  expect run.scene.dog.training.steadiness == 16
}

test "a lesson in balance doesn't crowd out one in steadiness" {
  var run = start(:paddock, pup(Instincts { width: 50, eye: 0, rush: 100 }), [:clover])
  advance_until(edit run, it => it.scene.is_about_to_rush() and 0.3 < off_balance(it).abs() < 2.0)
  run.whistle(if off_balance(run) > 0.0 { :left } else { :right })
  run.whistle(:lie_down)
  expect run.scene.dog.training.balance == 14 and run.scene.dog.training.steadiness == 16
}

test "lying her down for no reason teaches nothing" {
  var run = start(:paddock, pup(), [:clover])
  run.whistle(:lie_down)
  expect run.scene.dog.training == Training {}
}

test "a whistle toward the spot behind the sheep teaches balance, and one away from it muddles her" {
  var run = start(:paddock, pup(), [:clover])
  advance_until(edit run, it => 0.5 < off_balance(it) < 1.5)
  (whistle, balance, lean) = each((Whistle.left, 14, 48), (Whistle.right, 9, 52))
  for _ in 0..5 { run.whistle(whistle) }
  expect run.scene.dog.training == Training { balance, lean }
}

test "whistles teach her less in an outing, the bigger the field is" {
  (field, most) = each((Field.paddock, 20), (Field.orchard, 16), (Field.tarn, 12), (Field.fell, 8))
  var scene = start(field, pup(), [:clover]).scene
  scene.runner.move = :itch
  for _ in 0..6 {
    scene.hear(:lie_down)
    scene.tick += 60
  }

  expect scene.dog.training.steadiness == 10 + most
}

test "on her own, she sets off on the side that she leans to" {
  (lean, side) = each((20, Move.flank(:left)), (80, Move.flank(:right)))
  var run = start(:trial, pup(training: Training { lean }), [:clover], seed: each(0..5))
  advance_by(edit run, 40)
  expect run.scene.runner.move == side
}

// A practice in which this whistle is repeated all the while, so that one counts every two seconds.
fn practice_sending(edit farm: Farm, whistle: Whistle, counted: Int) {
  farm = sent(farm, :paddock, [:clover, :button])
  play_until(
    edit farm,
    it => it.scene.tick == 60 * counted,
    handler: it => if it.scene.tick % 12 == 0 { whistle } else { none },
  )
  give_up(edit farm)
}

test "her lean stops at 0, so 29 rights outweigh the 33 lefts that came before them" {
  var farm = farm_of([pup()])
  practice_sending(edit farm, :left, 33)
  expect farm.pup?.training.lean == 0
  practice_sending(edit farm, :right, 29)
  expect farm.pup?.training.lean == 58

  farm.skip_to_trial()
  var run = run_of(sent(farm, :trial))
  advance_until(edit run, it => not it.can_hear())
  expect run.scene.runner.move == :flank(:right)
}

test "working far out stretches her range, and the paddock doesn't" {
  far = each(Field.fell, Field.trial)
  expect left_alone(start(far, pup(), [:clover])).scene.dog.training.range == 34
  expect left_alone(start(:paddock, pup(training: Training { range: 25 }), [
    :clover,
  ])).scene.dog.training.range == 25
}

test "whatever is whistled out of earshot, she does just what she'd have done in silence" (
  whistles: List<Whistle>,
  seed: u8,
) {
  var silent = start(:trial, pup(), [:clover, :agnes], seed: seed)
  advance_until(edit silent, it => not it.can_hear())
  var noisy = copy silent
  for whistle in whistles {
    if noisy.can_hear() { break }
    noisy.whistle(whistle)
    advance_by(edit noisy, 10)
    advance_by(edit silent, 10)
  }

  expect noisy.scene.runner == silent.scene.runner and noisy.scene.dog == silent.scene.dog
}

test "one whistle at the start of the trial doesn't steer her once she's out of earshot" {
  (lean, whistle, habit) =
    each((30, Whistle.right, Move.flank(:left)), (70, Whistle.left, Move.flank(:right)))
  var run = start(:trial, pup(training: Training { lean, range: 100 }), Ewe.all)
  run.whistle(whistle)
  advance_until(edit run, it => not it.can_hear())

  // For as long as she could hear, she kept to the way that she was sent.
  expect run.scene.runner.move == whistle.move()
  advance_by(edit run, 7)
  expect run.scene.runner.move == habit
}

test "whatever she heard on her way out, beyond earshot her outrun is on her favored side" (
  turns: List<Turn>,
  instincts: Instincts,
  lean: Level,
  seed: u8,
) {
  var run = start(:trial, pup(instincts, Training { lean }), [:clover, :button], seed: seed)
  for turn in turns {
    if not run.can_hear() or run.scene.tick > 1_500 { break }
    run.whistle(turn.whistle)
    advance_by(edit run, turn.then_ticks % 30)
  }

  // She finishes the move that she's making, which takes a fifth of a second.
  advance_until(edit run, it => not it.can_hear())
  advance_by(edit run, 6)
  habit = Move.flank(if lean <= 50 { :left } else { :right })
  while off_balance(run).abs() > 2.7 {
    gap = run.scene.sight()?.gap else panic("the sheep are still out")
    run.advance()

    // Close to the sheep, the urge to dive in may end her outrun.
    if gap <= 13.0 and run.scene.runner.move == :itch { break }
    expect run.scene.runner.move == habit or run.scene.runner.move == :look_back
  }
}

test "a key that's held down as she sets off at the trial doesn't undo a summer's habit" {
  var run = start(:trial, pup(training: Training { lean: 36, range: 100 }), Ewe.all)
  while run.can_hear() {
    run.whistle(:right)
    advance_by(edit run, 12)
  }

  advance_by(edit run, 7)
  expect run.scene.runner.move == :flank(:left)
}

fn taught_by_whistles(run: Run) -> List<Int> {
  training = run.scene.dog.training
  [training.balance, training.steadiness, training.lean]
}

test "however she's whistled, nothing that it teaches her changes twice in two seconds" (
  field: Field,
  instincts: Instincts,
  turns: List<Turn>,
  seed: u8,
) {
  var run = start(field, pup(instincts), [:clover, :mabel], seed: seed)
  var changed_at = [-60; 3]
  for turn in turns {
    before = taught_by_whistles(run)
    run.whistle(turn.whistle)
    for i, amount in taught_by_whistles(run) {
      if amount == before[i] { continue }
      expect run.scene.tick >= changed_at[i] + 60
      changed_at[i] = run.scene.tick
    }

    advance_by(edit run, turn.then_ticks % 90)
  }
}

test "at the trial she obeys a whistle, and beyond earshot she still takes the side that she had" {
  var run = start(:trial, pup(training: Training { lean: 50 }), Ewe.all)
  run.whistle(:right)
  run.advance()
  expect run.scene.runner.move == :flank(:right) and run.scene.dog.training.lean == 50
  advance_until(edit run, it => not it.can_hear())
  advance_by(edit run, 7)
  expect run.scene.runner.move == :flank(:left)
}

test "on any practice field, the same whistle does move her favored side" {
  var run = start(each(practice_fields), pup(training: Training { lean: 50 }), [:clover, :button])
  run.whistle(:right)
  expect run.scene.dog.training.lean == 52
}
