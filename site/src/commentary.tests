import ./rules/dog { Training }
import ./rules/field { Field }
import ./rules/helpers { advance_by, advance_until, hasty, pup, start }

fn caption_when(field: Field, condition: fn(Run) -> Bool) -> Text {
  var run = start(field, pup(hasty), [:duchess])
  advance_until(edit run, condition)
  caption(run)
}

test "the player is told to whistle only when she can hear it" {
  expect caption_when(:paddock, it => it.scene.runner.move == :itch)
    == "She's about to dive in! Lie her down."
  expect caption_when(:fell, it => it.scene.runner.move == :itch)
    == "She's about to dive in, and can't hear you."
  expect caption_when(:paddock, it => it.scene.standoff is not none)
    .starts_with("Duchess stamps. Keep")
  expect caption_when(:fell, it => it.scene.standoff is not none).ends_with("You can only watch.")
}

test "her outrun is put down to habit only if she has one" {
  (lean, words) = each(
    (50, "She runs out to her left."),
    (80, "She runs out to her right, the way you've sent her most."),
  )
  var run = start(:trial, pup(training: Training { lean }), [:clover])
  advance_by(edit run, 40)
  expect caption(run) == words
}

test "the caption follows a standoff from the ewe's first stamp until the dog backs away" {
  var run = start(:paddock, pup(), [:clover, :duchess], seed: 1)
  advance_until(edit run, it => it.scene.standoff?.ewe == some(:duchess))
  expect caption(run)
    == "Duchess stamps. Keep lying her down to help, or call her off left or right."
  advance_until(edit run, it => it.scene.standoff is some(standoff) and standoff.courage < 5_000)
  expect caption(run) == "It's too late to call her off. Lying down helps."
  advance_until(edit run, it => it.scene.is_about_to_rush())
  expect caption(run) == "She's about to dive at Duchess! Lie her down."
  advance_until(edit run, it => it.scene.count_of(:dog_backed_down) == 1)
  run.advance()
  expect caption(run) == "She backs away with her tail down."
}
