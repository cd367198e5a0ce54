import ./rules/dog { Training }
import ./rules/field { Field }
import ./rules/helpers { advance_by, advance_until, hasty, pup, start }

fn caption_when(field: Field, condition: fn(Run) -> Bool) -> Text {
  var run = start(field, pup(hasty), [:duchess])
  advance_until(edit run, condition)
  caption(run)
}

test "the player is told to whistle only when she can hear it" {
  expect caption_when(:paddock, it => it.scene.runner.move == :itch)
    == "She's about to dive in! Lie her down."
  expect caption_when(:fell, it => it.scene.runner.move == :itch)
    == "She's about to dive in, and can't hear you."
  expect caption_when(:paddock, it => it.scene.standoff is not none)
    .starts_with("Duchess stamps. Keep")
  expect caption_when(:fell, it => it.scene.standoff is not none).ends_with("You can only watch.")
}

test "her outrun is put down to habit only if she has one" {
  (lean, words) = each(
    (50, "She runs out to her left."),
    (80, "She runs out to her right, the way you've sent her most."),
  )
  var run = start(:trial, pup(training: Training { lean }), [:clover])
  advance_by(edit run, 40)
  expect caption(run) == words
}
