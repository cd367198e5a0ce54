import ./rules/dog { Instincts, Level, Training }
import ./rules/field { practice_fields }
import ./rules/helpers { pup, start }

// With this nerve, she meets a ewe with 42.
fn warning_for(field: Field, ewes: [Ewe], month: Month = :april) -> Text {
  outlook = Outlook { dog: pup(training: Training { nerve: 30 }), flock: Flock(), month }
  outlook.warning(field, ewes) else "none"
}

expect warning_for(:paddock, [:mabel, :thistle]) == "none"
expect warning_for(:paddock, []) == "none"
expect warning_for(:trial, Ewe.all, month: :october) == "none"
expect warning_for(:paddock, [:mabel, :agnes]).starts_with("Agnes is likely to see her off")
expect warning_for(:fell, [:mabel, :thistle]).starts_with("Thistle may turn on her out of earshot")
expect warning_for(:paddock, [:clover]).starts_with("None of these")
expect warning_for(:orchard, [:mabel], month: :july).starts_with("The trial is near")

expect warning_for(:orchard, [:mabel, :thistle])
  .starts_with("Thistle may turn on her out of earshot")

test "if a ewe who needs the handler's help turns out of earshot, the plan had warned of it" (
  seed: u8,
) {
  (field, ewe) = (each(practice_fields), each(Ewe.pansy, Ewe.thistle, Ewe.duchess))
  dog = pup(training: Training { nerve: ewe.stubbornness - 16 })
  outlook = Outlook { dog, flock: Flock(), month: :april }
  expect outlook.odds(ewe) == :hard

  var run = start(field, dog, [:clover, ewe], seed: seed)
  while run.ending is none and run.scene.standoff?.ewe != some(ewe) { run.advance() }
  if run.ending is none and not run.can_hear() {
    expect outlook.warning(field, [:clover, ewe])
      == "{ewe.label} may turn on her out of earshot, where you can't help."
  }
}

fn outlook_for_new_pup(rush: Level) -> Outlook {
  Outlook { dog: pup(Instincts { width: 50, eye: 50, rush }), flock: Flock(), month: :april }
}

// Her edge is 21 over Clover, 11 over Button and 1 over Pansy.
test "the hotter her head, the more edge she needs for the same odds" {
  (rush, odds) = each(
    (50, [Odds.easy, :easy, :even]),
    (75, [Odds.easy, :even, :hard]),
    (90, [Odds.easy, :hard, :hard]),
  )
  expect Ewe.all[..3].map(ewe => outlook_for_new_pup(rush).odds(ewe)) == odds
}
