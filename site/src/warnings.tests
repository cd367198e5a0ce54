// The warnings about a plan, and the odds that they and the ewes' cards go by.
import ./rules/dog { Instincts, Level, Training }
import ./rules/field { practice_fields }
import ./rules/helpers { left_alone, play_out, pup, start }

// With this nerve, she meets a ewe with 42.
fn warning_for(field: Field, ewes: [Ewe], month: Month = :april) -> Text {
  outlook = Outlook { dog: pup(training: Training { nerve: 30 }), flock: Flock(), month }
  outlook.warning(field, ewes) else "none"
}

expect warning_for(:paddock, [:mabel, :thistle]) == "none"
expect warning_for(:paddock, []) == "none"
expect warning_for(:trial, Ewe.all, month: :october) == "none"
expect warning_for(:paddock, [:mabel, :agnes]).starts_with("Agnes is likely to see her off")
expect warning_for(:fell, [:mabel, :thistle]).starts_with("Thistle may turn on her out of earshot")
expect warning_for(:paddock, [:clover]).starts_with("None of these")
expect warning_for(:orchard, [:mabel], month: :july).starts_with("The trial is near")

expect warning_for(:orchard, [:mabel, :thistle])
  .starts_with("Thistle may turn on her out of earshot")

test "if a ewe who needs the handler's help turns out of earshot, the plan had warned of it" (
  seed: u8,
) {
  (field, ewe) = (each(practice_fields), each(Ewe.pansy, Ewe.thistle, Ewe.duchess))
  dog = pup(training: Training { nerve: ewe.stubbornness - 16 })
  outlook = Outlook { dog, flock: Flock(), month: :april }
  expect outlook.odds(ewe) == :hard

  var run = start(field, dog, [:clover, ewe], seed: seed)
  while run.ending is none and run.scene.standoff?.ewe != some(ewe) { run.advance() }
  if run.ending is none and not run.can_hear() {
    expect outlook.warning(field, [:clover, ewe])
      == "{ewe.label} may turn on her out of earshot, where you can't help."
  }
}

fn outlook_for_new_pup(rush: Level) -> Outlook {
  Outlook { dog: pup(Instincts { width: 50, eye: 50, rush }), flock: Flock(), month: :april }
}

// Her edge is 21 over Clover, 11 over Button and 1 over Pansy.
test "the hotter her head, the more edge she needs for the same odds" {
  (rush, odds) = each(
    (50, [Odds.easy, :easy, :even]),
    (75, [Odds.easy, :even, :hard]),
    (90, [Odds.easy, :hard, :hard]),
  )
  expect Ewe.all[..3].map(ewe => outlook_for_new_pup(rush).odds(ewe)) == odds
}

// With this eye, her edge over Thistle is her nerve less 35.
fn outlook_with_edge(edge: Int, rush: Level, steadiness: Level) -> Outlook {
  dog = pup(Instincts { width: 50, eye: 50, rush }, Training { nerve: edge + 35, steadiness })
  Outlook { dog, flock: Flock(), month: :april }
}

test "whatever her temper, a card says how she'd really fare" (rush: Level, steadiness: Level) {
  for edge in -12..=34 {
    outlook = outlook_with_edge(edge, rush, steadiness)
    lost_in = [-5, -4, -3, -2, -1, 0, 1, 2, 3, 4, 5].filter(
      mood => play_out(outlook.dog, edge + mood) != :ewe_gave_way
    )
    expect outlook.odds(:thistle) == match edge {
      31..=34 => Odds.meek
      6..=30 if lost_in.is_empty() => Odds.easy
      0..=30 if not lost_in.has(0) => Odds.even
      -8..=30 => Odds.hard
      else => Odds.hopeless
    }
  }
}

test "left alone with a ewe who's called an easy win, she never backs down" (
  rush: Level,
  steadiness: Level,
  seed: u8,
) {
  outlook = outlook_with_edge(each(6, 9, 12, 15, 18, 21), rush, steadiness)
  if outlook.odds(:thistle) == :easy {
    run = left_alone(start(:fell, outlook.dog, [:thistle], seed: seed))
    expect run.scene.count_of(:dog_backed_down) == 0
  }
}
