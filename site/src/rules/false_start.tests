// When a false start is allowed, and what it leaves of the farm.
import ./dog { Training }
import ./ewe { Ewe }
import ./farm { Farm }
import ./farm_helpers {
  dog_of_year, end_trial, farm_of, give_up, outing_of, play_to, played_to_year, run_of, sent,
}
import ./field { Field, practice_fields }
import ./helpers { advance_until, schooled }
import ./outing { Call, Outing }
import ./standoff { Outcome }
import ./whistle { Whistle }

fn false_start(edit farm: Farm) {
  seen = copy farm.outing else return
  farm.take_false_start(seen)
}

test "a false start leaves the farm as it was before she was sent, until fifteen seconds have run" {
  before = played_to_year(3)
  (ticks, is_in_time) = each((0, true), (449, true), (450, false))
  var farm = copy before
  farm.set_out(:fell, Set.of([Ewe.clover, Ewe.button]), age: each(0..3))
  play_to(edit farm, ticks, calls: [Call { tick: 0, whistle: :left }])
  out = copy farm
  false_start(edit farm)
  expect farm == if is_in_time { before } else { out }
}

test "no false start takes back a standoff, whether it's under way, won, lost or called off" {
  (nerve, outcome) =
    each((15, Outcome.dog_backed_down), (15, Outcome.called_off), (90, Outcome.ewe_gave_way))
  before = farm_of([dog_of_year(1, training: Training { ..schooled, nerve })])
  var farm = copy before
  farm.set_out(:paddock, Set.of([Ewe.clover, Ewe.duchess]))
  var run = run_of(farm)
  advance_until(edit run, it => it.scene.standoff is not none)
  turned = run.scene.tick

  var in_time = copy farm
  play_to(edit in_time, turned - 1)
  false_start(edit in_time)
  expect in_time == before

  play_to(edit farm, turned)
  false_start(edit farm)
  expect farm.run()?.scene.standoff is not none

  var later = Outing { ..outing_of(farm), ticks: 449 }
  if outcome == :called_off { later.calls.push(Call { tick: turned + 30, whistle: :left }) }
  farm.note_progress(later)
  false_start(edit farm)
  expect farm.run()?.scene.count_of(outcome) == 1 and farm.run()?.ending is none
}

test "there's no false start once she's called home, or at the trial or the Open" {
  var farm = played_to_year(2)
  field = each(Field.paddock, Field.trial, Field.open)
  if field == :trial { farm.skip_to_trial() }
  if field == :open { end_trial(edit farm) }
  ewes = if field == :paddock { Ewe.all[..2] } else { Ewe.all[..] }
  farm.set_out(field, Set.of(ewes), age: if field == :open { 1 } else { 0 })
  farm.note_progress(Outing { ..outing_of(farm), ticks: 1, is_called_home: field == :paddock })
  out = copy farm
  false_start(edit farm)
  expect farm == out
}

test "a false start that was meant for another outing leaves this one alone" {
  var farm = sent(played_to_year(2), :paddock, Ewe.all[..2])
  seen = copy outing_of(farm)
  is_next_month = each(true, false)
  if is_next_month { give_up(edit farm) } else { false_start(edit farm) }
  farm.set_out(:paddock, Set.of(Ewe.all[..2]), age: if is_next_month { 0 } else { 1 })
  farm.take_false_start(seen)
  expect farm.outing is not none
}

data Attempt { age: u8, field: u8, ewe: u8, whistle: Whistle, seconds: u8, is_regretted: Bool }

test "a summer with any number of false starts ends just like one without" (
  attempts: List<Attempt>,
) {
  var farm = played_to_year(3), plain = copy farm, practices = 0
  for attempt in attempts {
    (field, age) = (practice_fields[attempt.field % 4], Int(attempt.age % 3))
    ewes = Set.of([Ewe.clover, Ewe.all[1 + attempt.ewe % 7]])
    farm.set_out(field, ewes, age: age)
    begun = copy farm.outing else break
    calls: List<Call> = [Call { tick: 0, whistle: attempt.whistle }]
    played = Outing { ..begun, calls, ticks: 30 * Int(attempt.seconds % 17) }
    farm.note_progress(played)
    if attempt.is_regretted { false_start(edit farm) }
    if farm.outing is none { continue }

    give_up(edit farm)
    plain.set_out(field, ewes, age: age)
    plain.note_progress(played)
    give_up(edit plain)
    practices += 1
  }

  expect farm == plain and Int(farm.month) == practices <= 6
}
