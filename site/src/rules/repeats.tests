import ./helpers { advance_until, pup, start }

test "a key that repeats on every tick whistles five times in two seconds, in earshot or out" {
  var run = start(:trial, pup(), [:clover]), calls = List<Call>()
  if each(false, true) { advance_until(edit run, it => not it.can_hear()) }
  whistle = each(Whistle.all)
  for _ in 0..60 {
    if not is_idle_repeat(whistle, calls, run) {
      calls.push(Call { tick: run.scene.tick, whistle })
      run.whistle(whistle)
    }

    run.advance()
  }

  expect calls.size == 5
}
