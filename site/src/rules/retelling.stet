part of outing

// The proof that an outing which continues another replays all of that one first. The spec
// functions say what a replay comes to, and are none for a call that wouldn't return.

fn after_tick(take run: Run) -> Run? {
  claim if result is some(next) { follows(next.scene, run.scene) }
  claim if result is some(next) and run.ending is none { next.scene.tick == run.scene.tick + 1 }

  var next = copy run
  next.advance()
  next
}

fn after_whistle(take run: Run, whistle: Whistle) -> Run? {
  claim if result is some(next) { follows(next.scene, run.scene) }

  var next = copy run
  next.whistle(whistle)
  next
}

spec fn at_tick(run: Run, tick: Int) -> Run? {
  decreases max(tick - run.scene.tick, 0)
  claim if result is some(later) { follows(later.scene, run.scene) }

  if run.scene.tick >= tick or run.ending is not none { return run }
  at_tick(try after_tick(run), tick)
}

spec fn after_calls(start: Run, calls: [Call]) -> Run? {
  last = calls.last() else return start
  waiting = try at_tick(try after_calls(start, calls[..calls.size - 1]), last.tick)
  after_whistle(waiting, last.whistle)
}

spec fn as_far_as(start: Run, calls: [Call], tick: Int) -> Run? {
  at_tick(try after_calls(start, calls), tick)
}

// Stopping at an earlier tick on the way makes no difference.
proof fn passes_through(run: Run, earlier: Int, later: Int) {
  require earlier <= later, at_tick(run, later) is not none
  decreases max(earlier - run.scene.tick, 0)

  claim at_tick(run, earlier) is some(then) and identical(at_tick(then, later), at_tick(run, later))

  if run.scene.tick < earlier and run.ending is none and after_tick(run) is some(next) {
    passes_through(next, earlier, later)
  }
}

// Whistles that came no sooner than `tick` change nothing before it.
proof fn later_calls_leave_the_past(start: Run, calls: [Call], known: Size, tick: Int, end: Int) {
  require known <= calls.size, tick <= end, as_far_as(start, calls, end) is not none
  require every i in known..calls.size { calls[i].tick >= tick }
  decreases calls.size

  claim as_far_as(start, calls[..known], tick) is some(then)
    and as_far_as(start, calls, end) is some(now)
    and follows(now.scene, then.scene)

  if known < calls.size {
    later_calls_leave_the_past(
      start,
      calls[..calls.size - 1],
      known,
      tick,
      calls[calls.size - 1].tick,
    )
  } else if after_calls(start, calls) is some(run) {
    passes_through(run, tick, end)
  }
}

// So whatever had happened by the earlier save, each standoff included, has still happened.
pub proof fn nothing_is_taken_back(later: Outing, earlier: Outing, dog: Dog, flock: Flock) {
  require later.continues(earlier)

  claim if later.replay(dog, flock) returns now and earlier.replay(dog, flock) returns then {
    follows(now.scene, then.scene)
  }

  if later.replay(dog, flock) returns _ and earlier.replay(dog, flock) returns _ {
    start = later.start(dog, flock)
    prove Ewe.all.filter(ewe => later.ewes.has(ewe)) == Ewe.all.filter(ewe => earlier.ewes.has(ewe))
    prove identical(start, earlier.start(dog, flock))
    later_calls_leave_the_past(start, later.calls, earlier.calls.size, earlier.ticks, later.ticks)
  }
}
