// A key that's held down repeats far faster than anyone could whistle, so most of its repeats are
// left out.
import ./outing { Call }
import ./run { Run }
import ./whistle { Whistle }

const ticks_between_repeats = 12

pub fn is_idle_repeat(whistle: Whistle, earlier: [Call], run: Run) -> Bool {
  last = earlier.last() else return false
  is_repeat = last.whistle == whistle and run.scene.tick < last.tick + ticks_between_repeats
  is_repeat and not would_tell(whistle, run)
}

// The one before may have come when she couldn't hear, or too soon to call her off.
fn would_tell(whistle: Whistle, run: Run) -> Bool {
  calls_her_off =
    whistle != :lie_down and run.scene.standoff is some(standoff) and standoff.has_set_in()
  run.can_hear() and (run.order?.whistle != some(whistle) or calls_her_off)
}

// Only the claim below uses this.
fn after(whistle: Whistle, take run: Run) -> Run {
  run.whistle(whistle)
  run
}

// A whistle that's left out wouldn't have given her a new order, or called her off a standoff.
pub proof fn no_telling_whistle_is_left_out(whistle: Whistle, earlier: [Call], run: Run) {
  claim if is_idle_repeat(whistle, earlier, run) returns true and after(whistle, run) returns next {
    next.order?.whistle == run.order?.whistle and identical(next.scene.standoff, run.scene.standoff)
  }
}
