// Says what the dog is doing and why, and what came of it.
import ./numbers { signed }
import ./rules/event { Verdict }
import ./rules/mind { favored_side }
import ./rules/run { Run }
import ./rules/scene { Scene }
import ./rules/sight { Side }
import ./rules/standoff { Standoff }

pub fn caption(run: Run) -> Text {
  scene = run.scene
  if scene.standoff is some(standoff) { return about_standoff(standoff, run.can_hear()) }
  if run.order is some(order) {
    return if order.whistle == :lie_down {
      "She lies down to your whistle."
    } else {
      "She goes {order.whistle.name} to your whistle."
    }
  }

  match scene.runner.move {
    :wait => "She's looking for her sheep."
    :flank(side) => about_flank(scene, side)
    :walk_up | :face => "She walks up on them."
    :itch if run.can_hear() => "She's about to dive in! Lie her down."
    :itch => "She's about to dive in, and can't hear you."
    :rush => "She dives in and scatters them."
    :stare if run.can_hear() => "Her stare has frozen her. Whistle left or right."
    :stare => "Her stare has frozen her to the spot."
    :look_back => "She isn't used to being so far out, and looks back for you."
    :hesitate => "She hangs back from a ewe who beat her before."
    :lie_down => "She steadies herself, and lets them settle."
    :retreat => "She backs away with her tail down."
  }
}

fn about_flank(scene: Scene, side: Side) -> Text {
  is_outrun = (scene.sight()?.off_balance else 0.0).abs() > 2.0
  if not is_outrun { return "She circles {side.name}." }
  if scene.sight()?.lot == some(:second) { return "She goes back for the other lot." }
  is_habit = scene.dog.training.lean != 50 and side == favored_side(scene.dog)
  if is_habit {
    "She runs out to her {side.name}, the way you've sent her most."
  } else {
    "She runs out to her {side.name}."
  }
}

fn about_standoff(standoff: Standoff, can_hear: Bool) -> Text {
  name = standoff.ewe.label
  if not can_hear { return "{name} turns and stamps. You can only watch." }
  if standoff.is_itching() { return "She's about to dive at {name}! Lie her down." }
  if standoff.outcome_of_leaving() != :called_off {
    return "It's too late to call her off. Lying down helps."
  }

  "{name} stamps. Keep lying her down to help, or call her off left or right."
}

pub fn about_verdict(verdict: Verdict, dog: Str) -> Text {
  ewe = verdict.ewe.label
  match verdict.outcome {
    :ewe_gave_way => "{dog} moved {ewe}. Nerve {signed(verdict.nerve)}."
    :dog_backed_down => "{dog} backed down from {ewe}. Nerve {signed(verdict.nerve)}, and {ewe}'s defiance {signed(verdict.defiance)}."
    :called_off => "{dog} was called off {ewe} in time."
  }
}
