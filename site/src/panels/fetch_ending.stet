// How a fetch ended, which heads the debrief and the results.
import ../numbers { minutes }
import ../rules/run { Run }

pub view FetchEnding(run: Run) {
  sheep = run.scene.sheep.size

  <hgroup>
    if run.ending == some(:complete) {
      <h2>"That'll do, {run.scene.dog.name}"</h2>
      <p>
        "The fetch is complete, with {sheep} of {sheep} in the pen after {minutes(run.scene.tick)}."
      </p>
    } else {
      <h2>
        if run.ending == some(:out_of_time) { "Out of time" } else { "Stopped early" }
      </h2>
      <p>"The fetch isn't complete, with {run.penned_count()} of {sheep} in the pen."</p>
    }
  </hgroup>
}
