// The panel beside the field while the dog is out.
import ../home
import ../questions { ask }
import ../rules/field { Field }
import ../rules/run { Run }
import ../session
import ../words { title_of }
import ./dog_card { DogCard }
import ./standoffs { Standoffs }
import ./tips { Tips }

fn way_out_of(field: Field) -> Text {
  if field == :open { "Retire from the Open" } else { "Retire from the trial" }
}

// There's only one run at a contest, so a stray click mustn't end it.
action offer_to_retire(field: Field) {
  skip if running

  _ = await ask(:retire, "{way_out_of(field)}?", "She'll get no points.", "Retire")
}

pub view Working(run: Run) {
  <div class="sheet">
    <h2>{title_of(run.scene.field, home.farm.month)}</h2>
    <DogCard dog={run.scene.dog} field={run.scene.field}/>
    <Tips field={run.scene.field}/>
    <Standoffs scene={run.scene}/>
  </div>
  <footer class.practice={not run.scene.field.is_contest()}>
    if run.scene.field.is_contest() {
      <button on.click={offer_to_retire(run.scene.field)}>{way_out_of(run.scene.field)}</button>
    } else {
      <button on.click={session.call_home()}>
        if run.can_hear() { "Call her home" } else { "Go and get her" }
      </button>
    }
    <button disabled={session.is_paused} on.click={session.pause()}>"Pause"</button>
    // A phone gives a late tap to the nearest button, so this isn't beside the one that calls her.
    if run.allows_false_start() {
      <button on.click={session.take_false_start()}>"False start"</button>
    }
  </footer>
}
