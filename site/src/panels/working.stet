// The panel beside the field while the dog is out, and once she's back.
import ../commentary { about_verdict, minutes, signed }
import ../home
import ../late_whistles
import ../portrait { EwePortrait }
import ../questions { ask }
import ../rules/dog { Skill }
import ../rules/field { Field }
import ../rules/run { Run }
import ../rules/scene { Scene }
import ../session
import ../words { about_skill, title_of }
import ./dog_card { DogCard }

fn way_out_of(field: Field) -> Text {
  if field == :open { "Retire from the Open" } else { "Retire from the trial" }
}

// There's only one run at a contest, so a stray click mustn't end it.
action offer_to_retire(field: Field) {
  skip if running

  _ = await ask(:retire, "{way_out_of(field)}?", "She'll get no points.", "Retire")
}

pub view Working(run: Run) {
  <div class="sheet">
    <h2>{title_of(run.scene.field, home.farm.month)}</h2>
    <DogCard dog={run.scene.dog} field={run.scene.field}/>
    <Tips field={run.scene.field}/>
    <Standoffs scene={run.scene}/>
  </div>
  <footer class.practice={not run.scene.field.is_contest()}>
    if run.scene.field.is_contest() {
      <button on.click={offer_to_retire(run.scene.field)}>{way_out_of(run.scene.field)}</button>
    } else {
      <button on.click={session.call_home()}>
        if run.can_hear() { "Call her home" } else { "Go and get her" }
      </button>
    }
    <button disabled={session.is_paused} on.click={session.pause()}>"Pause"</button>
    // A phone gives a late tap to the nearest button, so this isn't beside the one that calls her.
    if run.allows_false_start() {
      <button on.click={session.take_false_start()}>"False start"</button>
    }
  </footer>
}

pub view Tips(field: Field) {
  (why_circle, why_lie_down) = if field.is_contest() {
    ("to put her behind them", "to stop her diving in")
  } else {
    ("to teach her balance", "to teach her steadiness")
  }

  <ul class="tips">
    <li>
      <b>"Left and right"</b>
      " send her round the sheep. Send her toward the white ring {why_circle}."
    </li>
    <li>
      <b>"Lie down"</b>
      " when a red ! shows, {why_lie_down}. It also helps her in a standoff."
    </li>
    <li>"The arrow keys whistle too. In silence, she follows her own head."</li>
  </ul>
}

pub view Standoffs(scene: Scene) {
  <h3>"Standoffs"</h3>
  if scene.verdicts().is_empty() { <p class="hint">"None has been settled."</p> }
  <ol class="verdicts" role="log">
    for i, verdict in scene.verdicts() key i {
      <li class="verdict-{verdict.outcome.name}">
        <EwePortrait ewe={verdict.ewe}/>{about_verdict(verdict, scene.dog.name)}
      </li>
    }
  </ol>
}

pub view Outcome(run: Run) {
  sheep = run.scene.sheep.size

  <hgroup class="outcome">
    if run.ending == some(:complete) {
      <h2>"That'll do, {run.scene.dog.name}"</h2>
      <p>
        "The fetch is complete, with {sheep} of {sheep} in the pen after {minutes(run.scene.tick)}."
      </p>
    } else {
      <h2>
        if run.ending == some(:out_of_time) { "Out of time" } else { "Stopped early" }
      </h2>
      <p>"The fetch isn't complete, with {run.penned_count()} of {sheep} in the pen."</p>
    }
  </hgroup>
}

pub view Debrief(run: Run) {
  <div class="sheet">
    <Outcome run={run}/>
    <DogCard dog={run.scene.dog} field={run.scene.field}/>
    <h3>"What she learned"</h3>
    <dl class="lessons">
      for skill in Skill.all {
        gain = run.scene.dog.training.of(skill) - run.scene.training_at_start.of(skill)
        <div class.up={gain > 0} class.down={gain < 0}>
          <dt>{skill.label} <small>{about_skill(skill, run.scene.field)}</small></dt>
          <dd>{signed(gain)}</dd>
        </div>
      }
    </dl>
    <Standoffs scene={run.scene}/>
    <p class="hint">
      "The line on the field is her path. It's blue where she couldn't hear you, and its dots are standoffs."
    </p>
  </div>
  <footer>
    <button
      class="primary"
      autofocus={not late_whistles.may_come_by_key}
      on.click={session.close()}
    >
      "On to {home.farm.month.next().label}"
    </button>
  </footer>
}
