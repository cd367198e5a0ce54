// What's laid over the field while the dog is out.
import icons { Icon }
import ./commentary { caption }
import ./numbers { minutes }
import ./panels/tips { Tips }
import ./rules/run { Run }
import ./rules/standoff { Standoff, full_will }
import ./rules/whistle { Whistle }
import ./session

pub view Hud(run: Run) {
  <div class="readings">
    <span class="chip penned">"{run.penned_count()} of {run.scene.sheep.size} penned"</span>
    <span class="chip" role="timer" aria-label="Time left">{minutes(run.ticks_left())}</span>
    <span class="chip hearing" class.deaf={not run.can_hear()} role="status">
      if run.can_hear() {
        <Icon name={icons.ear}/> "In earshot"
      } else {
        <Icon name={icons.ear_off}/> "On her own"
      }
    </span>
  </div>
  <div class="handling">
    if run.scene.standoff is some(standoff) {
      <StandoffBars standoff={standoff} dog={run.scene.dog.name}/>
    }
    <p class="caption" class.urgent={run.can_hear() and run.scene.is_about_to_rush()}>
      {caption(run)}
    </p>
    <div class="whistles" class.deaf={not run.can_hear()}>
      for whistle in Whistle.all {
        <button
          class.obeyed={run.order?.whistle == some(whistle)}
          disabled={session.is_paused}
          on.click={session.whistle(whistle)}
        >
          <Icon
            name={match whistle {
              :left => icons.arrow_left
              :lie_down => icons.arrow_down
              :right => icons.arrow_right
            }}
          />
          {whistle.label}
        </button>
      }
    </div>
  </div>
  if session.is_paused {
    <div class="paused">
      if run.scene.tick == 0 {
        <h2>"Before she goes"</h2> <Tips field={run.scene.field}/>
      } else {
        <h2>"Paused"</h2>
      }
      <button class="primary" autofocus on.click={session.resume()}>
        if run.scene.tick == 0 { "Away you go" } else { "Carry on" }
      </button>
    </div>
  }
}

view StandoffBars(standoff: Standoff, dog: Str) {
  <div class="standoff-bars">
    <Will owner="{dog}'s courage" amount={standoff.courage} class="courage"/>
    <Will owner="{standoff.ewe.label}'s resolve" amount={standoff.resolve} class="resolve"/>
  </div>
}

view Will(owner: Str, amount: Int, ...div) {
  percent = amount * 100 / full_will

  <div ...>
    {owner}
    <span class="bar" role="progressbar" aria-label={owner} aria-valuenow={percent}>
      <span style.width="{percent}%"></span>
    </span>
  </div>
}
