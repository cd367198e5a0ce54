// What she learned, once she's back from a practice.
import ../home
import ../late_whistles
import ../numbers { signed }
import ../rules/dog { Skill }
import ../rules/run { Run }
import ../session
import ../words { about_skill }
import ./dog_card { DogCard }
import ./fetch_ending { FetchEnding }
import ./standoffs { Standoffs }

pub view Debrief(run: Run) {
  <div class="sheet">
    <FetchEnding run={run}/>
    <DogCard dog={run.scene.dog} field={run.scene.field}/>
    <h3>"What she learned"</h3>
    <dl class="lessons">
      for skill in Skill.all {
        gain = run.scene.dog.training.of(skill) - run.scene.training_at_start.of(skill)
        <div class.up={gain > 0} class.down={gain < 0}>
          <dt>{skill.label} <small>{about_skill(skill, run.scene.field)}</small></dt>
          <dd>{signed(gain)}</dd>
        </div>
      }
    </dl>
    <Standoffs scene={run.scene}/>
    <p class="hint">
      "The line on the field is her path. It's blue where she couldn't hear you, and its dots are standoffs."
    </p>
  </div>
  <footer>
    <button
      class="primary"
      autofocus={not late_whistles.may_come_by_key}
      on.click={session.close()}
    >
      "On to {home.farm.month.next().label}"
    </button>
  </footer>
}
