// Picking a dog, a field and some sheep, or sizing up the flock before the trial or the Open.
import ../home
import ../plan
import ../portrait { EwePortrait }
import ../questions { ask }
import ../rules/dog { Dog }
import ../rules/ewe { Ewe }
import ../rules/field { practice_fields }
import ../rules/outing { fewest_practice_sheep, most_practice_sheep }
import ../session
import ../words { about_field, title_of }
import ./dog_card { DogCard }
import ./prospects { OpenProspects, Prospect }
import ./winter_news { WinterNews }

action offer_to_skip() {
  skip if running

  who = if plan.dogs.size > 1 { "Your dogs will" } else { "She'll" }
  detail = "{who} miss the rest of the summer's practice."
  _ = await ask(:skip_to_trial, "Go straight to the trial?", detail, "Go to the trial")
}

action offer_to_pass() {
  skip if running

  detail = "No dog of yours will run in it this year, and winter will come."
  _ = await ask(:pass_open, "Pass the Open?", detail, "Pass")
}

pub view Planning(dog: Dog) {
  <div class="sheet">
    <h2>{title_of(plan.field, home.farm.month)}</h2>
    if home.farm.month == :april { <WinterNews/> }
    if plan.dogs.size > 1 { <Kennel chosen={dog}/> }
    <DogCard dog={dog} field={plan.field}/>
    if not plan.field.is_contest() {
      <div class="segmented fields" role="group" aria-label="Field">
        for field in practice_fields {
          <button aria-pressed={field == plan.field} on.click={plan.pick_field(field)}>
            {field.label}
          </button>
        }
      </div>
    }
    <p class="hint about-field">{about_field(plan.field)}</p>
    <h3>
      if plan.field.is_contest() {
        "The flock"
      } else {
        "Pick {fewest_practice_sheep} to {most_practice_sheep} sheep "
        <small>"Tougher ewes build more nerve."</small>
      }
    </h3>
    if plan.field == :open { <OpenProspects dogs={plan.dogs}/> } else { <EweCards dog={dog}/> }
  </div>
  <footer>
    if plan.warning is some(warning) { <p class="caution" role="status">{warning}</p> }
    if not plan.field.is_contest() {
      <button class="ghost" on.click={offer_to_skip()}>"Skip to the trial"</button>
    } else if plan.field == :open {
      <button class="ghost" on.click={offer_to_pass()}>"Pass the Open"</button>
    }
    <button
      class="primary"
      disabled={not plan.is_ready}
      on.click={session.begin(plan.field, plan.ewes, plan.age)}
    >
      "Send {dog.name}"
    </button>
  </footer>
}

view Kennel(chosen: Dog) {
  <div class="segmented kennel" role="group" aria-label="Who goes out">
    for dog in plan.dogs key dog.year {
      age = home.farm.age_of(dog)
      <button
        aria-label={dog.name}
        aria-pressed={dog.year == chosen.year}
        on.click={plan.pick_dog(dog)}
      >
        <span>
          {dog.name} " "
          <small>
            if age == 0 { "the pup" } else { "age {age}" }
          </small>
        </span>
      </button>
    }
  </div>
}

view EweCards(dog: Dog) {
  <div class="choices ewes" role="group" aria-label="Sheep">
    for ewe in Ewe.all {
      if plan.field.is_contest() {
        <div class="choice ewe"><EweSummary ewe={ewe} dog={dog}/></div>
      } else {
        <button
          class="choice ewe"
          aria-label={ewe.label}
          aria-describedby="odds-{ewe.name}"
          aria-pressed={plan.ewes.has(ewe)}
          disabled={plan.is_full and not plan.ewes.has(ewe)}
          on.click={plan.toggle(ewe)}
        >
          <EweSummary ewe={ewe} dog={dog}/>
        </button>
      }
    }
  </div>
}

view EweSummary(ewe: Ewe, dog: Dog) {
  <EwePortrait ewe={ewe}/>
  <div><strong>{ewe.label}</strong><Prospect id="odds-{ewe.name}" ewe={ewe} dog={dog}/></div>
}
