// Choosing a pup from the litter.
import ../home
import ../portrait { DogPortrait }
import ../words { temperament }
import ./gauge { InstinctGauges }
import ./winter_news { WinterNews }

pub view Choosing() {
  <div class="sheet">
    <WinterNews/>
    <hgroup>
      <h2>"Choose your pup"</h2>
      <p>
        "{home.litter.mother.name} has had three pups by {home.litter.father.name}. "
        "You have six practices to get one ready for the autumn trial. Pick each to watch her work."
      </p>
    </hgroup>
    <div class="choices" role="group" aria-label="The litter">
      for i, pup in home.litter.pups key i {
        <button
          class="choice pup"
          aria-label={pup.name}
          aria-pressed={i == home.candidate}
          on.click={home.consider(i)}
        >
          <DogPortrait coat={pup.coat}/>
          <div>
            <h3>{pup.name}</h3>
            <p>{temperament(pup.instincts)}</p>
            <InstinctGauges instincts={pup.instincts}/>
          </div>
        </button>
      }
    </div>
    <p class="hint">
      "A wide circle upsets the sheep less. A hard stare wins standoffs, but can freeze her to the spot. "
      "A rusher is quick, and scatters them."
    </p>
  </div>
  <footer>
    if home.is_save_unreadable {
      <p class="caution" role="alert">"Your saved farm couldn't be read, so this is a new one."</p>
    }
    <button class="primary" on.click={home.keep_candidate()}>
      "Keep {home.litter.pups[home.candidate].name}"
    </button>
  </footer>
}
