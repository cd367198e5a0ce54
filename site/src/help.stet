// How to play, and the way to start over.
import widgets/dialog
import widgets/shortcuts
import ./controls
import ./home
import ./rules/judge { marks_for_calling_off }

pub view Help(on.close) {
  action offer_to_start_over() {
    skip if running

    detail = "Your dogs, and all that the flock remembers of them, will be gone."
    if await dialog.confirm(
      "Start a new farm?",
      detail: detail,
      accept: "Start over",
      is_destructive: true,
    ) {
      home.start_over()
      await on.close()
    }
  }

  <dialog.Dialog class="book help" aria-label="How to play" on.close={on.close()}>
    <header><h2>"How to play"</h2><button on.click={on.close()}>"Close"</button></header>
    <p>
      "You have six practices to bring on a pup. At the autumn trial she fetches all eight ewes from "
      "far beyond your whistle, with only her instincts and what you've taught her."
    </p>
    <h3>"Whistles"</h3>
    <p>
      "Left and right send her round the sheep, to her own left or right. In practice, sending her "
      "toward the white ring teaches her balance, and lying her down when a red ! shows teaches her "
      "steadiness. At the trial she still obeys, but whistles teach her nothing."
    </p>
    <shortcuts.Sheet commands={controls.commands}/>
    <h3>"Standoffs"</h3>
    <p>
      "A ewe may turn and face her, and whoever's bar runs out first backs down. If the ewe does, your "
      "pup gains nerve. If your pup does, that ewe defies her more from then on, and she grows wary of that ewe."
    </p>
    <p>
      "Keeping her lying down tips a close contest, and stops her diving in too soon and being butted. "
      "Left or right calls her off, which doesn't count as backing down while she has at least half her "
      "courage. It's written in the flock book, and at the trial the judge takes {marks_for_calling_off} marks for it."
    </p>
    <h3>"A good summer"</h3>
    <p>
      "Start in the paddock, where whistles teach most. Pick ewes that she can only just beat. Spend the "
      "last three months on the big fields, or she'll keep looking back for you at the trial."
    </p>
    <footer>
      <button class="ghost danger" on.click={offer_to_start_over()}>"Start a new farm"</button>
    </footer>
  </dialog.Dialog>
}
