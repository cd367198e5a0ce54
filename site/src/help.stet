// How to play, and the way to start over.
import widgets/dialog
import widgets/shortcuts
import ./controls
import ./questions { ask }
import ./rules/judge { enough_balance, marks_for_calling_off }
import ./rules/run { false_start_seconds }
import ./rules/winter { winter_floor, winter_loss }

pub view Help(on.close) {
  action offer_to_start_over() {
    skip if running

    detail = "Your dogs, and all that the flock remembers of them, will be gone."
    if await ask(:start_over, "Start a new farm?", detail, "Start over") { await on.close() }
  }

  <dialog.Dialog class="book help" aria-label="How to play" on.close={on.close()}>
    <header><h2>"How to play"</h2><button on.click={on.close()}>"Close"</button></header>
    <p>
      "You have six practices to bring on a pup. At the autumn trial she fetches all eight ewes from "
      "far beyond your whistle, with only her instincts and what you've taught her."
    </p>
    <h3>"Whistles"</h3>
    <p>
      "Left and right send her round the sheep, to her own left or right. In practice, sending her "
      "toward the white ring teaches her balance, and lying her down when a red ! shows teaches her "
      "steadiness. At the trial she still obeys, but whistles teach her nothing."
    </p>
    <shortcuts.Sheet commands={controls.commands}/>
    <h3>"Standoffs"</h3>
    <p>
      "A ewe may turn and face her, and whoever's bar runs out first backs down. If the ewe does, your "
      "pup gains nerve. If your pup does, that ewe defies her more from then on, and she grows wary of that ewe."
    </p>
    <p>
      "Keeping her lying down tips a close contest, and stops her diving in too soon and being butted. "
      "Left or right calls her off, which doesn't count as backing down while she has at least half her "
      "courage. It's written in the flock book, and at the trial the judge takes {marks_for_calling_off} marks for it."
    </p>
    <h3>"False starts"</h3>
    <p>
      "If you send the wrong dog, or pick the wrong field or ewes, “False start” takes you back to the plan. "
      "The month isn't used up, and she keeps nothing that she learned. It's offered while less than "
      "{false_start_seconds} seconds have run on a practice's clock, so time spent paused doesn't count. It goes "
      "sooner if the practice ends or a ewe turns on her, since a standoff can't be taken back. The trial and "
      "the Open have none."
    </p>
    <h3>"A good summer"</h3>
    <p>
      "Start in the paddock, where whistles teach most. Pick ewes that she can only just beat. Spend the "
      "last three months on the big fields, or she'll keep looking back for you at the trial."
    </p>
    <p>
      "At either trial, the judge names what to work on wherever she lost marks: range for Outrun, "
      "steadiness for Manner, nerve for Authority, and balance for Line and Time. She's told to work on "
      "her balance only if it's under {enough_balance}, since more won't help with those, and never on a skill "
      "that stands at 100 when the fetch ends. Such a heading gives its marks and no advice."
    </p>
    <h3>"The kennel"</h3>
    <p>
      "A dog stays in work for the two years after her own, and then retires. You choose who goes out to "
      "each practice, and she keeps what she learns. There are still only six, so a month for an older "
      "dog is one that the pup loses. Each litter's mother is last year's pup."
    </p>
    <p>
      "Each winter, a dog who'll be in work next year loses {winter_loss} of her balance, steadiness and "
      "range, though winter takes none below {winter_floor}. She keeps her nerve, her wariness and her "
      "favored side, and the ewes remember her."
    </p>
    <h3>"The Open"</h3>
    <p>
      "From year 2, after the pup's trial, you can enter one older dog who's in work, or pass. Once she's "
      "sent, she can't be swapped. The ewes graze in two lots, far apart. She brings one, and goes back "
      "for the other by herself. The rules are the trial's, but she has five minutes, each lot has its own "
      "line to the gate, and the rivals are stronger. Give her two practices first, to undo the winter."
    </p>
    <p>
      "The flock book says whether each dog is the pup, in work or retired, and gives the results of her "
      "trial and of each Open that she ran."
    </p>
    <footer>
      <button class="ghost danger" on.click={offer_to_start_over()}>"Start a new farm"</button>
    </footer>
  </dialog.Dialog>
}
