// The standoffs of one outing, and how each ended.
import ../commentary { about_verdict }
import ../portrait { EwePortrait }
import ../rules/scene { Scene }

pub view Standoffs(scene: Scene) {
  <h3>"Standoffs"</h3>
  if scene.verdicts().is_empty() { <p class="hint">"None has been settled."</p> }
  <ol class="verdicts" role="log">
    for i, verdict in scene.verdicts() key i {
      <li class="verdict-{verdict.outcome.name}">
        <EwePortrait ewe={verdict.ewe}/>{about_verdict(verdict, scene.dog.name)}
      </li>
    }
  </ol>
}
