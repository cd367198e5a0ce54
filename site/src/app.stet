import ./portrait { DogPortrait, EwePortrait }
import ./rules/dog { Coat }
import ./rules/ewe { Ewe }

view Page() {
  <main class="row">
    for coat in Coat.all { <DogPortrait coat={coat}/> }
    for ewe in Ewe.all { <EwePortrait ewe={ewe}/> }
  </main>
}
