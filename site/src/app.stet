// The frame of the page: the field, and the panel beside it.
import ./home
import ./panels/choosing { Choosing }
import ./stage { Stage }

view Page() {
  <div class="game light">
    <header class="top"><h1>"A Pup Among Sheep"</h1></header>
    <main>
      <div class="stage"><Stage/></div>
      <aside>
        if home.farm.pup is none { <Choosing/> }
      </aside>
    </main>
  </div>
}
