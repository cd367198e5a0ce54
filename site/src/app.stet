// The frame of the page: the field, and the panel beside it.
import widgets/dialog
import widgets/tooltips
import ./home
import ./panels/choosing { Choosing }
import ./panels/planning { Planning }
import ./rules/farm { Month }
import ./stage { Stage }

view Page() {
  <div class="game light">
    <header class="top"><h1>"A Pup Among Sheep"</h1><Calendar/></header>
    <main>
      <div class="stage"><Stage/></div>
      <aside>
        if home.farm.pup is some(pup) { <Planning dog={pup}/> } else { <Choosing/> }
      </aside>
    </main>
    <dialog.ConfirmDialog/>
    <tooltips.Tooltips/>
  </div>
}

view Calendar() {
  <ol class="calendar" aria-label="Year {home.farm.year()}">
    for month in Month.all {
      <li class.past={Int(month) < Int(home.farm.month)} aria-current={month == home.farm.month}>
        if month == :october { "Trial" } else { {month.label[..3]} }
      </li>
    }
  </ol>
}
