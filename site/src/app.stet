// The frame of the page: the field, and the panel beside it.
import widgets/dialog
import widgets/tooltips
import ./controls
import ./home
import ./hud { Hud }
import ./panels/choosing { Choosing }
import ./panels/planning { Planning }
import ./panels/working { Debrief, Working }
import ./rules/farm { Month }
import ./session
import ./stage { Stage }

view Page() {
  <div class="game light" class.under-way={session.is_under_way} on.keydown={controls.press(event)}>
    <header class="top"><h1>"A Pup Among Sheep"</h1><Calendar/></header>
    <main>
      <div class="stage">
        <Stage/>
        if session.run is some(run) and run.ending is none { <Hud run={run}/> }
      </div>
      <aside><Panel/></aside>
    </main>
    <dialog.ConfirmDialog/>
    <tooltips.Tooltips/>
  </div>
}

view Panel() {
  if session.run is some(run) {
    if run.ending is none { <Working run={run}/> } else { <Debrief run={run}/> }
  } else if home.farm.pup is some(pup) {
    <Planning dog={pup}/>
  } else {
    <Choosing/>
  }
}

view Calendar() {
  <ol class="calendar" aria-label="Year {home.farm.year()}">
    for month in Month.all {
      <li class.past={Int(month) < Int(home.farm.month)} aria-current={month == home.farm.month}>
        if month == :october { "Trial" } else { {month.label[..3]} }
      </li>
    }
  </ol>
}
