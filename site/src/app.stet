// The frame of the page: the field, and the panel beside it.
import icons { Icon }
import widgets/dialog
import widgets/tooltips
import ./controls
import ./flock_book { FlockBook }
import ./help { Help }
import ./home
import ./hud { Hud }
import ./late_whistles
import ./panels/choosing { Choosing }
import ./panels/debrief { Debrief }
import ./panels/planning { Planning }
import ./panels/results { Results }
import ./panels/working { Working }
import ./plan
import ./questions
import ./rules/calendar { Month, has_open }
import ./rules/farm { Farm }
import ./rules/question
import ./session
import ./sound
import ./stage { Stage }

// A farm is thrown away, a summer skipped or an Open passed only once the player has said so.
claim before home.say_yes(_, _) { dialog.confirm returned true }
claim never uses question.say_yes except [home.say_yes]
claim never uses Farm.skip_to_trial except [question.say_yes]
claim never uses Farm.pass_open except [question.say_yes]

// Every question notes which farm it's about.
claim never uses dialog.confirm except [questions.ask]

type Book = flock | help

var open_book: Book? = none

fn open(book: Book) {
  session.pause()
  @open_book = book
}

view Page() {
  <div class="game light" class.under-way={session.is_under_way} on.keydown={controls.press(event)}>
    <header id="top" class="top">
      <h1>"A Pup Among Sheep"</h1>
      <Calendar/>
      <nav>
        <button aria-label="Flock book" on.click={open(:flock)}>
          <Icon name={icons.book_open}/><span>"Flock book"</span>
        </button>
        <button aria-label="How to play" on.click={open(:help)}>
          <Icon name={icons.circle_question_mark}/><span>"How to play"</span>
        </button>
        <button aria-label="Sound" aria-pressed={sound.is_on} on.click={sound.toggle()}>
          <Icon name={if sound.is_on { icons.volume_2 } else { icons.volume_x }}/>
        </button>
      </nav>
    </header>
    <main>
      <div class="stage">
        <Stage/>
        if session.run is some(run) and run.ending is none { <Hud run={run}/> }
      </div>
      <aside><Panel/></aside>
    </main>
    if not session.is_under_way { <late_whistles.Cover/> }
    if @open_book == some(:flock) { <FlockBook on.close={@open_book = none}/> }
    if @open_book == some(:help) { <Help on.close={@open_book = none}/> }
    <dialog.ConfirmDialog/>
    <tooltips.Tooltips/>
  </div>
}

view Panel() {
  if session.run is some(run) {
    if run.ending is none {
      <Working run={run}/>
    } else if run.scene.field.is_contest() {
      <Results run={run}/>
    } else {
      <Debrief run={run}/>
    }
  } else if plan.dog is some(dog) {
    <Planning dog={dog}/>
  } else {
    <Choosing/>
  }
}

view Calendar() {
  is_open = home.farm.phase() == :open

  <ol class="calendar" aria-label="Year {home.farm.year()}">
    for month in Month.all {
      <li
        class.past={is_open or Int(month) < Int(home.farm.month)}
        aria-current={not is_open and month == home.farm.month}
      >
        if month == :october { "Trial" } else { {month.label[..3]} }
      </li>
    }
    if has_open(home.farm.year()) { <li aria-current={is_open}>"Open"</li> }
  </ol>
}
