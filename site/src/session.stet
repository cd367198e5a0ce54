// The outing that's under way: its clock, the whistles, and saving it as it goes.
import ./home
import ./late_whistles
import ./pace { Pace }
import ./plan
import ./rules/ewe { Ewe }
import ./rules/field { Field }
import ./rules/outing { Call, Outing }
import ./rules/repeats { is_idle_repeat }
import ./rules/run { Run }
import ./rules/ticks { ticks_a_second }
import ./rules/whistle { Whistle }
import ./sound

pub var run: Run? = home.farm.run()
pub var calls: List<Call> = home.farm.outing?.calls else []
pub var pace = Pace()

// An outing that's found under way waits until the player is ready.
pub var is_paused = true

pub live is_under_way = @run is some(run) and run.ending is none
pub live is_playing = @is_under_way and not @is_paused

// Takes up whatever outing is saved, or none.
pub fn load() {
  // After a false start, here or in another tab, its plan is there to be put right.
  if home.farm.outing is none and @run is some(run) and run.allows_false_start() {
    plan.pick_again(run.scene)
  }

  @run = home.farm.run()
  @calls = home.farm.outing?.calls else []
  @is_paused = true
}

// Takes up what another tab has saved.
pub fn catch_up() {
  was_playing = @is_playing
  load()
  if was_playing and not @is_under_way { late_whistles.cover() }
}

fn save() {
  (some(played), some(outing)) = (@run, home.farm.outing) else return
  is_called_home = played.ending == some(:called_home)
  home.note_progress(Outing { ..outing, calls: @calls, ticks: played.scene.tick, is_called_home })
}

pub fn begin(field: Field, ewes: Set<Ewe>, age: Int) {
  home.set_out(field, ewes, age)
  load()

  // A new player gets to read what the whistles do before the clock starts.
  @is_paused = home.farm.year() == 1 and home.farm.month == :april

  // On a phone, the button that sends her is a long way below the field.
  Window.scroll_to("top")
}

pub fn whistle(whistle: Whistle) {
  if not @is_playing { return }
  played = @run else return
  if is_idle_repeat(whistle, @calls, played) { return }

  known = event_count()
  @calls.push(Call { tick: played.scene.tick, whistle })
  if edit @run is some(run) { run.whistle(whistle) }
  sound.blow(whistle)
  announce_since(known)
  save()
}

pub fn pause() {
  if @is_playing { save() }
  @is_paused = true
}

pub fn resume() { @is_paused = false }

pub fn call_home() {
  if edit @run is some(run) { run.call_home() }
  save()
}

pub fn take_false_start() {
  seen = copy home.farm.outing else return
  home.take_false_start(seen)
  load()
}

pub fn close() {
  home.close_outing()
  load()
}

fn event_count() -> Int { @run?.scene.events.size else 0 }

fn announce_since(first: Int) {
  played = @run else return
  for event in played.scene.events[first..] { sound.announce(event.what) }
  if played.ending == some(:complete) { sound.celebrate() }
}

// Anything that happens is saved at once, so that a reload can't take it back.
fn step() {
  // Nothing moves while the game is paused, whatever paused it.
  claim if old @is_paused { identical(@run, old @run) }

  if not @is_playing { return }
  known = event_count()
  if edit @run is some(run) { run.advance() }
  announce_since(known)
  if not @is_under_way { late_whistles.cover() }

  is_due = (@run?.scene.tick else 0) % ticks_a_second == 0
  if is_due or event_count() != known or not @is_under_way { save() }
}

task keep_time {
  run while @is_playing

  @pace = Pace()
  loop {
    for _ in 0..@pace.ticks_due(await Window.next_frame()) { step() }
  }
}

task pause_when_away {
  loop {
    await Window.wait_for(["blur"])
    pause()
  }
}
