// One fetch, from sending the dog to shutting the gate. Whistles reach the dog only through this
// file, and only this file can say how the fetch ended.
import ./field { is_in_earshot, is_in_pen }
import ./history { ended_in, follows }
import ./scene { Scene, has_obeyed, has_pleased_herself }
import ./ticks { ticks_a_second, ticks_in }
import ./whistle { Whistle }

pub const false_start_seconds = 15

pub type Ending = complete | out_of_time | called_home

pub data Order { whistle: Whistle, until_tick: Int }

pub type Run {
  pub readonly scene: Scene,
  // The whistle that she's obeying. While there's none, she chooses every move herself.
  pub readonly order: Order? = none,
  pub readonly ending: Ending? = none,
}
  // A fetch counts as complete only when every sheep is inside the pen.
  claim if @ending == some(:complete) {
    every sheep in @scene.sheep { is_in_pen(sheep.position) }
  }
  // Out of earshot she's under no order, not even one that she heard on her way there.
  claim @order is none or is_in_earshot(@scene.runner.position)
  // An order never turns into a plan of her own, so once it lapses she thinks afresh.
  claim @order is none or @scene.has_open_mind()
  // No standoff is left hanging when a fetch ends.
  claim @ending is none or @scene.standoff is none
  claim every method { follows(@scene, old @scene) }

pub fn Run.new(scene: Scene) -> Run { Run { scene } }

pub fn Run.penned_count(self) -> Int {
  claim result == @scene.sheep.count(sheep => is_in_pen(sheep.position))

  @scene.sheep.count(sheep => sheep.is_penned())
}

pub fn Run.ticks_left(self) -> Int { @scene.field.seconds * ticks_a_second - @scene.tick }

pub fn Run.can_hear(self) -> Bool { is_in_earshot(@scene.runner.position) }

pub fn Run.is_taking_directions(self) -> Bool { @can_hear() and @scene.standoff is none }

// A standoff can't be taken back, so the offer ends early if a ewe turns on her.
pub fn Run.allows_false_start(self) -> Bool {
  @ending is none
    and not @scene.field.is_contest()
    and @scene.tick < false_start_seconds * ticks_a_second
    and not @scene.events.any(event => event.what is :challenged(_))
}

pub fn Run.whistle(edit self, whistle: Whistle) {
  // A whistle that she can't hear changes nothing at all.
  claim if not old @can_hear() or old @ending is not none { identical(self, old self) }
  claim if old @can_hear() and old @ending is none {
    @order is some(order)
      and order.whistle == whistle
      and order.until_tick == @scene.tick + if whistle == :lie_down { 60 } else { 21 }
  }

  if @ending is not none or not @can_hear() { return }
  @scene.hear(whistle)
  @order = Order { whistle, until_tick: @scene.tick + ticks_in(whistle.seconds) }
}

pub fn Run.advance(edit self) {
  claim if old @ending is not none { identical(self, old self) }
  claim if old @ending is none {
    (@ending == some(:complete)) == every sheep in @scene.sheep { is_in_pen(sheep.position) }
  }

  claim old @ending is not none or @scene.tick == old @scene.tick + 1

  // She carries out an order on each tick until its time is up, or she runs out of earshot.
  spec is_working = old @ending is none and old @scene.has_loose_sheep()
  claim if is_working and old @order is some(order) {
    has_obeyed(@scene, old @scene, order.whistle)
      and (@order is not none) == (@scene.tick < order.until_tick and @can_hear())
  }

  claim @order is none or @order == old @order

  // Out of earshot, or in silence, the move that she makes is her own.
  claim if is_working and (not old @can_hear() or old @order is none) {
    has_pleased_herself(@scene, old @scene)
  }

  // If a standoff outlasts the fetch, she stays down for it only if she was told to and can hear.
  claim before Scene.see_out_standoff(scene, is_down) {
    is_down == (old @order?.whistle == some(:lie_down) and is_in_earshot(scene.runner.position))
  }

  if @ending is not none { return }
  obeying = @order?.whistle
  @scene.advance(obeying)
  if @order is some(order) {
    if @scene.tick >= order.until_tick or not is_in_earshot(@scene.runner.position) {
      @order = none
    }
  }

  if @scene.sheep.all(sheep => sheep.is_penned()) {
    @ending = :complete
  } else if @ticks_left() <= 0 {
    @ending = :out_of_time
  }

  is_kept_down = obeying == some(:lie_down) and is_in_earshot(@scene.runner.position)
  if @ending is not none { @scene.see_out_standoff(is_kept_down) }
}

pub fn Run.call_home(edit self) {
  claim @ending == some(old @ending else :called_home)

  // Stopping the fetch can't call her off a standoff that she's too far away to be told about.
  claim old @can_hear() or ended_in(:called_off, @scene) == ended_in(:called_off, old @scene)
  claim before Scene.see_out_standoff(_, is_kept_down) { not is_kept_down }

  if @ending is not none { return }
  if @can_hear() { @scene.leave_standoff() } else { @scene.see_out_standoff(is_kept_down: false) }
  @ending = :called_home
}
