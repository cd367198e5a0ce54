// A standoff is a battle of wills. The ewe's resolve and the dog's courage both drain, and
// whoever runs out first backs down.
import ./dog { Dog, Level, Training }
import ./ewe { Ewe }
import ./ticks { ticks_a_second }

pub const full_will = 10_000
pub const widest_mood = 5

const even_drain = 62
const widest_edge = 28
const lie_down_edge = 8
const wariness = 5

// The urge to dive in shows for a good second before she does.
const urge_that_shows = 6_000

pub type Will = Int where 0 <= it <= full_will

pub type Outcome = ewe_gave_way | dog_backed_down | called_off

pub data Standoff {
  ewe: Ewe,
  // How much the stronger the dog is. It's negative if the ewe is stronger.
  edge: Int,
  resolve: Will = full_will,
  courage: Will = full_will,
  urge: Will = 0,
  age: Int = 0,
}

// The dog's edge over a ewe on an ordinary day.
pub fn edge_over(dog: Dog, ewe: Ewe, defiance: Level) -> Int {
  presence = dog.training.nerve + 6 + dog.instincts.eye / 8
  presence - defiance - (if dog.wary_of.has(ewe) { wariness } else { 0 })
}

pub proof fn a_ewe_who_defies_her_more_is_harder(dog: Dog, ewe: Ewe, less: Level, more: Level) {
  claim if less < more { edge_over(dog, ewe, more) < edge_over(dog, ewe, less) }
}

pub proof fn a_dog_with_more_nerve_is_stronger(dog: Dog, ewe: Ewe, defiance: Level, nerve: Level) {
  claim if dog.training.nerve < nerve {
    edge_over(dog, ewe, defiance)
      < edge_over(Dog { ..dog, training: Training { ..dog.training, nerve } }, ewe, defiance)
  }
}

pub table Odds | label: Str {
  meek         | "Won't argue"
  easy         | "An easy win"
  even         | "A fair match"
  hard         | "Needs your help"
  hopeless     | "Too much for her"
}

// A ewe whom the dog has far outgrown doesn't challenge her.
pub fn is_outgrown(edge: Int) -> Bool { edge > 30 }

// An edge isn't enough for good odds, since a hothead can throw it away by diving in too soon.
pub fn odds_against(dog: Dog, ewe: Ewe, defiance: Level) -> Odds {
  edge = edge_over(dog, ewe, defiance)
  if is_outgrown(edge) { return :meek }
  if edge > widest_mood and wins_unaided_in_any_mood(dog, ewe, edge) { return :easy }
  if edge >= 0 and wins_unaided(dog, ewe, edge) { return :even }
  if edge >= -lie_down_edge { return :hard }
  :hopeless
}

fn wins_unaided(dog: Dog, ewe: Ewe, edge: Int) -> Bool {
  Standoff { ewe, edge }.outcome(dog, is_kept_down: false) == :ewe_gave_way
}

fn wins_unaided_in_any_mood(dog: Dog, ewe: Ewe, edge: Int) -> Bool {
  for mood in -widest_mood..=widest_mood {
    if not wins_unaided(dog, ewe, edge + mood) { return false }
  }

  true
}

fn will(amount: Int) -> Will { amount.clamp(0, full_will) }

pub fn Standoff.is_itching(self) -> Bool { @urge >= urge_that_shows }

// For its first moments, a whistle that was meant for something else doesn't break it off.
pub fn Standoff.has_set_in(self) -> Bool { @age >= ticks_a_second }

// Plays one tick, and returns the outcome if that ends it. A dog who is told to lie down holds the
// ewe better and can't dive in, and a steady one does some of that for herself.
pub fn Standoff.advance(edit self, dog: Dog, is_told_to_lie: Bool) -> Outcome? {
  claim @ewe == old @ewe
  claim result != some(:called_off)
  claim result is not none or @resolve < old @resolve

  // Whoever's will runs out backs down, and only a dive ends it any sooner.
  claim if @resolve == 0 { result == some(:ewe_gave_way) }
  claim if @resolve > 0 and @courage == 0 { result == some(:dog_backed_down) }
  claim if @resolve > 0 and @courage > 0 { (result is not none) == (@urge == full_will) }

  // A dive wins just where the ewe is wavering, and lying down from then on would have won too.
  claim if @resolve > 0 and @courage > 0 and @urge == full_will {
    (result == some(:ewe_gave_way))
      == (@resolve <= 1_500 + 25 * dog.instincts.rush and @could_be_won_lying_down())
  }

  // A dog who is kept lying down never dives, and only falls behind with an edge worse than −8.
  claim if is_told_to_lie { @urge == 0 }
  claim @edge == old @edge
  claim if is_told_to_lie and @edge >= -8 and old @courage >= old @resolve {
    @courage >= @resolve and result != some(:dog_backed_down)
  }

  // Lying down keeps her prospects just as they were, and silence never improves them.
  claim {
    is_hopeful = result == some(:ewe_gave_way) or (result is none and @could_be_won_lying_down())
    if old @could_be_won_lying_down() { is_hopeful or not is_told_to_lie } else { not is_hopeful }
  }

  help = if is_told_to_lie { lie_down_edge } else { lie_down_edge * dog.training.steadiness / 100 }
  edge = @edge_with(help)
  @resolve = will(@resolve - even_drain - edge)
  @courage = will(@courage - even_drain + edge)
  @urge = if is_told_to_lie { 0 } else { will(@urge + impatience(dog)) }
  @age += 1

  if @resolve == 0 { return :ewe_gave_way }
  if @courage == 0 { return :dog_backed_down }
  if @urge == full_will { return @outcome_of_diving(dog) }
  none
}

fn impatience(dog: Dog) -> Int {
  (30 + dog.instincts.rush) * (120 - dog.training.steadiness) / 110
}

fn Standoff.edge_with(self, help: Int) -> Int { (@edge + help).clamp(-widest_edge, widest_edge) }

// Whether she'd still have some courage when the ewe's last tick came, if she lay down from now on.
fn Standoff.could_be_won_lying_down(self) -> Bool {
  edge = @edge_with(lie_down_edge)
  ticks_to_hold = @resolve.ceil_div(even_drain + edge) - 1
  ticks_to_hold <= 0 or @courage > ticks_to_hold * (even_drain - edge)
}

// Diving in shifts a ewe who is already wavering, and whom she could have waited out. Any other
// butts her.
fn Standoff.outcome_of_diving(self, dog: Dog) -> Outcome {
  is_wavering = @resolve <= 1_500 + 25 * dog.instincts.rush
  if is_wavering and @could_be_won_lying_down() { :ewe_gave_way } else { :dog_backed_down }
}

// How it would end from here, if she were kept lying down or else left in silence.
pub fn Standoff.outcome(self, dog: Dog, is_kept_down: Bool) -> Outcome {
  claim result != :called_off

  // It's played out by the usual rule, with no other help from the handler.
  claim last Standoff.advance(_, _, _) returned outcome and outcome == some(result)
  claim before Standoff.advance(_, _, is_told_to_lie) { is_told_to_lie == is_kept_down }

  // So the quick reckoning that a dive goes by is exact, and silence never beats it.
  claim if result == :ewe_gave_way { @could_be_won_lying_down() }
  claim if is_kept_down and @could_be_won_lying_down() { result == :ewe_gave_way }

  var rest = copy self
  loop {
    invariant if rest.could_be_won_lying_down() { @could_be_won_lying_down() }
    invariant if is_kept_down and @could_be_won_lying_down() { rest.could_be_won_lying_down() }

    if rest.advance(dog, is_told_to_lie: is_kept_down) is some(outcome) { return outcome }
  }
}

// So a handler who does as the caption says, from any moment on, never loses by it.
pub proof fn lying_down_wins_whenever_silence_would(standoff: Standoff, dog: Dog) {
  claim if standoff.outcome(dog, is_kept_down: false) returns :ewe_gave_way
      and standoff.outcome(dog, is_kept_down: true) returns outcome {
    outcome == :ewe_gave_way
  }
}

// Leaving early settles nothing, but a ewe who has seen the dog falter counts it as a win.
pub fn Standoff.outcome_of_leaving(self) -> Outcome {
  claim result != :ewe_gave_way
  claim (result == :called_off) == (@courage * 2 >= full_will)

  if @courage >= full_will / 2 { :called_off } else { :dog_backed_down }
}
