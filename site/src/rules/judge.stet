// The judge at the autumn trial and the Open, and the dogs that she's up against.
import fields
import random
import ./dog { Level, Skill, Training }
import ./field { Field, Lot, is_in_pen }
import ./run { Run }
import ./scene { Footprint, Scene }
import ./ticks { ticks_a_second }

pub const full_marks = 20
pub const marks_for_calling_off = 3

// More balance than this does nothing for Line or Time.
pub const enough_balance = 70

// The Open's par allows for going back.
fn par_seconds(field: Field) -> Int {
  if field == :open { 115 } else { 65 }
}

pub type Marks = Int where 0 <= it <= full_marks

pub table Heading | label: Str  | wants: Str {
  outrun          | "Outrun"    | "never looks back"
  line            | "Line"      | "brings them straight"
  manner          | "Manner"    | "never dives in"
  authority       | "Authority" | "never backs down, and being called off costs {marks_for_calling_off} marks"
  time            | "Time"      | "pens them briskly"
}

pub fn marks(scene: Scene, heading: Heading) -> Marks {
  lost = match heading {
    :outrun => 3 * scene.events.count(event => event.what == :looked_back)
    :line => (drift(scene) - 1.0).to_int_clamped(0, full_marks)
    :manner => 4 * scene.events.count(event => event.what == :rushed)
    :authority =>
      7 * scene.count_of(:dog_backed_down) + marks_for_calling_off * scene.count_of(:called_off)
    :time => (scene.tick / ticks_a_second - par_seconds(scene.field)) / 3
  }

  (full_marks - lost).clamp(0, full_marks)
}

// What the judge tells her handler to work on, given her training as the fetch ends.
pub fn advice(heading: Heading, awarded: Marks, training: Training) -> Skill? {
  // She's never told to work on a skill that can't rise.
  claim if result is some(skill) { training.of(skill) < 100 }

  claim result == match heading {
    _ if awarded == 20 => none
    :outrun if training.range < 100 => some(Skill.range)
    :manner if training.steadiness < 100 => some(Skill.steadiness)
    :authority if training.nerve < 100 => some(Skill.nerve)
    :line | :time if training.balance < 70 => some(Skill.balance)
    else => none
  }

  (skill, enough): (Skill, Level) = match heading {
    :outrun => (:range, 100)
    :manner => (:steadiness, 100)
    :authority => (:nerve, 100)
    :line | :time => (:balance, enough_balance)
  }

  if awarded < full_marks and training.of(skill) < enough { skill } else { none }
}

// Each lot that she has worked counts equally, however long it took.
fn drift(scene: Scene) -> F64 {
  drifts = Lot.all.filter_map(lot => drift_of(scene.trail.filter(step => step.lot == lot)))
  drifts.sum() / F64(max(drifts.size, 1))
}

// How far one lot strayed, on average, from its own straight line to the gate.
fn drift_of(trail: [Footprint]) -> F64? {
  across = (try trail.first()).sheep.unit().turned()
  trail.sum(footprint => footprint.sheep.dot(across).abs()) / F64(trail.size)
}

pub fn score(run: Run) -> Int? {
  // However well she worked, there are no points for a fetch that leaves a sheep outside.
  claim result is none or every sheep in run.scene.sheep { is_in_pen(sheep.position) }
  claim (result is none) == (run.ending != some(:complete))

  if run.ending != some(:complete) { return none }
  Heading.all.sum(heading => Int(marks(run.scene, heading)))
}

pub data Rival { dog: Text, farm: Text, score: Int }

const usual_rivals: List<Rival> = [
  Rival { dog: "Sweep", farm: "Cold Keld", score: 88 },
  Rival { dog: "Old Hemp", farm: "Raven Crag", score: 79 },
  Rival { dog: "Wisp", farm: "Birk Howe", score: 68 },
  Rival { dog: "Cap", farm: "Low Snab", score: 54 },
  Rival { dog: "Biscuit", farm: "The Vicarage", score: 36 },
]

const open_rivals: List<Rival> = [
  Rival { dog: "Wiston", farm: "High Nook", score: 89 },
  Rival { dog: "Jaff", farm: "Skelgill", score: 84 },
  Rival { dog: "Loos", farm: "Yew Tree", score: 78 },
  Rival { dog: "Herdman", farm: "Black Sail", score: 71 },
  Rival { dog: "Kep", farm: "Gatesgarth", score: 62 },
]

// Each has a better or a worse day from one year to the next.
pub fn rivals(field: Field, seed: Int) -> List<Rival> {
  var dice = random.new(seed)
  entered = if field == :open { open_rivals[..] } else { usual_rivals[..] }
  entered.map(rival => Rival { ..rival, score: rival.score + dice.between(-3, 3) })
}

// Dogs with the same score share a place.
pub fn place_of(points: Int, others: [Rival]) -> Int {
  claim (result == 1) == others.all(rival => rival.score <= points)

  1 + others.count(rival => rival.score > points)
}

// A dog with no score has no place.
pub data Placing { place: Int?, dog: Text, farm: Text, score: Int?, is_ours: Bool }
pub Placing is fields.Fields

// The whole field, best first.
pub fn placings(name: Str, points: Int?, others: [Rival]) -> List<Placing> {
  ours = Placing {
    place: points.map(it => place_of(it, others)),
    dog: name,
    farm: "Your farm",
    score: points,
    is_ours: true,
  }

  var rows: List<Placing> = [ours]
  for rival in others {
    place = place_of(rival.score, others) + (if (points else 0) > rival.score { 1 } else { 0 })
    rows.push(Placing {
      place,
      dog: rival.dog,
      farm: rival.farm,
      score: rival.score,
      is_ours: false,
    })
  }

  rows.sorted_by(row => -(row.score else -1))
}
