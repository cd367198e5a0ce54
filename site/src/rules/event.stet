// The things worth telling about an outing.
import ./vector { Vector }
import ./whistle { Lesson, Whistle }

pub type Happening = heard(Whistle) | learned(Lesson) | rushed | looked_back

pub data Event { tick: Int, place: Vector, what: Happening }
