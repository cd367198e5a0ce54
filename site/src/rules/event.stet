// The things worth telling about an outing.
import ./ewe { Ewe }
import ./standoff { Outcome }
import ./vector { Vector }
import ./whistle { Lesson }

// How a standoff ended, and what that did to the dog's nerve and the ewe's defiance.
pub data Verdict { ewe: Ewe, outcome: Outcome, nerve: Int, defiance: Int }

pub type Happening = learned(Lesson) | rushed | looked_back | challenged(Ewe) | settled(Verdict)

pub data Event { tick: Int, place: Vector, what: Happening }
