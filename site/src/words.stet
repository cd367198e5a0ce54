// Puts the game's state into sentences.
import ./rules/dog { Instincts, Level }

fn by_level(amount: Level, low: Text, middle: Text, high: Text) -> Text {
  if amount < 38 { low } else if amount <= 62 { middle } else { high }
}

pub fn temperament(instincts: Instincts) -> Text {
  circle = by_level(instincts.width, "Cuts in tight", "Circles tidily", "Swings wide")
  stare = by_level(instincts.eye, "a soft eye", "a fair eye", "a hard eye")
  temper = by_level(instincts.rush, "a cool head", "some dash", "a hot head")
  "{circle}, with {stare} and {temper}."
}

expect temperament(Instincts { width: 80, eye: 20, rush: 50 })
  == "Swings wide, with a soft eye and some dash."
