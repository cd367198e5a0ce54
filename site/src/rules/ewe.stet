// The eight ewes of the home flock, from the meekest to the most stubborn.
import json { Json }
import ./dog { Level }

pub table Ewe | label: Str | stubbornness: Level | about: Str {
  clover      | "Clover"   | 6                   | "Was bottle-fed, and follows anyone."
  button      | "Button"   | 16                  | "Stamps once, to see what happens."
  pansy       | "Pansy"    | 26                  | "Hates to leave a good mouthful."
  mabel       | "Mabel"    | 36                  | "Slow to start, and slower to hurry."
  thistle     | "Thistle"  | 47                  | "Prickly, and quick to turn."
  agnes       | "Agnes"    | 58                  | "Has raised twins, and fears little."
  bramble     | "Bramble"  | 68                  | "Once put the vet over a gate."
  duchess     | "Duchess"  | 79                  | "Has never thought much of dogs."
}

pub Ewe is Json
