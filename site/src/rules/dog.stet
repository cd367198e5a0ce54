// A sheepdog: what she was born with, and what she has learned since.
import json { Json }
import ./ewe { Ewe }

pub type Level = Int where 0 <= it <= 100

pub fn level(amount: Int) -> Level { amount.clamp(0, 100) }

// A level as a number from 0 to 1.
pub fn share(amount: Level) -> F64 { F64(amount) / 100.0 }

// How widely she circles, how hard she stares and how readily she rushes in. These never change.
pub data Instincts { width: Level, eye: Level, rush: Level }
pub Instincts is Json

pub data Training {
  nerve: Level = 15,
  balance: Level = 10,
  steadiness: Level = 10,
  range: Level = 10,
  // She favors her left at 50 or less, and her right above that. Each whistle that counts moves it
  // by 2, and it stops at 0 and 100, so her favored side may not be the one she was sent to most.
  lean: Level = 50,
}

pub Training is Json

pub type Coat = black | red | merle | tricolor
pub Coat is Json

pub data Dog {
  // The year of her season, which no other dog on the farm shares. Sheep know her by it.
  year: Int,
  name: Text,
  coat: Coat,
  instincts: Instincts,
  training: Training = Training {},
  // The ewes that she has backed down from, and hasn't moved since.
  wary_of: Set<Ewe> = Set(),
}

pub Dog is Json

pub table Skill | label: Str {
  nerve         | "Nerve"
  balance       | "Balance"
  steadiness    | "Steadiness"
  range         | "Range"
}

pub fn Training.of(self, skill: Skill) -> Level {
  match skill {
    :nerve => @nerve
    :balance => @balance
    :steadiness => @steadiness
    :range => @range
  }
}

// Changes a skill, and returns by how much it really changed.
pub fn Training.add(edit self, skill: Skill, amount: Int) -> Int {
  before = @of(skill)
  after = level(before + amount)
  match skill {
    :nerve => @nerve = after
    :balance => @balance = after
    :steadiness => @steadiness = after
    :range => @range = after
  }

  after - before
}
