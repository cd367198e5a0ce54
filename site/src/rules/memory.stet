// What a standoff leaves behind, in the dog and in the ewe.
import json { Json }
import ./dog { Dog, Level, level }
import ./ewe { Ewe }

const defiance_learned = 8
const defiance_unlearned = 5
const nerve_lost = 2

pub type Count = Int where it >= 0

// One ewe's history with one dog.
pub data Record {
  gave_way: Count = 0,
  stood_firm: Count = 0,
  called_off: Count = 0,
  defiance: Level,
}

pub Record is Json

// Every ewe's record with every dog, who is known by her year. Only this file can write one.
pub type Flock { records: Map<(Ewe, Int), Record> = Map() }
pub Flock is Json

pub fn Flock.new() -> Flock {
  // A ewe meets each new dog with a clean slate, and just the stubbornness that she was born with.
  claim every ewe: Ewe {
    every year: Int {
      result.record(ewe, year)
        == Record { gave_way: 0, stood_firm: 0, called_off: 0, defiance: ewe.stubbornness }
    }
  }

  Flock {}
}

pub fn Flock.record(self, ewe: Ewe, year: Int) -> Record {
  @records.get((ewe, year)) else Record { defiance: ewe.stubbornness }
}

pub fn Flock.defiance(self, ewe: Ewe, dog: Dog) -> Level { @record(ewe, dog.year).defiance }

// The more a ewe outmatches her, the more nerve there is in moving that ewe.
pub fn nerve_to_gain(nerve: Level, defiance: Level) -> Int {
  claim 1 <= result <= 10

  // So the choice of sheep matters: her match teaches six times what a ewe she has outgrown does.
  claim if defiance >= nerve { result >= 6 }
  claim if defiance <= nerve - 15 { result == 1 }

  ((defiance - nerve + 18) / 3).clamp(1, 10)
}

pub proof fn a_harder_ewe_never_teaches_less(nerve: Level, easier: Level, harder: Level) {
  claim if easier <= harder { nerve_to_gain(nerve, easier) <= nerve_to_gain(nerve, harder) }
}

pub spec fn are_other_records_alike(a: Flock, b: Flock, ewe: Ewe, year: Int) -> Bool {
  every other: Ewe {
    every other_year: Int {
      (other == ewe and other_year == year)
        or a.record(other, other_year) == b.record(other, other_year)
    }
  }
}

pub spec fn is_alike_for_other_dogs(a: Flock, b: Flock, year: Int) -> Bool {
  every ewe: Ewe {
    every other: Int {
      other == year or identical(a.record(ewe, other), b.record(ewe, other))
    }
  }
}

pub spec fn is_same_dog(a: Dog, b: Dog) -> Bool { a.year == b.year and a.instincts == b.instincts }

pub fn Flock.remember_giving_way(edit self, ewe: Ewe, edit dog: Dog) {
  spec year = old dog.year
  spec before = old @record(ewe, year)

  claim dog.training.nerve > old dog.training.nerve or dog.training.nerve == 100
  claim dog.training.nerve
    == min(old dog.training.nerve + nerve_to_gain(old dog.training.nerve, before.defiance), 100)
  claim not dog.wary_of.has(ewe) and is_same_dog(dog, old dog)
  claim @record(ewe, year).gave_way == before.gave_way + 1
  claim @record(ewe, year).stood_firm == before.stood_firm
  claim @record(ewe, year).called_off == before.called_off
  claim @record(ewe, year).defiance <= before.defiance
  claim are_other_records_alike(self, old self, ewe, year)

  var record = @record(ewe, dog.year)
  nerve = dog.training.nerve
  dog.training.nerve = level(nerve + nerve_to_gain(nerve, record.defiance))
  dog.wary_of.swap_remove(ewe)
  record.gave_way += 1
  record.defiance = level(record.defiance - defiance_unlearned)
  @records[(ewe, dog.year)] = record
}

pub fn Flock.remember_standing_firm(edit self, ewe: Ewe, edit dog: Dog) {
  spec year = old dog.year
  spec before = old @record(ewe, year)

  claim @record(ewe, year).defiance > before.defiance or @record(ewe, year).defiance == 100
  claim @record(ewe, year).stood_firm == before.stood_firm + 1
  claim @record(ewe, year).gave_way == before.gave_way
  claim @record(ewe, year).called_off == before.called_off
  claim dog.training.nerve <= old dog.training.nerve
  claim dog.wary_of.has(ewe) and is_same_dog(dog, old dog)
  claim are_other_records_alike(self, old self, ewe, year)

  var record = @record(ewe, dog.year)
  dog.training.nerve = level(dog.training.nerve - nerve_lost)
  dog.wary_of.add(ewe)
  record.stood_firm += 1
  record.defiance = level(record.defiance + defiance_learned)
  @records[(ewe, dog.year)] = record
}

// It's written down, and neither of them learns anything from it.
pub fn Flock.remember_calling_off(edit self, ewe: Ewe, dog: Dog) {
  spec before = old @record(ewe, dog.year)

  claim @record(ewe, dog.year) == Record { ..before, called_off: @record(ewe, dog.year).called_off }
  claim @record(ewe, dog.year).called_off == before.called_off + 1
  claim are_other_records_alike(self, old self, ewe, dog.year)

  var record = @record(ewe, dog.year)
  record.called_off += 1
  @records[(ewe, dog.year)] = record
}
