// Where pups come from. They inherit their parents' instincts, and none of their training.
import random { Rng }
import ./dog { Coat, Dog, Instincts, Level, Training, level }

const widest_variation = 35

const pup_names = [
  "Fly", "Moss", "Tess", "Jill", "Meg", "Gael", "Floss", "Nan", "Bess", "Wren", "Pip", "Skye",
  "Dot", "Fern", "Jess", "Midge", "Nip", "Tib", "Gyp", "Mist", "Lark",
]

const sire_names = ["Roy", "Glen", "Bob", "Craig", "Spot", "Mirk", "Tweed"]

pub data Parent { name: Text, instincts: Instincts }

// The mother of the first litter.
pub const old_nell = Parent { name: "Nell", instincts: Instincts { width: 50, eye: 50, rush: 50 } }

pub data Litter { mother: Parent, father: Parent, pups: List<Dog> }

// So that there's a real choice, each pup has more of one instinct than her parents, and less of
// another.
const leanings = [(25, -20, 0), (0, 25, -20), (-20, 0, 25)]

pub fn litter_of(mother: Parent, year: Int, seed: Int) -> Litter {
  claim result.pups.size == 3 and result.mother == mother
  claim every pup in result.pups { is_newborn_of(pup, result.mother, result.father, year) }

  // That bound is wide enough for a pup who owed nothing to her mother, and this one isn't.
  claim every i, pup in result.pups {
    (width, eye, rush) = leanings[i]
    (hers, mothers, fathers) = (pup.instincts, mother.instincts, result.father.instincts)
    is_near(hers.width, (mothers.width + fathers.width) / 2 + width)
      and is_near(hers.eye, (mothers.eye + fathers.eye) / 2 + eye)
      and is_near(hers.rush, (mothers.rush + fathers.rush) / 2 + rush)
  }

  var dice = random.new(seed)
  father = Parent {
    name: sire_names[year.floor_mod(sire_names.size)],
    instincts: Instincts {
      width: ordinary(edit dice),
      eye: ordinary(edit dice),
      rush: ordinary(edit dice),
    },
  }

  first_coat = dice.below(Coat.all.size)
  var pups = List<Dog>()
  for i, (width, eye, rush) in leanings {
    instincts = Instincts {
      width: inherit(mother.instincts.width, father.instincts.width, width, edit dice),
      eye: inherit(mother.instincts.eye, father.instincts.eye, eye, edit dice),
      rush: inherit(mother.instincts.rush, father.instincts.rush, rush, edit dice),
    }

    name = pup_names[((year - 1) * 3 + i).floor_mod(pup_names.size)]
    pups.push(Dog { year, name, coat: Coat.all[(first_coat + i) % Coat.all.size], instincts })
  }

  Litter { mother, father, pups }
}

fn ordinary(edit dice: Rng) -> Level { level(dice.between(35, 65)) }

fn inherit(mothers: Level, fathers: Level, leaning: Int, edit dice: Rng) -> Level {
  level((mothers + fathers) / 2 + leaning + dice.between(-10, 10))
}

// Luck moves an instinct by up to ten points, and it stops at the ends of the scale.
spec fn is_near(pups: Level, expected: Int) -> Bool {
  min(expected - 10, 100) <= pups <= max(expected + 10, 0)
}

spec fn takes_after(pups: Level, mothers: Level, fathers: Level) -> Bool {
  (pups - (mothers + fathers) / 2).abs() <= widest_variation
}

pub spec fn is_newborn_of(pup: Dog, mother: Parent, father: Parent, year: Int) -> Bool {
  pup.year == year
    and pup.training == Training {}
    and pup.wary_of.is_empty()
    and takes_after(pup.instincts.width, mother.instincts.width, father.instincts.width)
    and takes_after(pup.instincts.eye, mother.instincts.eye, father.instincts.eye)
    and takes_after(pup.instincts.rush, mother.instincts.rush, father.instincts.rush)
}

test "a wide-running mother has wider-running pups" (seed: u16) {
  wide = Parent { name: "Fly", instincts: Instincts { width: 100, eye: 50, rush: 50 } }
  for i, pup in litter_of(wide, 2, seed).pups {
    expect pup.instincts.width > litter_of(old_nell, 2, seed).pups[i].instincts.width
  }
}
