// What's given up only for a yes. Another tab may play on while the question is open, so a yes
// comes with the farm that it was asked about.
import ./farm { Farm, Seed }
import ./outing { Outing }

pub type Question = skip_to_trial | pass_open | retire | start_over

// `new_seed` is for a new farm, if one is started.
pub fn say_yes(edit farm: Farm, question: Question, asked: Farm, new_seed: Seed) {
  spec before = old farm
  spec is_same_farm = before.seed == asked.seed
  spec is_same_time = before.year() == asked.year()
    and before.month == asked.month
    and (before.phase() == :open) == (asked.phase() == :open)

  // It gives up nothing on another farm, and nothing of another year, month or contest.
  claim if not is_same_farm or (question != :start_over and not is_same_time) {
    identical(farm, before)
  }

  // Short of starting over, it stops no practice, and takes nothing from a fetch that has ended.
  claim if question != :start_over and before.run() is some(run) {
    (run.scene.field is :trial | :open and run.ending is none) or identical(farm, before)
  }

  // Otherwise it does what was asked.
  claim if is_same_farm and question == :start_over {
    farm.seed != asked.seed and identical(farm, Farm(farm.seed))
  }

  claim if is_same_farm and is_same_time and before.outing is none {
    if question == :skip_to_trial and before.pup is not none { farm.phase() == :trial }
  }

  claim if is_same_farm and is_same_time and before.outing is none {
    if question == :pass_open and before.phase() == :open { farm.year() == asked.year() + 1 }
  }

  claim if is_same_farm and is_same_time and question == :retire and before.run() is some(run) {
    if run.scene.field is :trial | :open and run.ending is none {
      farm.outing?.is_called_home == some(true)
    }
  }

  match question {
    :start_over => if farm.seed == asked.seed { farm = Farm(other_than(asked.seed, new_seed)) }
    _ if not farm.is_on_same_day(asked) => {}
    :skip_to_trial => farm.skip_to_trial()
    :pass_open => farm.pass_open()
    :retire => retire(edit farm)
  }
}

// A farm is known by its seed, so the one that replaces it can't have the same.
fn other_than(taken: Seed, seed: Seed) -> Seed {
  if seed == taken { (seed + 1) % 1_000_000 } else { seed }
}

fn retire(edit farm: Farm) {
  (some(outing), some(run)) = (farm.outing, farm.run()) else return
  if not outing.field.is_contest() or run.ending is not none { return }
  farm.note_progress(Outing { ..outing, is_called_home: true })
}
