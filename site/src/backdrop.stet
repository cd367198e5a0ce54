// What's in the field between outings. Nothing that happens here is remembered.
import ./home
import ./pace { Pace }
import ./plan
import ./rules/dog { Dog, Training }
import ./rules/ewe { Ewe }
import ./rules/memory { Flock }
import ./rules/run { Run }
import ./rules/scene { Scene }

// The pup that's being looked at shows off her instincts, over and over.
pub var audition: Run? = none
pub var pace = Pace()

// Once a pup is kept, the field and the sheep that are picked wait for a dog to be sent.
pub live waiting =
  plan.dog.map(dog => Run(Scene(plan.field, dog, Flock(), plan.in_order, home.farm.luck())))

// She's lent enough nerve that none of the sheep argues.
fn audition_of(pup: Dog) -> Run {
  fearless = Dog { ..pup, training: Training { nerve: 100, range: 100 } }
  Run(Scene(:paddock, fearless, Flock(), Ewe.all[..3], Random.below(1_000)))
}

task show_instincts {
  run while plan.dog is none
  restart on home.candidate, home.litter

  loop {
    @audition = audition_of(home.litter.pups[home.candidate])
    @pace = Pace()
    while @audition is some(run) and run.ending is none {
      ticks = @pace.ticks_due(await Window.next_frame())
      if edit @audition is some(working) {
        for _ in 0..ticks { working.advance() }
      }
    }

    await sleep(2s)
  }
}
