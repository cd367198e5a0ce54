// A dog, and how far her training has got.
import ../portrait { DogPortrait }
import ../rules/dog { Dog, Skill }
import ../rules/field { Field }
import ../words { about_skill, temperament }
import ./gauge { Gauge }

pub view DogCard(dog: Dog, field: Field) {
  <section class="dog-card" aria-label={dog.name}>
    <DogPortrait coat={dog.coat}/>
    <div>
      <h3>{dog.name} " " <small>{temperament(dog.instincts)}</small></h3>
      <div class="gauges skills">
        for skill in Skill.all {
          <div tabindex="0" data-tip={about_skill(skill, field)}>
            <Gauge label={skill.label} amount={dog.training.of(skill)}/>
          </div>
        }
      </div>
    </div>
  </section>
}
