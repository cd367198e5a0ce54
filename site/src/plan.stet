// The dog, the field and the sheep that are being picked for the next outing.
import ./home
import ./rules/dog { Dog }
import ./rules/ewe { Ewe }
import ./rules/field { Field }
import ./rules/outing { is_allowed, most_practice_sheep }
import ./rules/scene { Scene }
import ./warnings { Outlook }

var chosen_year: Int? = none
var practice_field = Field.paddock
var practice_ewes = Set<Ewe>()

// The youngest is offered first. There's none while a pup is being chosen.
pub live dogs = home.farm.dogs_on_offer()
pub live dog = @dogs.first_where(it => some(it.year) == @chosen_year) else @dogs.first()
pub live age = @dog.map(it => home.farm.age_of(it)) else 0

// At a contest there's no field to pick, and no sheep.
pub live field: Field = match home.farm.phase() {
  :trial => :trial
  :open => :open
  :choosing | :practice => @practice_field
}

pub live ewes = if @field.is_contest() { Set.of(Ewe.all) } else { @practice_ewes }

pub live in_order = Ewe.all.filter(ewe => @ewes.has(ewe))
pub live is_full = @ewes.size >= most_practice_sheep
pub live is_ready = is_allowed(@field, @ewes)

pub live warning = @dog
  .map(dog => Outlook { dog, is_pup: @age == 0, flock: home.farm.flock, month: home.farm.month })
  ?.warning(@field, @in_order)

pub fn pick_dog(choice: Dog) { @chosen_year = choice.year }

pub fn pick_field(choice: Field) { @practice_field = choice }

pub fn toggle(ewe: Ewe) {
  if @practice_ewes.has(ewe) {
    @practice_ewes.swap_remove(ewe)
  } else if not @is_full {
    @practice_ewes.add(ewe)
  }
}

pub fn pick_again(scene: Scene) {
  pick_dog(scene.dog)
  pick_field(scene.field)
  @practice_ewes = Set.of(scene.sheep.map(sheep => sheep.ewe))
}

// The ewes that suited her last month may not suit her now, so they're picked afresh.
task clear_each_month {
  restart on home.farm.month, home.farm.phase()

  @chosen_year = none
  @practice_ewes = Set<Ewe>()
  if home.farm.month == :april { @practice_field = :paddock }
}
