// Describes a dog, a field, a skill or a record. What happens in an outing is in commentary.stet.
import ./rules/calendar { Month }
import ./rules/dog { Instincts, Level, Skill }
import ./rules/field { Field }
import ./rules/memory { Record }

fn by_level(amount: Level, low: Text, middle: Text, high: Text) -> Text {
  if amount < 38 { low } else if amount <= 62 { middle } else { high }
}

pub fn temperament(instincts: Instincts) -> Text {
  circle = by_level(instincts.width, "Cuts in tight", "Circles tidily", "Swings wide")
  stare = by_level(instincts.eye, "a soft eye", "a fair eye", "a hard eye")
  temper = by_level(instincts.rush, "a cool head", "some dash", "a hot head")
  "{circle}, with {stare} and {temper}."
}

expect temperament(Instincts { width: 80, eye: 20, rush: 50 })
  == "Swings wide, with a soft eye and some dash."

pub fn title_of(field: Field, month: Month) -> Text {
  match field {
    :trial => "The autumn trial"
    :open => "The Open"
    else => "{month.label} practice"
  }
}

pub table about_field(field: Field) -> Str {
  :paddock => "Small and quiet. She can always hear you, and whistles teach her most here."
  :orchard => "Its far end is just out of earshot, which begins to stretch her range."
  :tarn    => "She starts well out of earshot, where you can't help in a standoff. It builds range."
  :fell    => "Nearly as far as the trial. It's the best for range, and whistles teach least here."
  :trial   => "All eight ewes are a hundred meters off, and your whistle carries fifty. She scores only if every one is in the pen within two and a half minutes."
  :open    => "The ewes are in two lots, each a hundred meters from the pen. She brings one, and goes back for the other by herself. She scores only if all eight are in the pen within five minutes."
}

// What a skill is for, and how it can grow on this field.
pub table about_skill(skill: Skill, field: Field) -> Str {
  :nerve      | _               => "Wins standoffs. It grows when she moves a stubborn ewe."
  :balance    | :trial or :open => "Finds the spot behind the sheep."
  :balance    | _               => "Finds the spot behind the sheep. Whistle her toward it."
  :steadiness | :trial or :open => "Stops her diving in."
  :steadiness | _               => "Stops her diving in. Lie her down when she's about to."
  :range      | _               => "Keeps her going far from you. It grows on the big fields."
}

// The standoffs between a dog and a ewe, from the dog's side. A line may break only between these
// pieces, and there are none if the two have had no standoff.
pub fn tally(record: Record) -> List<Text> {
  (won, lost) = ("Won {record.gave_way},", "lost {record.stood_firm}")
  if record.called_off > 0 { return [won, "{lost},", "called off {record.called_off}"] }
  if record.gave_way + record.stood_firm == 0 { [] } else { [won, lost] }
}

expect tally(Record { gave_way: 2, stood_firm: 1, called_off: 3, defiance: 0 })
  == ["Won 2,", "lost 1,", "called off 3"]
