// A word of warning about a plan, while there's still time to change it.
import ./rules/calendar { Month }
import ./rules/dog { Dog }
import ./rules/ewe { Ewe }
import ./rules/field { Field }
import ./rules/memory { Flock }
import ./rules/standoff { Odds, odds_against }

pub data Outlook { dog: Dog, is_pup: Bool = true, flock: Flock, month: Month }

fn Outlook.odds(self, ewe: Ewe) -> Odds { odds_against(@dog, ewe, @flock.defiance(ewe, @dog)) }

pub fn Outlook.warning(self, field: Field, ewes: [Ewe]) -> Text? {
  if field.is_contest() { return none }
  if ewes.first_where(ewe => @odds(ewe) == :hopeless) is some(ewe) {
    return "{ewe.label} is likely to see her off, and will remember it."
  }

  // Only the paddock is all in earshot.
  if field != :paddock and ewes.first_where(ewe => @odds(ewe) == :hard) is some(ewe) {
    return "{ewe.label} may turn on her out of earshot, where you can't help."
  }

  if not ewes.is_empty() and ewes.all(ewe => @odds(ewe) == :meek) {
    return "None of these will stand up to her, so she'll gain no nerve."
  }

  is_far = field is :tarn | :fell
  if not is_far and Int(@month) >= Int(Month.july) and @dog.training.range < 60 {
    contest = if @is_pup { "trial" } else { "Open" }
    return "The {contest} is near, and she's still not used to working far out."
  }

  none
}
