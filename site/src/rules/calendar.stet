// How a year goes: a pup is chosen, has six months of practice and runs her trial, and then an
// older dog may run the Open.
import json { Json }
import ./field { Field }

pub table Month | label: Str {
  april         | "April"
  may           | "May"
  june          | "June"
  july          | "July"
  august        | "August"
  september     | "September"
  october       | "October"
}

pub Month is Json

// The month that follows a practice.
pub fn Month.next(self) -> Month {
  require self != :october

  Month.all[Int(self) + 1]
}

// Where a year stands. A practice or a contest lasts from its plan until its outing is closed.
pub type Phase = choosing | practice | trial | open

// A phase isn't saved. It follows from the month, and from whether the farm has a pup, which it
// does from when she's kept until her trial is closed.
pub table phase_of(has_pup: Bool, month: Month) -> Phase {
  true  | :october => :trial
  true  | _        => :practice
  false | :october => :open
  false | _        => :choosing
}

pub fn Phase.can_be_run_on(self, field: Field) -> Bool {
  match self {
    :choosing => false
    :practice => not field.is_contest()
    :trial => field == :trial
    :open => field == :open
  }
}

// Year 1 has no older dog, and so no Open.
pub fn has_open(year: Int) -> Bool { year > 1 }

pub fn Phase.ends_year(self, year: Int) -> Bool {
  self == if has_open(year) { Phase.open } else { :trial }
}
