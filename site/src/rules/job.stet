// All that the mechanic has entered about one aircraft. Everything else is worked out from it.
import json { Json }
import time { Date }
import ./equipment { Equipment }
import ./load { Weight }
import ./reduction { Reduction }
import ./weighing { FreshWeighing, LastWeighing }

// Units are only labels. The arithmetic is the same in each, and nothing is converted.
pub table Units         | label: Str                  | weight: Str | arm: Str | volume: Str | volume_name: Str {
  pounds_inches         | "Pounds and inches"         | "lb"        | "in"     | "gal"       | "gallon"
  kilograms_centimeters | "Kilograms and centimeters" | "kg"        | "cm"     | "L"         | "liter"
  kilograms_millimeters | "Kilograms and millimeters" | "kg"        | "mm"     | "L"         | "liter"
}

// Tells one job from the next that a browser opens, however alike they are. A file has none.
pub type Stamp = Text?

pub data Job {
  aircraft: Text = "",
  units: Units = :pounds_inches,
  last: LastWeighing,
  fresh: FreshWeighing,
  equipment: Equipment,
  mechanic: Text = "",
  remarks: Text = "",
  // The worksheet folds the changes that weigh no more than this.
  fold_limit: Weight? = none,
  stamp: Stamp = none,
}

pub Job is Json

pub fn Job.unstamped(self) -> Job { Job { ..self, stamp: none } }

pub fn Job.new(today: Date) -> Job {
  Job { last: LastWeighing {}, fresh: FreshWeighing { date: today }, equipment: Equipment() }
}

// An earlier change is already in the last weighing, and a later one wasn't on the scales today.
pub fn Job.is_in_period(self, date: Date) -> Bool {
  (@last.date else date) <= date <= (@fresh.date else date)
}

// An entry on this day counts as coming after the last weighing, which may already include it.
pub fn Job.is_day_of_last_weighing(self, date: Date?) -> Bool {
  date is not none and date == @last.date
}

// An entry on this day counts as coming before today's weighing, which may not include it.
pub fn Job.is_day_of_fresh_weighing(self, date: Date?) -> Bool {
  date is not none and date == @fresh.date
}

pub fn Job.reduction(self) -> Reduction? {
  Reduction {
    on_scales: try @fresh.load(),
    fuel: @fresh.fuel.stated(),
    corrections: @equipment.corrections,
  }
}
