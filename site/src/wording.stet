// How figures and the rules' answers are put into words.
import time { Date }
import ./rules/comparison { Comparison }
import ./rules/item { Item }
import ./rules/job { Job, Units }
import ./rules/ledger
import ./rules/load { Figure, Load, Weight }
import ./rules/problem { Problem }
import ./rules/reduction { Reduction }
import ./rules/scales { Scales }
import ./rules/verdict { Verdict }
import ./rules/weighing { FreshWeighing, Wheel }

// Nothing is rounded. A figure gets two decimal places, and more if it has them.
pub fn exact<D: Decimal>(value: D) -> Text {
  one = 10.pow(D.places)
  size = value.units.abs()
  var fraction = (size % one).zero_pad(D.places)
  while fraction.size > 2 and fraction.ends_with("0") { fraction.truncate(fraction.size - 1) }

  sign = if value.units < 0 { "−" } else { "" }
  "{sign}{(size / one).with_commas()}.{fraction}"
}

pub fn signed<D: Decimal>(value: D) -> Text {
  if value.units > 0 { "+{exact(value)}" } else { exact(value) }
}

pub fn moment_unit(units: Units) -> Text { "{units.weight}·{units.arm}" }

pub fn wheel_name(wheel: Wheel, fresh: FreshWeighing) -> Text {
  match wheel {
    :left => "Left main"
    :right => "Right main"
    :single => match (fresh.single_arm, fresh.main_arm) {
      (some(single), some(mains)) => if single > mains { "Tail" } else { "Nose" }
      else => "Nose or tail"
    }
  }
}

pub fn problem_text(problem: Problem, fresh: FreshWeighing, units: Units) -> Text {
  match problem {
    :no_last_date => "Enter the date of the last weighing."
    :no_last_weight => "Enter the last empty weight."
    :no_last_balance => "Enter the last moment or center of gravity."
    :no_fresh_date => "Enter the date of today's weighing."
    :no_reading(wheel) => "Enter the {wheel_name(wheel, fresh).lower_ascii()} reading."
    :tare_too_large(wheel) =>
      "The {wheel_name(wheel, fresh).lower_ascii()} tare is more than its reading."
    :nothing_on_scales => "There's no weight on the scales."
    :with_fuel(:no_density) =>
      "Enter the fuel's weight per {units.volume_name}, which can't be zero."
    :with_fuel(:no_arm) => "Enter the fuel arm."
    :with_fuel(:too_heavy) => "The fuel weighs over 100,000 {units.weight}."
    :with_fuel(:lighter_than_tolerance) => "The fuel weighs less than its tolerance."
    :nothing_left => "“Empty today” isn't above zero. Check the fuel and the corrections."
    :no_arms => "Enter the arms of the wheels."
    :same_arms => "The nose or tail wheel can't have the same arm as the main wheels."
    :no_tolerance => "Enter the scale tolerance."
    :weighings_out_of_order => "The last weighing is dated after today's."
    :entry_out_of_period(item, date) =>
      "The logbook entry of {date} for “{item}” isn't between the two weighings."
    :listed_twice(item) => "“{item}” is listed twice. Delete one, or give it a name of its own."
    :counted_twice(name) => "The correction “{name}” shares its name with another, or with a listed item. Delete one, or give it a name of its own."
  }
}

pub fn verdict_headline(verdict: Verdict, comparison: Comparison, units: Units) -> Text {
  weight = comparison.ledger.unexplained.weight
  match verdict {
    :settled(_) if comparison.ledger.confirmed.is_empty() => "The records agree with the scales"
    :settled(_) => "The findings account for the difference"
    :blames_weight(_, _) => {
      direction = if weight > 0 { "gained" } else { "lost" }
      "{exact(weight.abs())} {units.weight} {direction}, and unexplained"
    }
    :blames_balance(_) => "The weight agrees, but the balance doesn't"
    :blames_neither => "The difference is outside the tolerances"
  }
}

pub fn verdict_detail(verdict: Verdict, comparison: Comparison, units: Units) -> Text {
  gap = comparison.ledger.unexplained
  figures = weight_and_moment(gap, units)
  match verdict {
    :settled(_) if gap == Load {} => "Nothing is left unexplained."
    :settled(more) if more == 0 =>
      "{figures} remain unexplained, which is within the scales' tolerance."
    :settled(more) => "{figures} remain unexplained, which is within the tolerances of the scales and the fuel. {fuel_needed_text(more, units)}."
    :blames_weight(arm, span) => {
      and_fuel = if comparison.margin.fuel_tolerance == 0 { "" } else { " and the fuel" }
      "It balances at {exact(arm)} {units.arm}, or anywhere from {exact(span.forward)} to {exact(span.aft)} {units.arm} allowing for the scales{and_fuel}."
    }
    :blames_balance(_) => "{figures} are unexplained. Something may have been moved or swapped, or a light part put in or taken out."
    :blames_neither => "{figures} are unexplained."
  }
}

// An entry gets both if the two weighings were on its day.
pub fn same_day_warnings(entered: Job, date: Date?) -> List<Text> {
  var warnings = List<Text>()
  if entered.is_day_of_last_weighing(date) {
    warnings.push("Same day as the last weighing; counted as after it")
  }

  if entered.is_day_of_fresh_weighing(date) {
    warnings.push("Same day as today's weighing; counted as before it")
  }

  warnings
}

// How many entries are dated the day of either weighing.
pub fn count_same_day(entered: Job, comparison: Comparison) -> Size {
  comparison.ledger.recorded.count(line => not same_day_warnings(entered, line.date).is_empty())
}

// The sentences that follow the verdict in the worksheet's outcome. `open_count` is how many
// explanations still fit.
pub fn outcome_notes(today: Reduction, open_count: Int, units: Units) -> List<Text> {
  var notes = List<Text>()
  if today.is_corrected() {
    notes.push("Today's weighing was corrected by {signed(today.net().weight)} {units.weight}.")
  }

  if open_count > 0 {
    notes.push("{open_count.with_noun("explanation awaits", "explanations await")} inspection.")
  }

  notes
}

// The outcome ends by counting what the rows' own cautions say.
pub fn outcome_cautions(entered: Job, comparison: Comparison) -> List<Text> {
  var cautions = List<Text>()
  changed_count = ledger.count_changed(entered.equipment.items)
  if changed_count > 0 {
    cautions.push("Figures were changed for {changed_count.with_noun("item", "items")}.")
  }

  same_day_count = count_same_day(entered, comparison)
  if same_day_count > 0 {
    entries = same_day_count.with_noun("entry is", "entries are")
    cautions.push("{entries} dated the day of a weighing.")
  }

  cautions
}

pub fn readings_heading(entered: Job) -> Text {
  "Scale readings, each ±{exact(todays_tolerance(entered))} {entered.units.weight}"
}

pub fn tolerance_text(entered: Job, gear: Scales) -> Text {
  then = entered.last.tolerance else 0
  if then == 0 { return "The last weighing is taken as exact." }
  "Tolerance per scale, in {entered.units.weight}: ±{exact(todays_tolerance(entered))} today, ±{exact(then)} then and ±{exact(gear.tolerance)} together."
}

fn todays_tolerance(entered: Job) -> Weight {
  entered.fresh.tolerance else panic("a job without one has no worksheet")
}

// What the figure that the records are compared with is called.
pub fn weighed_label(today: Reduction) -> Text {
  if today.is_corrected() { "Empty today" } else { "On the scales" }
}

pub fn fuel_needed_text(more: Figure, units: Units) -> Text {
  "Needs {exact(more.abs())} {units.weight} {if more > 0 { "more" } else { "less" }} fuel than stated"
}

pub fn finding_text(item: Item) -> Text {
  match item.sighting {
    :unchecked => ""
    _ if item.is_ruled_out() => "As recorded"
    :present => "Found aboard"
    :absent => "Found missing"
  }
}

pub fn ruled_out_text(item: Item) -> Text {
  seen = if item.sighting == :present { "is aboard" } else { "isn't aboard" }
  "{item.name} {seen}. {item.note}"
}

pub fn weight_at_arm(weight: Figure, arm: Figure, units: Units) -> Text {
  "{signed(weight)} {units.weight} at {exact(arm)} {units.arm}"
}

pub fn weight_and_moment(amount: Load, units: Units) -> Text {
  "{signed(amount.weight)} {units.weight} and {signed(amount.moment)} {moment_unit(units)}"
}
