// All that the mechanic has entered about one aircraft. Everything else is worked out from it.
import json { Json }
import time { Date }
import ./equipment { Equipment, are_named_apart }
import ./fuel { Fault, Fuel }
import ./item { Item }
import ./ledger { Ledger }
import ./load { Load, Weight }
import ./margin { Margin }
import ./reduction { Reduction, added_weight }
import ./scales { Scales }
import ./suggestions { Suggestions, is_fit, offers_some_of, would_explain }
import ./weighing { FreshWeighing, LastWeighing, Wheel, net_units }

// Units are only labels. The arithmetic is the same in each, and nothing is converted.
pub table Units         | label: Str                  | weight: Str | arm: Str | volume: Str | volume_name: Str {
  pounds_inches         | "Pounds and inches"         | "lb"        | "in"     | "gal"       | "gallon"
  kilograms_centimeters | "Kilograms and centimeters" | "kg"        | "cm"     | "L"         | "liter"
  kilograms_millimeters | "Kilograms and millimeters" | "kg"        | "mm"     | "L"         | "liter"
}

// Tells one job from the next that a browser opens, however alike they are. A file has none.
pub type Stamp = Text?

pub data Job {
  aircraft: Text = "",
  units: Units = :pounds_inches,
  last: LastWeighing,
  fresh: FreshWeighing,
  equipment: Equipment,
  mechanic: Text = "",
  remarks: Text = "",
  // The worksheet folds the changes that weigh no more than this.
  fold_limit: Weight? = none,
  stamp: Stamp = none,
}

pub Job is Json

pub fn Job.unstamped(self) -> Job { Job { ..self, stamp: none } }

// Something that has to be put right before the weighings can be compared.
pub type Problem =
  | no_last_date
  | no_last_weight
  | no_last_balance
  | no_fresh_date
  | no_reading(Wheel)
  | tare_too_large(Wheel)
  | nothing_on_scales
  | with_fuel(Fault)
  | nothing_left
  | no_arms
  | same_arms
  | no_tolerance
  | weighings_out_of_order
  | entry_out_of_period(item: Text, date: Date)
  | listed_twice(item: Text)
  | counted_twice(correction: Text)

// Only `Job.compare` makes one, so the page can't pair a gap with other items or other scales.
pub type Comparison {
  pub readonly today: Reduction,
  pub readonly ledger: Ledger,
  pub readonly margin: Margin,
  items: List<Item>,
}
  claim are_named_apart(@items) and @ledger.accounts_for(@items)
  claim @today.comes_to(@ledger.weighed)

pub fn Job.new(today: Date) -> Job {
  Job { last: LastWeighing {}, fresh: FreshWeighing { date: today }, equipment: Equipment() }
}

// An earlier change is already in the last weighing, and a later one wasn't on the scales today.
pub fn Job.is_in_period(self, date: Date) -> Bool {
  (@last.date else date) <= date <= (@fresh.date else date)
}

// An entry on this day counts as coming after the last weighing, which may already include it.
pub fn Job.is_day_of_last_weighing(self, date: Date?) -> Bool {
  date is not none and date == @last.date
}

// An entry on this day counts as coming before today's weighing, which may not include it.
pub fn Job.is_day_of_fresh_weighing(self, date: Date?) -> Bool {
  date is not none and date == @fresh.date
}

pub fn Job.compare(self) -> Comparison? {
  claim (result is not none) == @is_complete()
  claim if result is some(comparison) { comparison.follows_from(self) }
  claim if result is some(comparison) { comparison.ledger.weighed.weight > 0 }

  if not @problems().is_empty() { return none }
  today = try @reduction()
  Comparison {
    today,
    ledger: Ledger(try @last.load(), @equipment.items, today.empty()),
    margin: Margin {
      scales: try @scales(),
      fuel_arm: today.fuel?.arm else 0,
      fuel_tolerance: today.fuel?.tolerance else 0,
    },
    items: @equipment.items,
  }
}

fn Job.reduction(self) -> Reduction? {
  Reduction {
    on_scales: try @fresh.load(),
    fuel: @fresh.fuel.stated(),
    corrections: @equipment.corrections,
  }
}

// An error in either weighing ends up in the gap, so each wheel is allowed both tolerances. The
// wheels are taken to have stood at the same arms both times.
fn Job.scales(self) -> Scales? {
  today = try @fresh.scales()
  Scales { ..today, tolerance: today.tolerance + (@last.tolerance else 0) }
}

// The ledger runs between the two weighings that were entered, by way of the job's own items, fuel
// and corrections, and the tolerances are the ones that were stated. Its lines add up, so that
// fixes what's unexplained.
pub spec fn Comparison.follows_from(self, job: Job) -> Bool {
  job.last.comes_to(@ledger.last)
    and job.fresh.comes_to(@today.on_scales)
    and job.fresh.fuel.comes_to(@today.fuel)
    and @today.corrections == job.equipment.corrections
    and @items == job.equipment.items
    and job.states(@margin.scales)
    and @margin.fuel_tolerance == (@today.fuel?.tolerance else 0)
    and if @today.fuel is some(stated) { @margin.fuel_arm == stated.arm }
}

spec fn Job.states(self, gear: Scales) -> Bool {
  @fresh.single_arm == gear.single_arm
    and @fresh.main_arm == gear.main_arm
    and @fresh.tolerance is some(today)
    and gear.tolerance.units == today.units + (@last.tolerance?.units else 0)
}

// A tolerance only judges. No choice of the three changes a line, a total or what's unexplained.
pub proof fn no_tolerance_changes_a_figure(
  job: Job,
  today: Weight?,
  then: Weight?,
  of_fuel: Weight?,
) {
  spec other = Job {
    ..job,
    last: LastWeighing { ..job.last, tolerance: then },
    fresh: FreshWeighing {
      ..job.fresh,
      tolerance: today,
      fuel: Fuel { ..job.fresh.fuel, tolerance: of_fuel },
    },
  }

  claim if job.compare() returns some(before) and other.compare() returns some(after) {
    after.ledger == before.ledger
      and after.today.on_scales == before.today.on_scales
      and after.today.fuel?.weight == before.today.fuel?.weight
  }
}

// The totals, the verdict and the suggestions all come from the comparison, which folding leaves
// alone.
pub proof fn folding_changes_no_comparison(job: Job, limit: Weight?) {
  spec other = Job { ..job, fold_limit: limit }

  claim if job.compare() returns before and other.compare() returns after { after == before }
}

// The truth is never turned down because of how the scales erred, then or today. Each error is how
// high one scale read, counted in any number of `parts` to a hundredth. Nor is it turned down
// because there were some hundredths more or less fuel than stated.
pub proof fn forgives_both_weighings(
  job: Job,
  misread: Load,
  then: [Int; 3],
  today: [Int; 3],
  parts: Int,
  more_fuel: Int,
) {
  require parts > 0
  require every error in then { error.abs() <= (job.last.tolerance?.units else 0) * parts }
  require every error in today { error.abs() <= (job.fresh.tolerance?.units else 0) * parts }

  spec single = today[0] - then[0]
  spec mains = today[1] + today[2] - then[1] - then[2]

  claim if job.compare() returns some(comparison) {
    gear = comparison.margin.scales
    tank = comparison.today.fuel
    is_only_error = misread.weight.units * parts == single + mains
      and misread.moment.units * parts
        == single * gear.single_arm.units + mains * gear.main_arm.units
      and more_fuel.abs() <= (tank?.tolerance.units else 0)
    if is_only_error {
      comparison.margin.allows(
        misread.weight.units + more_fuel,
        misread.moment.units + more_fuel * (tank?.arm.units else 0),
      )
    }
  }

  if job.compare() is some(comparison) {
    spec errors: [Int] = [then[0] - today[0], then[1] - today[1], then[2] - today[2]]
    scales.accepts_every_error(comparison.margin.scales, misread, errors, parts)
  }
}

pub fn Comparison.suggest(self, limit: Size) -> Suggestions {
  spec gap = @ledger.unexplained

  claim every offered in result.best {
    would_explain(offered.items, @items, gap, @margin)
      and are_named_apart(offered.items)
      and is_fit(offered, gap, @margin)
  }

  claim result.best.size == min(result.total, limit)
  claim if not @margin.is_within_tolerance(gap) {
    every chosen: List<Item> {
      if would_explain(chosen, @items, gap, @margin) {
        result.total > limit or offers_some_of(result.best, chosen)
      }
    }
  }

  suggestions.suggest(@items, @ledger.unexplained, @margin, limit)
}

// Nothing is blank or impossible, no entry is from outside the weighings, and no name is repeated.
spec fn Job.is_complete(self) -> Bool {
  @last.date is some(from)
    and @fresh.date is some(to)
    and from <= to
    and (every item in @equipment.items { is_logged_between(item, from, to) })
    and @last.weight is some(weight)
    and weight > 0
    and @last.balance is not :unknown
    and is_filled_in(@fresh)
    and @fresh.fuel.is_sound()
    and @empty_units() > 0
    and are_named_apart(@equipment.items)
    and @equipment.has_corrections_apart()
}

// What the aircraft weighs empty today, in hundredths.
spec fn Job.empty_units(self) -> Int {
  net_units(@fresh.readings[0])
    + net_units(@fresh.readings[1])
    + net_units(@fresh.readings[2])
    - @fresh.fuel.weight_units()
    + @equipment.corrections.sum(added_weight)
}

spec fn is_filled_in(fresh: FreshWeighing) -> Bool {
  fresh.date is not none
    and fresh.has_scales()
    and (every reading in fresh.readings {
      reading.gross is some(gross) and (reading.tare else 0) <= gross
    })
    and any reading in fresh.readings { (reading.gross else 0) > (reading.tare else 0) }
}

spec fn is_logged_between(item: Item, from: Date, to: Date) -> Bool {
  every entry in item.history.entries { from <= entry.date <= to }
}

pub fn Job.problems(self) -> List<Problem> {
  // If there's no comparison, there's a reason to show.
  claim result.is_empty() == @is_complete()

  last_problems(@last) + @todays_problems() + @date_problems() + list_problems(@equipment)
}

fn list_problems(list: Equipment) -> List<Problem> {
  var problems = List<Problem>()
  if list.repeated_name() is some(name) { problems.push(:listed_twice(name)) }
  if list.repeated_correction() is some(name) { problems.push(:counted_twice(name)) }
  problems
}

// "Empty today" means nothing until the figures that it comes from are right.
fn Job.todays_problems(self) -> List<Problem> {
  claim result.is_empty()
    == (is_filled_in(@fresh) and @fresh.fuel.is_sound() and @empty_units() > 0)

  problems = fresh_problems(@fresh) + @fresh.fuel.faults().map(fault => Problem.with_fuel(fault))
  if problems.is_empty() and @reduction() is some(today) and today.empty().weight <= 0 {
    return [:nothing_left]
  }

  problems
}

fn last_problems(last: LastWeighing) -> List<Problem> {
  var problems = List<Problem>()
  if last.date is none { problems.push(:no_last_date) }
  if (last.weight else 0) == 0 { problems.push(:no_last_weight) }
  if last.balance is :unknown { problems.push(:no_last_balance) }
  problems
}

fn fresh_problems(fresh: FreshWeighing) -> List<Problem> {
  claim result.is_empty() == is_filled_in(fresh)

  var problems = List<Problem>()
  if fresh.date is none { problems.push(:no_fresh_date) }
  if fresh.tolerance is none { problems.push(:no_tolerance) }
  if fresh.single_arm is none or fresh.main_arm is none {
    problems.push(:no_arms)
  } else if fresh.single_arm == fresh.main_arm {
    problems.push(:same_arms)
  }

  for wheel in Wheel.all {
    match fresh.reading(wheel).net() {
      none => problems.push(:no_reading(wheel))
      some(net) => if net < 0 { problems.push(:tare_too_large(wheel)) }
    }
  }

  if fresh.readings.all(reading => reading.net() == some(0)) { problems.push(:nothing_on_scales) }
  problems
}

fn Job.date_problems(self) -> List<Problem> {
  claim if @last.date is some(from) and @fresh.date is some(to) {
    result.is_empty()
      == (from <= to and every item in @equipment.items { is_logged_between(item, from, to) })
  }

  if @last.date is some(date) and not @is_in_period(date) { return [:weighings_out_of_order] }

  var problems = List<Problem>()
  for item in @equipment.items {
    for entry in item.history.entries {
      if not @is_in_period(entry.date) {
        problems.push(:entry_out_of_period(item.name, entry.date))
      }
    }
  }

  problems
}
