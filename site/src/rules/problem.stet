// The reasons that a job's weighings can't be compared yet.
import time { Date }
import ./equipment { Equipment, are_named_apart }
import ./fuel { Fault }
import ./item { Item }
import ./job { Job }
import ./reduction { added_weight }
import ./weighing { FreshWeighing, LastWeighing, Wheel, net_units }

// Something that has to be put right before the weighings can be compared.
pub type Problem =
  | no_last_date
  | no_last_weight
  | no_last_balance
  | no_fresh_date
  | no_reading(Wheel)
  | tare_too_large(Wheel)
  | nothing_on_scales
  | with_fuel(Fault)
  | nothing_left
  | no_arms
  | same_arms
  | no_tolerance
  | weighings_out_of_order
  | entry_out_of_period(item: Text, date: Date)
  | listed_twice(item: Text)
  | counted_twice(correction: Text)

pub fn problems_of(job: Job) -> List<Problem> {
  // If there's no comparison, there's a reason to show.
  claim result.is_empty() == is_complete(job)

  last_problems(job.last) + todays_problems(job) + date_problems(job) + list_problems(job.equipment)
}

fn last_problems(last: LastWeighing) -> List<Problem> {
  var problems = List<Problem>()
  if last.date is none { problems.push(:no_last_date) }
  if (last.weight else 0) == 0 { problems.push(:no_last_weight) }
  if last.balance is :unknown { problems.push(:no_last_balance) }
  problems
}

// "Empty today" means nothing until the figures that it comes from are right.
fn todays_problems(job: Job) -> List<Problem> {
  claim result.is_empty()
    == (is_filled_in(job.fresh) and job.fresh.fuel.is_sound() and empty_units(job) > 0)

  problems =
    fresh_problems(job.fresh) + job.fresh.fuel.faults().map(fault => Problem.with_fuel(fault))
  if problems.is_empty() and job.reduction() is some(today) and today.empty().weight <= 0 {
    return [:nothing_left]
  }

  problems
}

fn fresh_problems(fresh: FreshWeighing) -> List<Problem> {
  claim result.is_empty() == is_filled_in(fresh)

  var problems = List<Problem>()
  if fresh.date is none { problems.push(:no_fresh_date) }
  if fresh.tolerance is none { problems.push(:no_tolerance) }
  if fresh.single_arm is none or fresh.main_arm is none {
    problems.push(:no_arms)
  } else if fresh.single_arm == fresh.main_arm {
    problems.push(:same_arms)
  }

  for wheel in Wheel.all {
    match fresh.reading(wheel).net() {
      none => problems.push(:no_reading(wheel))
      some(net) => if net < 0 { problems.push(:tare_too_large(wheel)) }
    }
  }

  if fresh.readings.all(reading => reading.net() == some(0)) { problems.push(:nothing_on_scales) }
  problems
}

fn date_problems(job: Job) -> List<Problem> {
  claim if job.last.date is some(from) and job.fresh.date is some(to) {
    result.is_empty()
      == (from <= to and every item in job.equipment.items { is_logged_between(item, from, to) })
  }

  if job.last.date is some(date) and not job.is_in_period(date) { return [:weighings_out_of_order] }

  var problems = List<Problem>()
  for item in job.equipment.items {
    for entry in item.history.entries {
      if not job.is_in_period(entry.date) {
        problems.push(:entry_out_of_period(item.name, entry.date))
      }
    }
  }

  problems
}

fn list_problems(list: Equipment) -> List<Problem> {
  var problems = List<Problem>()
  if list.repeated_name() is some(name) { problems.push(:listed_twice(name)) }
  if list.repeated_correction() is some(name) { problems.push(:counted_twice(name)) }
  problems
}

// Nothing is blank or impossible, no entry is from outside the weighings, and no name is repeated.
pub spec fn is_complete(job: Job) -> Bool {
  job.last.date is some(from)
    and job.fresh.date is some(to)
    and from <= to
    and (every item in job.equipment.items { is_logged_between(item, from, to) })
    and job.last.weight is some(weight)
    and weight > 0
    and job.last.balance is not :unknown
    and is_filled_in(job.fresh)
    and job.fresh.fuel.is_sound()
    and empty_units(job) > 0
    and are_named_apart(job.equipment.items)
    and job.equipment.has_corrections_apart()
}

// What the aircraft weighs empty today, in hundredths.
spec fn empty_units(job: Job) -> Int {
  net_units(job.fresh.readings[0])
    + net_units(job.fresh.readings[1])
    + net_units(job.fresh.readings[2])
    - job.fresh.fuel.weight_units()
    + job.equipment.corrections.sum(added_weight)
}

spec fn is_filled_in(fresh: FreshWeighing) -> Bool {
  fresh.date is not none
    and fresh.has_scales()
    and (every reading in fresh.readings {
      reading.gross is some(gross) and (reading.tare else 0) <= gross
    })
    and any reading in fresh.readings { (reading.gross else 0) > (reading.tare else 0) }
}

spec fn is_logged_between(item: Item, from: Date, to: Date) -> Bool {
  every entry in item.history.entries { from <= entry.date <= to }
}
