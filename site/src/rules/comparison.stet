// A job's records set against today's weighing, once nothing stands in the way of that.
import ./equipment { are_named_apart }
import ./fuel { Fuel }
import ./item { Item }
import ./job { Job }
import ./ledger { Ledger }
import ./load { Load, Weight }
import ./margin { Margin }
import ./problem { is_complete, problems_of }
import ./reduction { Reduction }
import ./scales { Scales }
import ./suggestions { Suggestions, is_fit, offers_some_of, would_explain }
import ./weighing { FreshWeighing, LastWeighing }

// Only `compare` makes one, so the page can't pair a gap with other items or other scales.
pub type Comparison {
  pub readonly today: Reduction,
  pub readonly ledger: Ledger,
  pub readonly margin: Margin,
  items: List<Item>,
}
  claim are_named_apart(@items) and @ledger.accounts_for(@items)
  claim @today.comes_to(@ledger.weighed)

pub fn compare(job: Job) -> Comparison? {
  claim (result is not none) == is_complete(job)
  claim if result is some(comparison) { comparison.follows_from(job) }
  claim if result is some(comparison) { comparison.ledger.weighed.weight > 0 }

  if not problems_of(job).is_empty() { return none }
  today = try job.reduction()
  Comparison {
    today,
    ledger: Ledger(try job.last.load(), job.equipment.items, today.empty()),
    margin: Margin {
      scales: try combined_scales(job),
      fuel_arm: today.fuel?.arm else 0,
      fuel_tolerance: today.fuel?.tolerance else 0,
    },
    items: job.equipment.items,
  }
}

// An error in either weighing ends up in the gap, so each wheel is allowed both tolerances. The
// wheels are taken to have stood at the same arms both times.
fn combined_scales(job: Job) -> Scales? {
  today = try job.fresh.scales()
  Scales { ..today, tolerance: today.tolerance + (job.last.tolerance else 0) }
}

// The ledger runs between the two weighings that were entered, by way of the job's own items, fuel
// and corrections, and the tolerances are the ones that were stated. Its lines add up, so that
// fixes what's unexplained.
pub spec fn Comparison.follows_from(self, job: Job) -> Bool {
  job.last.comes_to(@ledger.last)
    and job.fresh.comes_to(@today.on_scales)
    and job.fresh.fuel.comes_to(@today.fuel)
    and @today.corrections == job.equipment.corrections
    and @items == job.equipment.items
    and is_as_stated(job, @margin.scales)
    and @margin.fuel_tolerance == (@today.fuel?.tolerance else 0)
    and if @today.fuel is some(stated) { @margin.fuel_arm == stated.arm }
}

spec fn is_as_stated(job: Job, gear: Scales) -> Bool {
  job.fresh.single_arm == gear.single_arm
    and job.fresh.main_arm == gear.main_arm
    and job.fresh.tolerance is some(today)
    and gear.tolerance.units == today.units + (job.last.tolerance?.units else 0)
}

pub fn Comparison.suggest(self, limit: Size) -> Suggestions {
  spec gap = @ledger.unexplained

  claim every offered in result.best {
    would_explain(offered.items, @items, gap, @margin)
      and are_named_apart(offered.items)
      and is_fit(offered, gap, @margin)
  }

  claim result.best.size == min(result.total, limit)
  claim if not @margin.is_within_tolerance(gap) {
    every chosen: List<Item> {
      if would_explain(chosen, @items, gap, @margin) {
        result.total > limit or offers_some_of(result.best, chosen)
      }
    }
  }

  suggestions.suggest(@items, @ledger.unexplained, @margin, limit)
}

// A tolerance only judges. No choice of the three changes a line, a total or what's unexplained.
pub proof fn no_tolerance_changes_a_figure(
  job: Job,
  today: Weight?,
  then: Weight?,
  of_fuel: Weight?,
) {
  spec other = Job {
    ..job,
    last: LastWeighing { ..job.last, tolerance: then },
    fresh: FreshWeighing {
      ..job.fresh,
      tolerance: today,
      fuel: Fuel { ..job.fresh.fuel, tolerance: of_fuel },
    },
  }

  claim if compare(job) returns some(before) and compare(other) returns some(after) {
    after.ledger == before.ledger
      and after.today.on_scales == before.today.on_scales
      and after.today.fuel?.weight == before.today.fuel?.weight
  }
}

// The totals, the verdict and the suggestions all come from the comparison, which folding leaves
// alone.
pub proof fn folding_changes_no_comparison(job: Job, limit: Weight?) {
  spec other = Job { ..job, fold_limit: limit }

  claim if compare(job) returns before and compare(other) returns after { after == before }
}

// The truth is never turned down because of how the scales erred, then or today. Each error is how
// high one scale read, counted in any number of `parts` to a hundredth. Nor is it turned down
// because there were some hundredths more or less fuel than stated.
pub proof fn forgives_both_weighings(
  job: Job,
  misread: Load,
  then: [Int; 3],
  today: [Int; 3],
  parts: Int,
  more_fuel: Int,
) {
  require parts > 0
  require every error in then { error.abs() <= (job.last.tolerance?.units else 0) * parts }
  require every error in today { error.abs() <= (job.fresh.tolerance?.units else 0) * parts }

  spec single = today[0] - then[0]
  spec mains = today[1] + today[2] - then[1] - then[2]

  claim if compare(job) returns some(comparison) {
    gear = comparison.margin.scales
    tank = comparison.today.fuel
    is_only_error = misread.weight.units * parts == single + mains
      and misread.moment.units * parts
        == single * gear.single_arm.units + mains * gear.main_arm.units
      and more_fuel.abs() <= (tank?.tolerance.units else 0)
    if is_only_error {
      comparison.margin.allows(
        misread.weight.units + more_fuel,
        misread.moment.units + more_fuel * (tank?.arm.units else 0),
      )
    }
  }

  if compare(job) is some(comparison) {
    spec errors: [Int] = [then[0] - today[0], then[1] - today[1], then[2] - today[2]]
    scales.accepts_every_error(comparison.margin.scales, misread, errors, parts)
  }
}
