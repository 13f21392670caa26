// What a weighing can and can't tell apart, when its fuel's weight is in doubt as well as its
// scales.
//
// It isn't enough to widen each wheel's allowance by its share of the fuel's tolerance. That would
// let one wheel have more fuel while another has less. So one amount has to suit them all.
import ./load { Arm, Figure, Load, Product, Weight, times }
import ./scales { ExactLoad, Scales, Span }

pub data Margin { scales: Scales, fuel_arm: Arm = 0, fuel_tolerance: Weight = 0 }

pub fn Margin.total_tolerance(self) -> Figure { @scales.total_tolerance() + @fuel_tolerance }

// What's left of a load for the scales to answer for, if there was this much more fuel than stated.
pub fn Margin.less_fuel(self, load: Load, more: Figure) -> Load {
  load.minus(Load.at(more, @fuel_arm))
}

// Whether the errors of the scales and the fuel could account for a load, in weight and balance.
pub fn Margin.could_hide(self, load: Load) -> Bool {
  claim result == @is_within_tolerance(load)

  @fuel_needed(load) is not none
}

// The same for a moment with no weight, in ten-thousandths.
pub fn Margin.could_hide_moment(self, moment: i128) -> Bool {
  claim result == @allows(0, moment)

  // This is the most that the single wheel and the fuel could be off by, about the main wheels.
  // It's checked first because a larger moment, which can't be hidden anyway, may not fit in a
  // Load.
  most = times(@scales.tolerance, (@scales.main_arm - @scales.single_arm).abs())
    + times(@fuel_tolerance, (@fuel_arm - @scales.main_arm).abs())
  moment.abs() <= most.units and @could_hide(Load { moment: Product.units(Int(moment)) })
}

// How much more fuel than stated would bring the wheels within their allowances. It's negative for
// less, and none if no amount within the fuel's tolerance would.
pub fn Margin.fuel_needed(self, load: Load) -> Figure? {
  claim (result is not none) == @is_within_tolerance(load)
  claim if result is some(more) { @needs(load, more) }

  // Without a doubt about the fuel, a search is spared the divisions below.
  if @fuel_tolerance == 0 {
    return if @scales.could_hide(load) { some(0) } else { none }
  }

  // Each axle is suited by one run of amounts. If the runs overlap, then the amount nearest zero
  // that's in both is the further of their two near ends.
  Scales { single_arm, main_arm, tolerance } = @scales
  limit = times(tolerance, (main_arm - single_arm).abs())
  for_single = least_amount(load.moment_about(main_arm), @fuel_arm - main_arm, limit)
  for_mains = least_amount(load.moment_about(single_arm), @fuel_arm - single_arm, limit * 2)
  more = if for_single.abs() > for_mains.abs() { for_single } else { for_mains }

  prove every other: Int {
    if @allows_with(load.weight.units, load.moment.units, other) {
      is_between(more.units, 0, other)
        and @allows_with(load.weight.units, load.moment.units, more.units)
    }
  } by {
    suits_both_axles(self, load, for_single.units, for_mains.units, more.units, other)
  }

  if more.abs() <= @fuel_tolerance and @scales.could_hide(@less_fuel(load, more)) {
    more
  } else {
    none
  }
}

// If any weight on this lever would bring a moment within the limit, this is the one nearest zero.
fn least_amount(moment: Product, lever: Figure, limit: Product) -> Figure {
  proved require limit >= 0
  claim is_near_end(result.units, moment.units, lever.units, limit.units)

  if moment.abs() <= limit or lever == 0 { return 0 }
  size = Figure.units((moment.abs() - limit).units.ceil_div(lever.units.abs()))
  if (moment > 0) == (lever > 0) { size } else { -size }
}

spec fn is_near_end(end: Int, moment: Int, lever: Int, limit: Int) -> Bool {
  every amount: Int {
    if suits(amount, moment, lever, limit) {
      is_between(end, 0, amount) and suits(end, moment, lever, limit)
    }
  }
}

spec fn suits(amount: Int, moment: Int, lever: Int, limit: Int) -> Bool {
  opaque
  (moment - amount * lever).abs() <= limit
}

spec fn is_between(amount: Int, a: Int, b: Int) -> Bool { a <= amount <= b or b <= amount <= a }

// If some amount suits both axles, so does the further of their near ends.
proof fn suits_both_axles(
  margin: Margin,
  load: Load,
  for_single: Int,
  for_mains: Int,
  more: Int,
  other: Int,
) {
  spec (weight, moment) = (load.weight.units, load.moment.units)
  spec (single, mains, tank) =
    (margin.scales.single_arm.units, margin.scales.main_arm.units, margin.fuel_arm.units)
  spec limit = margin.scales.tolerance.units * (mains - single).abs()

  require is_near_end(for_single, moment - weight * mains, tank - mains, limit)
  require is_near_end(for_mains, moment - weight * single, tank - single, 2 * limit)
  require more == if for_single.abs() > for_mains.abs() { for_single } else { for_mains }
  require margin.allows_with(weight, moment, other)

  claim is_between(more, 0, other) and margin.allows_with(weight, moment, more)

  prove suits(other, moment - weight * mains, tank - mains, limit)
  prove suits(other, moment - weight * single, tank - single, 2 * limit)
  has_no_gaps(moment - weight * mains, tank - mains, limit, for_single, more, other)
  has_no_gaps(moment - weight * single, tank - single, 2 * limit, for_mains, more, other)
}

proof fn has_no_gaps(moment: Int, lever: Int, limit: Int, a: Int, middle: Int, b: Int) {
  require suits(a, moment, lever, limit)
    and suits(b, moment, lever, limit)
    and is_between(middle, a, b)
  claim (moment - middle * lever).abs() <= limit
}

pub spec fn Margin.is_within_tolerance(self, load: Load) -> Bool {
  @allows(load.weight.units, load.moment.units)
}

// The same, for a weight in hundredths and a moment in ten-thousandths.
pub spec fn Margin.allows(self, weight: Int, moment: Int) -> Bool {
  claim if result {
    weight.abs() <= @scales.tolerance.units * 3 + @fuel_tolerance.units
  }

  any more: Int { @allows_with(weight, moment, more) }
}

// This one amount of fuel is possible, and with it each wheel is within its allowance.
pub spec fn Margin.allows_with(self, weight: Int, moment: Int, more: Int) -> Bool {
  more.abs() <= @fuel_tolerance.units
    and @scales.allows(weight - more, moment - more * @fuel_arm.units)
}

// The amount will do, and no other that's as near to zero would.
pub spec fn Margin.needs(self, load: Load, more: Figure) -> Bool {
  @allows_with(load.weight.units, load.moment.units, more.units) and every other: Int {
    if @allows_with(load.weight.units, load.moment.units, other) {
      other == more.units or other.abs() > more.units.abs()
    }
  }
}

// The fuel forgives nothing but fuel. About its own arm, a load that passes has no more moment than
// the scales' errors could have, and elsewhere only the fuel's tolerance adds to that.
pub proof fn keeps_the_balance(margin: Margin, load: Load, datum: Int) {
  spec gear = margin.scales
  spec by_scales = gear.tolerance.units
    * ((gear.single_arm.units - datum).abs() + 2 * (gear.main_arm.units - datum).abs())
  spec to_fuel = margin.fuel_arm.units - datum

  claim if margin.could_hide(load) returns true {
    (load.moment.units - load.weight.units * datum).abs()
      <= by_scales + margin.fuel_tolerance.units * to_fuel.abs()
  }

  if margin.fuel_needed(load) is some(more) {
    scales.keeps_the_balance(gear, margin.less_fuel(load, more), datum)
    scales.scale_bound(more.units, margin.fuel_tolerance.units, to_fuel)
  }
}

// Where a load could really sit, given that the fuel and any scale may be off.
pub fn Margin.locate(self, load: Load) -> Span? {
  claim (result is none) == (load.weight.abs() <= @scales.tolerance * 3 + @fuel_tolerance)

  // The range is no wider than it has to be.
  claim if result is some(span) {
    (any worst in @extremes(load) { worst.compared_to(span.forward.units + 1) < 0 })
      and any worst in @extremes(load) { worst.compared_to(span.aft.units - 1) > 0 }
  }

  if load.weight.abs() <= @total_tolerance() { return none }

  // As with the scales' errors, an arm's extremes are where the fuel's are.
  with_most = try @scales.locate(@less_fuel(load, @fuel_tolerance))
  with_least = try @scales.locate(@less_fuel(load, -@fuel_tolerance))
  with_most.joined(with_least)
}

// What's really there if the fuel and every scale are as far off as they may be.
spec fn Margin.extremes(self, load: Load) -> [ExactLoad] {
  @scales.extremes(@less_fuel(load, @fuel_tolerance))
    + @scales.extremes(@less_fuel(load, -@fuel_tolerance))
}

// However the scales and the fuel err within their tolerances, what's really there balances inside
// the range. Each error is counted in any number of `parts` to a hundredth.
pub proof fn holds_the_true_position(
  margin: Margin,
  load: Load,
  errors: [Int; 3],
  more_fuel: Int,
  parts: Int,
) {
  require parts > 0 and more_fuel.abs() <= margin.fuel_tolerance.units * parts
  require every error in errors { error.abs() <= margin.scales.tolerance.units * parts }

  spec as_stated = margin.scales.true_load(load, errors[0], errors[1] + errors[2], parts)
  spec truth = without(as_stated, more_fuel, margin.fuel_arm.units)

  claim if margin.locate(load) returns some(span) { truth.weight != 0 and truth.is_in(span) }

  if margin.locate(load) is some(span) {
    spec most = margin.fuel_tolerance.units * parts
    spec tank = margin.fuel_arm.units
    spec with_most = margin.less_fuel(load, margin.fuel_tolerance)
    spec with_least = margin.less_fuel(load, -margin.fuel_tolerance)
    scales.holds_the_true_position(margin.scales, with_most, errors, parts)
    scales.holds_the_true_position(margin.scales, with_least, errors, parts)
    prove without(as_stated, most, tank)
      == margin.scales.true_load(with_most, errors[0], errors[1] + errors[2], parts)
    prove without(as_stated, -most, tank)
      == margin.scales.true_load(with_least, errors[0], errors[1] + errors[2], parts)
    prove as_stated.weight.abs() > most
    stays_between(as_stated, more_fuel, most, tank, span)
  }
}

spec fn without(whole: ExactLoad, weight: Int, arm: Int) -> ExactLoad {
  ExactLoad { weight: whole.weight - weight, moment: whole.moment - weight * arm }
}

// What balances in a span with the most fuel and with the least does so with any amount between.
proof fn stays_between(whole: ExactLoad, more: Int, most: Int, arm: Int, span: Span) {
  require more.abs() <= most < whole.weight.abs()
  require without(whole, most, arm).is_in(span) and without(whole, -most, arm).is_in(span)
  claim without(whole, more, arm).is_in(span)

  scales.scale_bound(more, most, arm - span.forward.units)
  scales.scale_bound(more, most, arm - span.aft.units)
}
