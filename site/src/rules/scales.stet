// What three scales can and can't tell apart.
//
// It isn't enough to give the weight one allowance and the moment another. The two errors come from
// the same scales, so they can't both be at their worst in any direction at once, and such an
// allowance would grow with the distance to the datum. So a load is shared out between the wheels,
// by the law of the lever, and each share is held to the tolerance of the scales beneath it.
import ./load { Arm, Figure, Load, Product, divide, times }

// This has room for the tolerances of two weighings together.
pub type Allowance = Figure where 0 <= it <= 200_000

// One scale is under the single wheel, at the nose or the tail, and two are under the main wheels.
// Each may be up to `tolerance` high or low. In a comparison, that covers both weighings.
pub data Scales { single_arm: Arm, main_arm: Arm, tolerance: Allowance }
  where single_arm != main_arm

// The stretch of the fuselage in which a load could sit.
pub data Span { forward: Figure, aft: Figure }

pub fn Scales.has_tailwheel(self) -> Bool { @single_arm > @main_arm }

pub fn Scales.total_tolerance(self) -> Figure { @tolerance * 3 }

// The load that puts these weights on the single wheel, and on the two main wheels together.
pub fn Scales.load_of(self, single: Figure, mains: Figure) -> Load {
  Load.at(single, @single_arm).plus(Load.at(mains, @main_arm))
}

// The reverse of `load_of`, rounded for showing.
pub fn Scales.shares_of(self, load: Load) -> (Figure, Figure) {
  spec wheelbase = @single_arm.units - @main_arm.units
  spec about_mains = load.moment.units - load.weight.units * @main_arm.units

  claim result.0 + result.1 == load.weight
  claim 2 * (about_mains - result.0.units * wheelbase).abs() <= wheelbase.abs()

  single = divide(load.moment_about(@main_arm), @single_arm - @main_arm)
  (single, load.weight - single)
}

// How far off the worst scale would have to be to account for a load. It's multiplied by twice the
// wheelbase, so that nothing has to be divided.
pub fn Scales.strain(self, load: Load) -> Product {
  max(load.moment_about(@main_arm).abs() * 2, load.moment_about(@single_arm).abs())
}

// Whether scale error alone could account for a load, in both weight and balance.
pub fn Scales.could_hide(self, load: Load) -> Bool {
  claim result == @is_within_tolerance(load)
  claim if result { load.weight.abs() <= @tolerance * 3 }

  @strain(load) <= times(@tolerance * 2, (@main_arm - @single_arm).abs())
}

pub spec fn Scales.is_within_tolerance(self, load: Load) -> Bool {
  @allows(load.weight.units, load.moment.units)
}

// The same, for a weight in hundredths and a moment in ten-thousandths.
pub spec fn Scales.allows(self, weight: Int, moment: Int) -> Bool {
  claim if result { weight.abs() <= @tolerance.units * 3 }

  limit = @tolerance.units * (@main_arm.units - @single_arm.units).abs()
  (moment - weight * @main_arm.units).abs() <= limit
    and (moment - weight * @single_arm.units).abs() <= 2 * limit
}

// A load passes exactly when its share on each scale is within that scale's tolerance.
pub proof fn holds_each_scale_to_its_tolerance(scales: Scales, single: Figure, mains: Figure) {
  claim scales.could_hide(scales.load_of(single, mains))
    == (single.abs() <= scales.tolerance and mains.abs() <= scales.tolerance * 2)
}

// A real scale's error needn't be a whole number of hundredths. If errors of any fineness are all
// that a load consists of, it passes.
pub proof fn accepts_every_error(scales: Scales, load: Load, errors: [Int], parts: Int) {
  require parts > 0 and errors.size == 3
  require every error in errors { error.abs() <= scales.tolerance.units * parts }

  spec truth = scales.true_load(load, errors[0], errors[1] + errors[2], parts)

  claim if truth.weight == 0 and truth.moment == 0 { scales.is_within_tolerance(load) }

  spec most = scales.tolerance.units
  spec wheelbase = scales.main_arm.units - scales.single_arm.units
  spec about_mains = load.moment.units - load.weight.units * scales.main_arm.units
  spec about_single = load.moment.units - load.weight.units * scales.single_arm.units

  // About each axle, only the error at the other has any moment.
  if truth.weight == 0 and truth.moment == 0 {
    prove about_mains * parts == errors[0] * wheelbase
    prove about_single * parts == -(errors[1] + errors[2]) * wheelbase
    divide_bound(about_mains, errors[0], most, wheelbase, parts)
    divide_bound(about_single, -(errors[1] + errors[2]), 2 * most, wheelbase, parts)
  }
}

proof fn divide_bound(moment: Int, error: Int, most: Int, arm: Int, parts: Int) {
  require parts > 0 and error.abs() <= most * parts and moment * parts == error * arm
  claim moment.abs() <= most * arm.abs()
}

// Wherever the datum is put, a load that passes has no more moment about it than the three scales'
// errors could have.
pub proof fn keeps_the_balance(scales: Scales, load: Load, datum: Int) {
  require scales.could_hide(load)

  spec single = scales.single_arm.units - datum
  spec mains = scales.main_arm.units - datum
  spec moment = load.moment.units - load.weight.units * datum

  claim moment.abs() <= scales.tolerance.units * (single.abs() + 2 * mains.abs())

  spec about_single = load.moment_about(scales.single_arm).units
  spec about_mains = load.moment_about(scales.main_arm).units
  spec limit = scales.tolerance.units * (mains - single).abs()

  // The moment about any point follows from the moments about the two axles.
  prove moment * (mains - single) == about_single * mains - about_mains * single
  proof scale_bound(about_single, 2 * limit, mains)
  proof scale_bound(about_mains, limit, single)
  prove moment.abs() * (mains - single).abs() <= limit * (single.abs() + 2 * mains.abs())
}

pub proof fn scale_bound(value: Int, bound: Int, factor: Int) {
  require value.abs() <= bound
  claim (value * factor).abs() <= bound * factor.abs()
}

// Where a load could really sit, given that any scale may be off. If the scales can't even be sure
// that it weighs anything, it could be anywhere.
pub fn Scales.locate(self, load: Load) -> Span? {
  claim (result is none) == (load.weight.abs() <= @tolerance * 3)
  claim if result is some(span) {
    every worst in @extremes(load) { worst.is_in(span) }
  }

  // The range is no wider than it has to be.
  claim if result is some(span) {
    (any worst in @extremes(load) { worst.compared_to(span.forward.units + 1) < 0 })
      and any worst in @extremes(load) { worst.compared_to(span.aft.units - 1) > 0 }
  }

  if load.weight.abs() <= @total_tolerance() { return none }

  // An arm is a ratio of two sums of the errors, so its extremes are where the errors' are.
  (single, mains) = (@tolerance, @tolerance * 2)
  all_low = span_of(load.plus(@load_of(single, mains)))
  all_high = span_of(load.plus(@load_of(-single, -mains)))
  single_low = span_of(load.plus(@load_of(single, -mains)))
  single_high = span_of(load.plus(@load_of(-single, mains)))
  all_low.joined(all_high).joined(single_low).joined(single_high)
}

// The ends are rounded outward, or the load could sit just past one of them.
fn span_of(load: Load) -> Span {
  proved require load.weight != 0
  spec exact = ExactLoad { weight: load.weight.units, moment: load.moment.units }
  claim exact.is_in(result)
  claim exact.compared_to(result.forward.units + 1) < 0 < exact.compared_to(result.aft.units - 1)

  Span {
    forward: divide(load.moment, load.weight, rounding: :floor),
    aft: divide(load.moment, load.weight, rounding: :ceiling),
  }
}

pub fn Span.joined(self, other: Span) -> Span {
  claim every load: ExactLoad {
    if load.is_in(self) or load.is_in(other) { load.is_in(result) }
  }

  Span { forward: min(@forward, other.forward), aft: max(@aft, other.aft) }
}

// However each scale errs within its tolerance, what's really there balances inside the range. The
// errors are counted in any number of `parts` to a hundredth, so they can be as fine as you like.
pub proof fn holds_the_true_position(scales: Scales, load: Load, errors: [Int; 3], parts: Int) {
  require parts > 0
  require every error in errors { error.abs() <= scales.tolerance.units * parts }

  spec truth = scales.true_load(load, errors[0], errors[1] + errors[2], parts)

  claim if scales.locate(load) returns some(span) { truth.weight != 0 and truth.is_in(span) }

  if scales.locate(load) is some(span) {
    stays_on_one_side(scales, load, errors[0], errors[1] + errors[2], parts, span.forward.units)
    stays_on_one_side(scales, load, errors[0], errors[1] + errors[2], parts, span.aft.units)
  }
}

// If all four extremes balance on one side of a station, so does everything between them.
proof fn stays_on_one_side(
  scales: Scales,
  load: Load,
  single: Int,
  mains: Int,
  parts: Int,
  station: Int,
) {
  require parts > 0 and load.weight.abs() > scales.tolerance * 3
  require single.abs() <= scales.tolerance.units * parts
  require mains.abs() <= 2 * scales.tolerance.units * parts

  spec truth = scales.true_load(load, single, mains, parts)

  claim truth.weight != 0
  claim if (every worst in scales.extremes(load) { worst.compared_to(station) >= 0 }) {
    truth.compared_to(station) >= 0
  }

  claim if (every worst in scales.extremes(load) { worst.compared_to(station) <= 0 }) {
    truth.compared_to(station) <= 0
  }

  spec most = scales.tolerance.units
  spec to_single = scales.single_arm.units - station
  spec to_mains = scales.main_arm.units - station
  spec measured = load.moment.units - load.weight.units * station
  spec reach = most * to_single.abs() + 2 * most * to_mains.abs()
  spec sign = if load.weight > 0 { 1 } else { -1 }
  spec worst = scales.extremes(load)

  scale_bound(single, most * parts, to_single)
  scale_bound(mains, 2 * most * parts, to_mains)
  prove (truth.weight > 0) == (load.weight > 0)
  prove (truth.compared_to(station) - sign * measured * parts).abs() <= reach * parts
  prove worst[0].compared_to(station) == sign * (measured + most * to_single + 2 * most * to_mains)
  prove worst[1].compared_to(station) == sign * (measured - most * to_single - 2 * most * to_mains)
  prove worst[2].compared_to(station) == sign * (measured + most * to_single - 2 * most * to_mains)
  prove worst[3].compared_to(station) == sign * (measured - most * to_single + 2 * most * to_mains)
  prove if (every it in worst { it.compared_to(station) >= 0 }) { sign * measured >= reach }
  prove if (every it in worst { it.compared_to(station) <= 0 }) { sign * measured <= -reach }
}

// A load in whole numbers of any size.
pub spec data ExactLoad { weight: Int, moment: Int }

// This is positive if the load balances aft of the station, and negative if it's forward of it.
pub spec fn ExactLoad.compared_to(self, station: Int) -> Int {
  if @weight > 0 { @moment - @weight * station } else { @weight * station - @moment }
}

pub spec fn ExactLoad.is_in(self, span: Span) -> Bool {
  @compared_to(span.forward.units) >= 0 and @compared_to(span.aft.units) <= 0
}

// What's really there if the scales read low by these amounts, all multiplied by `parts`.
pub spec fn Scales.true_load(self, load: Load, single: Int, mains: Int, parts: Int) -> ExactLoad {
  ExactLoad {
    weight: load.weight.units * parts + single + mains,
    moment: load.moment.units * parts + single * @single_arm.units + mains * @main_arm.units,
  }
}

// What's really there if every scale is as far off as it may be.
pub spec fn Scales.extremes(self, load: Load) -> [ExactLoad] {
  most = @tolerance.units
  [
    @true_load(load, most, 2 * most, 1),
    @true_load(load, -most, -2 * most, 1),
    @true_load(load, most, -2 * most, 1),
    @true_load(load, -most, 2 * most, 1),
  ]
}
