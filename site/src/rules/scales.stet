// What three scales can and can't tell apart.
//
// It isn't enough to give the weight one allowance and the moment another. The two errors come from
// the same scales, so they can't both be at their worst in any direction at once, and such an
// allowance would grow with the distance to the datum. So a load is shared out between the wheels,
// by the law of the lever, and each share is held to the tolerance of the scales beneath it.
import ./load { Arm, Figure, Load, Product, Weight, divide, times }

// One scale is under the single wheel, at the nose or the tail, and two are under the main wheels.
// Each may read up to `tolerance` high or low.
pub data Scales { single_arm: Arm, main_arm: Arm, tolerance: Weight } where single_arm != main_arm

// The stretch of the fuselage in which a load could sit.
pub data Span { forward: Figure, aft: Figure }

pub fn Scales.has_tailwheel(self) -> Bool { @single_arm > @main_arm }

pub fn Scales.total_tolerance(self) -> Figure { @tolerance * 3 }

// The load that puts these weights on the single wheel, and on the two main wheels together.
pub fn Scales.load_of(self, single: Figure, mains: Figure) -> Load {
  Load.at(single, @single_arm).plus(Load.at(mains, @main_arm))
}

// The reverse of `load_of`, rounded for showing.
pub fn Scales.shares_of(self, load: Load) -> (Figure, Figure) {
  single = divide(load.moment_about(@main_arm), @single_arm - @main_arm)
  (single, load.weight - single)
}

// How far off the worst scale would have to be to account for a load. It's multiplied by twice the
// wheelbase, so that nothing has to be divided.
pub fn Scales.strain(self, load: Load) -> Product {
  max(load.moment_about(@main_arm).abs() * 2, load.moment_about(@single_arm).abs())
}

// Whether scale error alone could account for a load, in both weight and balance.
pub fn Scales.could_hide(self, load: Load) -> Bool {
  claim result == @is_within_tolerance(load)
  claim if result { load.weight.abs() <= @tolerance * 3 }

  @strain(load) <= times(@tolerance * 2, (@main_arm - @single_arm).abs())
}

pub spec fn Scales.is_within_tolerance(self, load: Load) -> Bool {
  limit = @tolerance.units * (@main_arm.units - @single_arm.units).abs()
  (load.moment.units - load.weight.units * @main_arm.units).abs() <= limit
    and (load.moment.units - load.weight.units * @single_arm.units).abs() <= 2 * limit
}

// A load passes exactly when its share on each scale is within that scale's tolerance.
pub proof fn holds_each_scale_to_its_tolerance(scales: Scales, single: Figure, mains: Figure) {
  claim scales.could_hide(scales.load_of(single, mains))
    == (single.abs() <= scales.tolerance and mains.abs() <= scales.tolerance * 2)
}

// Wherever the datum is put, a load that passes has no more moment about it than the three scales'
// errors could have.
pub proof fn keeps_the_balance(scales: Scales, load: Load, datum: Int) {
  require scales.could_hide(load)

  spec single = scales.single_arm.units - datum
  spec mains = scales.main_arm.units - datum
  spec moment = load.moment.units - load.weight.units * datum

  claim moment.abs() <= scales.tolerance.units * (single.abs() + 2 * mains.abs())

  spec about_single = load.moment_about(scales.single_arm).units
  spec about_mains = load.moment_about(scales.main_arm).units
  spec limit = scales.tolerance.units * (mains - single).abs()

  // The moment about any point follows from the moments about the two axles.
  prove moment * (mains - single) == about_single * mains - about_mains * single
  proof scale_bound(about_single, 2 * limit, mains)
  proof scale_bound(about_mains, limit, single)
  prove moment.abs() * (mains - single).abs() <= limit * (single.abs() + 2 * mains.abs())
}

proof fn scale_bound(value: Int, bound: Int, factor: Int) {
  require value.abs() <= bound
  claim (value * factor).abs() <= bound * factor.abs()
}

// Where a load could really sit, given that any scale may be off. If the scales can't even be sure
// that it weighs anything, it could be anywhere.
pub fn Scales.locate(self, load: Load) -> Span? {
  if load.weight.abs() <= @total_tolerance() { return none }

  // An arm is a ratio of two sums of the errors, so its extremes are where the errors' are.
  var arms = List<Figure>()
  for single in [-1, 1] {
    for mains in [-2, 2] {
      arms.push(try load.plus(@load_of(@tolerance * single, @tolerance * mains)).arm())
    }
  }

  Span { forward: try arms.min(), aft: try arms.max() }
}
