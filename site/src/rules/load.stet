// Weights, arms and moments. They're exact decimals, so no sum ever loses anything to rounding.

// A weight or an arm, to a hundredth of whatever unit the job is in.
pub type Figure = Decimal(2)

// A weight times an arm, which takes four places to hold exactly.
pub type Product = Decimal(4)

// What a person may enter. The limits are far beyond any aircraft that stands on three scales, and
// keep the sums well inside an Int.
pub type Weight = Figure where 0 <= it <= 100_000, "must be from 0 to 100,000"
pub type Arm = Figure where -100_000 <= it <= 100_000, "must be from -100,000 to 100,000"

// A weight together with its moment about the datum. Both are negated for weight that's taken out.
pub data Load { weight: Figure = 0, moment: Product = 0 }

pub fn times(weight: Figure, arm: Figure) -> Product { Product.units(weight.units * arm.units) }

pub fn Load.at(weight: Figure, arm: Figure) -> Load { Load { weight, moment: times(weight, arm) } }

pub fn Load.plus(self, other: Load) -> Load {
  Load { weight: @weight + other.weight, moment: @moment + other.moment }
}

pub fn Load.minus(self, other: Load) -> Load {
  Load { weight: @weight - other.weight, moment: @moment - other.moment }
}

pub fn Load.moment_about(self, point: Figure) -> Product { @moment - times(@weight, point) }

// Where the load balances, to the nearest hundredth. One that weighs nothing has no such place.
pub fn Load.arm(self) -> Figure? {
  claim (result is none) == (@weight == 0)
  claim if result is some(arm) {
    2 * (@moment.units - arm.units * @weight.units).abs() <= @weight.units.abs()
  }

  if @weight == 0 { none } else { divide(@moment, @weight) }
}

// Apart from the fuel's weight, this is the only rounding in the rules. Its answers are shown, and
// never added up. Only the verdict's wording depends on one, which is today's center of gravity.
pub fn divide(moment: Product, divisor: Figure, rounding: Round = :half_up) -> Figure {
  require divisor != 0

  dividend = if divisor < 0 { -moment } else { moment }
  Figure.units(dividend.units).div(divisor.units.abs(), rounding)
}
