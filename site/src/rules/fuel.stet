// The usable fuel that was aboard for today's weighing, which the last report didn't include.
import ./load { Arm, Figure, Load, Weight }

// Neither has an upper limit of its own, since it's their product that has to be a Weight.
pub type Volume = Figure where 0 <= it, "can't be negative"
pub type Density = Decimal(3) where 0 <= it, "can't be negative"

// The fields, as far as they've been filled in. A blank tolerance counts as zero.
pub data Fuel {
  quantity: Volume? = none,
  density: Density? = none,
  arm: Arm? = none,
  tolerance: Weight? = none,
}

// Fuel that can be deducted. Less of it than stated is never less than none.
pub data StatedFuel {
  quantity: Volume,
  density: Density,
  weight: Weight,
  arm: Arm,
  tolerance: Weight,
} where tolerance <= weight

pub type Fault = no_density | no_arm | too_heavy | lighter_than_tolerance

// While this is false, the other three fields are ignored.
pub fn Fuel.is_aboard(self) -> Bool { (@quantity else 0) > 0 }

pub fn Fuel.faults(self) -> List<Fault> {
  claim result.is_empty() == @is_sound()

  var faults = List<Fault>()
  if not @is_aboard() { return faults }

  if (@density else 0) == 0 {
    faults.push(:no_density)
  } else if @weight() is some(weight) {
    if weight < (@tolerance else 0) { faults.push(:lighter_than_tolerance) }
  } else {
    faults.push(:too_heavy)
  }

  if @arm is none { faults.push(:no_arm) }
  faults
}

pub fn Fuel.stated(self) -> StatedFuel? {
  claim if @is_sound() { @comes_to(result) }

  if not @is_aboard() or not @faults().is_empty() { return none }
  StatedFuel {
    quantity: try @quantity,
    density: try @density,
    weight: try @weight(),
    arm: try @arm,
    tolerance: @tolerance else 0,
  }
}

// This is none if a factor is blank, or if the product is too much to be a Weight.
fn Fuel.weight(self) -> Weight? {
  claim (result is not none)
    == (@quantity is not none and @density is not none and @weight_units() <= 10_000_000)
  claim if result is some(weight) { weight.units == @weight_units() }

  Weight.of(try (try @quantity).mul(try @density, :half_up))
}

// The quantity times the weight per gallon, in hundredths, with halves rounded up.
pub spec fn Fuel.weight_units(self) -> Int {
  ((@quantity?.units else 0) * (@density?.units else 0) + 500) / 1000
}

// Either there's no fuel, or it has all its figures, and weighs from its tolerance up to 100,000.
pub spec fn Fuel.is_sound(self) -> Bool {
  (@quantity?.units else 0) == 0
    or @arm is not none
      and (@density?.units else 0) > 0
      and (@tolerance?.units else 0) <= @weight_units() <= 10_000_000
}

pub spec fn Fuel.comes_to(self, stated: StatedFuel?) -> Bool {
  fuel = stated else return (@quantity?.units else 0) == 0
  fuel.quantity > 0
    and @quantity == fuel.quantity
    and @density == fuel.density
    and @arm == fuel.arm
    and fuel.weight.units == @weight_units()
    and fuel.tolerance == (@tolerance else 0)
}

// What this adds to the scales' total.
pub fn StatedFuel.load(self) -> Load { Load.at(-@weight, @arm) }
