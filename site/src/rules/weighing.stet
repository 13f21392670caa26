// The two weighings, as far as they've been filled in. A figure that's blank is none, and never 0.
import time { Date }
import ./fuel { Fuel }
import ./load { Arm, Figure, Load, Product, Weight }
import ./scales { Scales }

pub type EmptyMoment = Product
  where -10_000_000_000 <= it <= 10_000_000_000, "must be within ten billion of zero"

// A report gives a moment, a center of gravity, or both. Only one is kept, so they can't disagree.
pub type Balance = unknown | arm(Arm) | moment(EmptyMoment)

pub data LastWeighing {
  date: Date? = none,
  weight: Weight? = none,
  balance: Balance = :unknown,
  // A blank here, as in a tare, does count as zero.
  tolerance: Weight? = none,
}

pub fn LastWeighing.load(self) -> Load? {
  claim (result is none) == (@weight is none or @balance is :unknown)
  claim if result is some(whole) { @comes_to(whole) }

  weight = try @weight
  match @balance {
    :unknown => none
    :arm(arm) => Load.at(weight, arm)
    :moment(moment) => Load { weight, moment }
  }
}

pub spec fn LastWeighing.comes_to(self, whole: Load) -> Bool {
  @weight is some(weight) and whole.weight == weight and match @balance {
    :unknown => false
    :arm(arm) => whole.moment.units == weight.units * arm.units
    :moment(moment) => whole.moment == moment
  }
}

pub type Wheel = single | left | right

// The tare is whatever else stands on the scale, such as chocks.
pub data Reading { gross: Weight? = none, tare: Weight? = none }

pub fn Reading.net(self) -> Figure? { (try @gross) - (@tare else 0) }

pub data FreshWeighing {
  date: Date? = none,
  single_arm: Arm? = none,
  main_arm: Arm? = none,
  tolerance: Weight? = none,
  readings: [Reading; 3] = [Reading {}; 3],
  fuel: Fuel = Fuel {},
}

pub fn FreshWeighing.reading(self, wheel: Wheel) -> edit Reading { @readings[Int(wheel)] }

pub fn FreshWeighing.scales(self) -> Scales? {
  claim (result is not none) == @has_scales()
  claim if result is some(gear) { @states(gear) }

  (single_arm, main_arm) = (try @single_arm, try @main_arm)
  if single_arm == main_arm { return none }
  Scales { single_arm, main_arm, tolerance: try @tolerance }
}

pub spec fn FreshWeighing.has_scales(self) -> Bool {
  @single_arm is not none
    and @main_arm is not none
    and @single_arm != @main_arm
    and @tolerance is not none
}

pub spec fn FreshWeighing.states(self, gear: Scales) -> Bool {
  @single_arm == gear.single_arm and @main_arm == gear.main_arm and @tolerance == gear.tolerance
}

pub fn FreshWeighing.load(self) -> Load? {
  claim (result is not none)
    == (@has_scales() and every reading in @readings { reading.gross is not none })
  claim if result is some(whole) { @comes_to(whole) }

  mains = (try @reading(:left).net()) + (try @reading(:right).net())
  (try @scales()).load_of(try @reading(:single).net(), mains)
}

pub spec fn FreshWeighing.comes_to(self, whole: Load) -> Bool {
  on_single = net_units(@readings[0])
  on_mains = net_units(@readings[1]) + net_units(@readings[2])
  @single_arm is some(single_arm)
    and @main_arm is some(main_arm)
    and whole.weight.units == on_single + on_mains
    and whole.moment.units == on_single * single_arm.units + on_mains * main_arm.units
}

pub spec fn net_units(reading: Reading) -> Int {
  (reading.gross?.units else 0) - (reading.tare?.units else 0)
}
