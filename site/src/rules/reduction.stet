// How today's weighing is brought to the last report's condition.
import ./correction { Correction }
import ./fuel { StatedFuel }
import ./load { Load }

pub data Reduction { on_scales: Load, fuel: StatedFuel?, corrections: List<Correction> }

// This is true even if the corrections cancel out.
pub fn Reduction.is_corrected(self) -> Bool { @fuel is not none or not @corrections.is_empty() }

pub fn Reduction.net(self) -> Load {
  others = Load {
    weight: @corrections.sum(applied => applied.load().weight),
    moment: @corrections.sum(applied => applied.load().moment),
  }

  others.plus(@fuel?.load() else Load {})
}

// "Empty today", which is what the records are compared with.
pub fn Reduction.empty(self) -> Load {
  claim @comes_to(result)

  @on_scales.plus(@net())
}

// The scales' total, the fuel and each correction, counted once, add up to `whole` exactly.
pub spec fn Reduction.comes_to(self, whole: Load) -> Bool {
  (fuel_weight, fuel_arm) = (@fuel?.weight.units else 0, @fuel?.arm.units else 0)
  whole.weight.units == @on_scales.weight.units - fuel_weight + @corrections.sum(added_weight)
    and whole.moment.units
      == @on_scales.moment.units - fuel_weight * fuel_arm + @corrections.sum(added_moment)
}

pub spec fn added_weight(applied: Correction) -> Int {
  match applied.direction {
    :added => applied.weight.units
    :deducted => -applied.weight.units
  }
}

spec fn added_moment(applied: Correction) -> Int { added_weight(applied) * applied.arm.units }
