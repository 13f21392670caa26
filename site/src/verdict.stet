// What the unexplained load comes to, in a headline and a sentence.
import ./rules/job { Comparison, Units }
import ./rules/load { Load }
import ./wording { exact }

pub type Shift = forward | aft

pub data Verdict {
  headline: Text,
  detail: Text,
  is_settled: Bool = false,
  // Which way what's unexplained moves the balance, if the balance is blamed.
  shift: Shift? = none,
}

pub fn Verdict.new(comparison: Comparison, units: Units) -> Verdict {
  // The page never says that the figures agree while more is left than the scales and the fuel
  // could hide.
  claim result.is_settled == comparison.margin.is_within_tolerance(comparison.ledger.unexplained)

  // The balance is blamed just when the weight could be error, and the moment about today's center
  // of gravity, by itself, couldn't.
  claim if comparison.ledger.weighed.arm() returns some(center) {
    (left, margin) = (comparison.ledger.unexplained, comparison.margin)
    turning = left.moment.units - left.weight.units * center.units
    is_blamed = not result.is_settled
      and left.weight.abs() <= margin.scales.tolerance * 3 + margin.fuel_tolerance
      and not margin.allows(0, turning)
    result.shift
      == if is_blamed {
        some(if turning > 0 { Shift.aft } else { Shift.forward })
      } else {
        none
      }
  }

  // Nobody is sent looking for a part that was moved when it all sits at the center of gravity.
  claim if comparison.ledger.weighed.arm() returns some(center)
      and comparison.ledger.unexplained == Load.at(comparison.ledger.unexplained.weight, center) {
    result.shift is none
  }

  gap = comparison.ledger.unexplained
  figures = wording.weight_and_moment(gap, units)

  if comparison.margin.fuel_needed(gap) is some(more) {
    return Verdict {
      headline: if comparison.ledger.confirmed.is_empty() {
        "The records agree with the scales"
      } else {
        "The findings account for the difference"
      },
      detail: if gap == Load {} {
        "Nothing is left unexplained."
      } else if more == 0 {
        "{figures} remain unexplained, which is within the scales' tolerance."
      } else {
        "{figures} remain unexplained, which is within the tolerances of the scales and the fuel. {wording.fuel_needed_text(more, units)}."
      },
      is_settled: true,
    }
  }

  if gap.arm() is some(arm) and comparison.margin.locate(gap) is some(span) {
    direction = if gap.weight > 0 { "gained" } else { "lost" }
    doubts = if comparison.margin.fuel_tolerance == 0 {
      "the scales"
    } else {
      "the scales and the fuel"
    }

    return Verdict {
      headline: "{exact(gap.weight.abs())} {units.weight} {direction}, and unexplained",
      detail: "It balances at {exact(arm)} {units.arm}, or anywhere from {exact(span.forward)} to {exact(span.aft)} {units.arm} allowing for {doubts}.",
    }
  }

  center =
    comparison.ledger.weighed.arm() else panic("an aircraft that's compared weighs something")

  // If the corrections leave next to no weight, its center is too far off for an Int to hold this.
  moment = i128(gap.moment.units) - i128(gap.weight.units) * center.units
  if comparison.margin.could_hide_moment(moment) {
    return Verdict {
      headline: "The difference is outside the tolerances",
      detail: "{figures} are unexplained.",
    }
  }

  Verdict {
    headline: "The weight agrees, but the balance doesn't",
    detail: "{figures} are unexplained. Something may have been moved or swapped, or a light part put in or taken out.",
    shift: if moment > 0 { :aft } else { :forward },
  }
}
