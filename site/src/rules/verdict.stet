// What the unexplained load comes to. The words for each verdict are in wording.stet.
import ./comparison { Comparison }
import ./load { Figure, Load }
import ./scales { Span }

pub type Shift = forward | aft

pub type Verdict =
  // The scales and the fuel could hide it, given this much more fuel than stated.
  | settled(fuel_needed: Figure)
  // It balances at `arm`, or anywhere in `span` allowing for their errors.
  | blames_weight(arm: Figure, span: Span)
  // It moves the balance this way.
  | blames_balance(Shift)
  | blames_neither

pub fn Verdict.new(comparison: Comparison) -> Verdict {
  spec left = comparison.ledger.unexplained
  spec doubts = comparison.margin
  spec is_too_heavy = left.weight.abs() > doubts.scales.tolerance * 3 + doubts.fuel_tolerance

  // The page never says that the figures agree while more is left than the scales and the fuel
  // could hide.
  claim (result is :settled(_)) == doubts.is_within_tolerance(left)
  claim if result is :settled(more) { doubts.needs(left, more) }

  // The weight is blamed just when it's more than they could be off by, and is given its own place.
  claim (result is :blames_weight(_, _)) == is_too_heavy
  claim if result is :blames_weight(arm, span)
      and left.arm() returns place
      and doubts.locate(left) returns range {
    place == arm and range == span
  }

  // The balance is blamed just when the weight could be error, and the moment about today's center
  // of gravity, by itself, couldn't.
  claim if comparison.ledger.weighed.arm() returns some(center) {
    turning = left.moment.units - left.weight.units * center.units
    if result is not :settled(_) and not is_too_heavy and not doubts.allows(0, turning) {
      result == :blames_balance(if turning > 0 { :aft } else { :forward })
    } else {
      result is not :blames_balance(_)
    }
  }

  // Nobody is sent looking for a part that was moved when it all sits at the center of gravity.
  claim if comparison.ledger.weighed.arm() returns some(center)
      and left == Load.at(left.weight, center) {
    result is not :blames_balance(_)
  }

  (gap, margin) = (comparison.ledger.unexplained, comparison.margin)
  if margin.fuel_needed(gap) is some(more) { return :settled(more) }
  if gap.arm() is some(arm) and margin.locate(gap) is some(span) {
    return :blames_weight(arm, span)
  }

  center =
    comparison.ledger.weighed.arm() else panic("an aircraft that's compared weighs something")

  // If the corrections leave next to no weight, its center is too far off for an Int to hold this.
  moment = i128(gap.moment.units) - i128(gap.weight.units) * center.units
  if margin.could_hide_moment(moment) { return :blames_neither }
  :blames_balance(if moment > 0 { :aft } else { :forward })
}
