// What the unexplained load comes to, in a headline and a sentence.
import ./rules/job { Comparison, Units }
import ./rules/load { Load }
import ./wording { exact }

pub data Verdict { headline: Text, detail: Text, is_settled: Bool = false }

pub fn Verdict.new(comparison: Comparison, units: Units) -> Verdict {
  // The page never says that the figures agree while more is left than the scales could hide.
  claim result.is_settled == comparison.scales.is_within_tolerance(comparison.ledger.unexplained)

  gap = comparison.ledger.unexplained
  figures = wording.weight_and_moment(gap, units)

  if comparison.scales.could_hide(gap) {
    return Verdict {
      headline: if comparison.ledger.confirmed.is_empty() {
        "The records agree with the scales"
      } else {
        "The findings account for the difference"
      },
      detail: if gap == Load {} {
        "Nothing is left unexplained."
      } else {
        "{figures} remain unexplained, which is within the scales' tolerance."
      },
      is_settled: true,
    }
  }

  if gap.arm() is some(arm) and comparison.scales.locate(gap) is some(span) {
    direction = if gap.weight > 0 { "gained" } else { "lost" }
    return Verdict {
      headline: "{exact(gap.weight.abs())} {units.weight} {direction}, and unexplained",
      detail: "It balances at {exact(arm)} {units.arm}, or anywhere from {exact(span.forward)} to {exact(span.aft)} {units.arm} allowing for the scales.",
    }
  }

  Verdict {
    headline: "The weight agrees, but the balance doesn't",
    detail: "{figures} are unexplained. Something may have been moved or swapped, or a light part put in or taken out.",
  }
}
