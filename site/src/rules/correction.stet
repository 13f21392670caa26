// An exactly known way in which today's weighing differs from the last report's condition.
import ./load { Arm, Load, Weight }

// A tow bar that was left aboard is deducted, and oil that was drained is added.
pub table Direction | label: Str {
  deducted          | "Deducted"
  added             | "Added"
}

pub data Correction { name: Text, weight: Weight, arm: Arm, direction: Direction }

// What this adds to the scales' total.
pub fn Correction.load(self) -> Load {
  Load.at(if @direction == :added { @weight } else { -@weight }, @arm)
}
