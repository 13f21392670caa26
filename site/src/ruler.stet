// Places stations on the drawing. The outline is fixed, and the job's two axles set its scale.
import ./rules/load { Figure }
import ./rules/scales { Scales }

pub const left_edge = 14.0
pub const right_edge = 786.0

pub data Ruler { single_x: F64, main_x: F64, main_arm: F64, pixels_per_unit: F64 }

pub fn Ruler.new(gear: Scales) -> Ruler {
  (single_x, main_x) = if gear.has_tailwheel() { (700.0, 190.0) } else { (132.0, 272.0) }
  pixels_per_unit = (single_x - main_x) / F64(gear.single_arm - gear.main_arm)
  Ruler { single_x, main_x, main_arm: F64(gear.main_arm), pixels_per_unit }
}

// A station that's off the drawing is put at its edge.
pub fn Ruler.x_of(self, arm: Figure) -> F64 { @true_x(arm).clamp(left_edge, right_edge).round() }

pub fn Ruler.shows(self, arm: Figure) -> Bool { left_edge <= @true_x(arm) <= right_edge }

// Round stations, far enough apart for their numbers.
pub fn Ruler.ticks(self) -> List<Int> {
  step = round_step(90.0 / @pixels_per_unit)
  first = (@arm_at(left_edge) / F64(step)).ceil().to_int() else panic("arms are bounded")

  var ticks = List<Int>(), station = first * step
  while @shows(Figure(station)) {
    ticks.push(station)
    station += step
  }

  ticks
}

fn Ruler.true_x(self, arm: Figure) -> F64 { @main_x + (F64(arm) - @main_arm) * @pixels_per_unit }

fn Ruler.arm_at(self, x: F64) -> F64 { @main_arm + (x - @main_x) / @pixels_per_unit }

// The first of 1, 2, 5, 10, 20, 50 and so on that's at least `least`.
fn round_step(least: F64) -> Int {
  var decade = 1
  loop {
    for factor in [1, 2, 5] {
      if F64(factor * decade) >= least { return factor * decade }
    }

    decade *= 10
  }
}
