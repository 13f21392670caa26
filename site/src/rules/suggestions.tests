import ./history { History }
import ./load { Arm, Figure, Weight }

const hangar_scales = Scales { single_arm: 200, main_arm: 3, tolerance: 1 }

fn listed(name: Str, weight: Weight, arm: Arm, is_aboard: Bool) -> Item {
  Item { id: 0, name, weight, arm, history: History(is_aboard) }
}

fn names(found: Suggestions) -> List<Text> {
  found.best.map(offered => offered.items.map(item => item.name).join(" + "))
}

test "a move is found, though it weighs nothing" {
  items = [listed("Aft battery", 20, 110, false), listed("Front battery", 20, -15, true)]
  found = suggest(items, Load { moment: 2500 }, hangar_scales, 5)
  expect names(found) == ["Front battery + Aft battery"]
  expect found.lead is none
}

test "what's already aboard can't explain a gain, nor what's absent a loss" {
  items = [listed("Aboard", 20, 50, true), listed("Absent", 20, 50, false)]
  expect names(suggest(items, Load.at(20, 50), hangar_scales, 5)) == ["Absent"]
  expect names(suggest(items, Load.at(-20, 50), hangar_scales, 5)) == ["Aboard"]
}

test "ruling out the lead takes away every suggestion that it was in" {
  var items = [listed("A", 15, 50, false), listed("B", 5, 50, false), listed("C", 5.5, 50, false)]
  found = suggest(items, Load.at(20, 50), hangar_scales, 5)
  expect names(found) == ["B + A", "C + A"]
  expect found.lead == some(Lead { item: items[0], mentions: 2 })

  items[0].sighting = :absent
  expect suggest(items, Load.at(20, 50), hangar_scales, 5).total == 0
}

type ScaleError = Int where -100 <= it <= 100

test "the true cause is offered, however the scales err within their tolerance" (
  errors: [ScaleError; 3],
  arm: i8,
) {
  cause = listed("Cause", 9, Figure(arm), false)
  noise = hangar_scales.load_of(Figure.units(errors[0]), Figure.units(errors[1] + errors[2]))
  expect names(suggest([cause], cause.load().plus(noise), hangar_scales, 5)) == ["Cause"]
}
