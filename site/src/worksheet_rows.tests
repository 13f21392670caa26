// Edits a job at random, and reads its worksheet back against a plain model that has only Ints.
import json
import ./examples
import ./rules/comparison { compare }
import ./rules/correction { Direction }
import ./rules/equipment { Equipment, Listing }
import ./rules/fuel { Density, Fuel }
import ./rules/history { Change, Entry }
import ./rules/item { Sighting }
import ./rules/load { Arm, Figure, Product, Weight }
import ./rules/problem { problems_of }
import ./rules/weighing { LastWeighing, Reading }

// With so few parts and days, steps often meet.
type Part = seat | radio | battery
type Day = Int where 1 <= it <= 3

type Step =
  | log(Part, Change, Day)
  | unlog(Part)
  | see(Part, Sighting)
  | remeasure(Part, Weight, Arm)
  | restore_weight(Part)
  | restore_arm(Part)
  | fold_up_to(Weight?)
  | fold_up_to_weight_of(Part)
  | save_and_open

data ModelPart {
  weight: Int,
  arm: Int,
  first: (Int, Int),
  was_aboard: Bool,
  log: List<(Int, Change)> = [],
  seen: Sighting = :unchecked,
}

// The weight is in hundredths, and the moment in ten-thousandths. Only an entry has a date.
data ModelRow {
  kind: Kind,
  title: Text,
  date: Text? = none,
  weight: Int,
  moment: Int,
  cautions: List<Text> = [],
}

fn model_total(title: Str, weight: Int, moment: Int) -> ModelRow {
  ModelRow { kind: :total, title, weight, moment }
}

fn model_unexplained(weight: Int, moment: Int) -> ModelRow {
  ModelRow { kind: :unexplained, title: "Unexplained", weight, moment }
}

fn ModelPart.is_aboard(self) -> Bool { @was_aboard == (@log.size % 2 == 0) }

fn ModelPart.is_changed(self) -> Bool { (@weight, @arm) != @first }

fn ModelPart.row(self, kind: Kind, part: Part, is_installed: Bool, day: Int? = none) -> ModelRow {
  (word, weight) = if is_installed { ("Installed", @weight) } else { ("Removed", -@weight) }
  var cautions = List<Text>()
  if day == 1 {
    cautions.push("Same day as the last weighing; counted as after it")
  }

  if day == 3 {
    cautions.push("Same day as today's weighing; counted as before it")
  }

  if @is_changed() {
    cautions.push("First listed as {Figure.units(@first.0)} lb at {Figure.units(@first.1)} in")
  }

  date = day.map(number => "2020-01-0{number}")
  ModelRow { kind, title: "{word}: {part.name}", date, weight, moment: weight * @arm, cautions }
}

fn model_rows(parts: [ModelPart], last: (Int, Int), weighed: (Int, Int)) -> List<ModelRow> {
  var rows: List<ModelRow> = [model_total("Last weighing", last.0, last.1)]
  for day in 1..=3 {
    for i, part in parts {
      for (logged_on, change) in part.log {
        if logged_on == day {
          rows.push(part.row(:recorded, Part.all[i], change == :installed, day: day))
        }
      }
    }
  }

  var weight = rows.sum(row => row.weight), moment = rows.sum(row => row.moment)
  rows.push(model_total("On paper today", weight, moment))
  for i, part in parts {
    if part.seen == :unchecked or (part.seen == :present) == part.is_aboard() { continue }
    row = part.row(:confirmed, Part.all[i], part.seen == :present)
    weight += row.weight
    moment += row.moment
    rows.push(row)
  }

  rows.push(model_unexplained(weighed.0 - weight, weighed.1 - moment))
  rows.push(model_total("On the scales", weighed.0, weighed.1))
  rows
}

// Reads down the plain rows. Each small one is held back, and the last of them lets them all out.
fn model_folded(rows: [ModelRow], arms: Map<Text, Int>, limit: Int) -> List<ModelRow> {
  var shown = List<ModelRow>(), held = List<ModelRow>()
  for i, row in rows {
    if not is_foldable(row, limit) {
      shown.push(row)
      continue
    }

    held.push(row)
    if rows[i + 1..].any(later => later.kind == row.kind and is_foldable(later, limit)) { continue }
    shown.push(if held.size == 1 { row } else { model_joined(held, arms, limit) })
    held.clear()
  }

  shown
}

fn is_foldable(row: ModelRow, limit: Int) -> Bool {
  limit != 0 and row.kind is :recorded | :confirmed and -limit <= row.weight <= limit
}

fn model_joined(rows: [ModelRow], arms: Map<Text, Int>, limit: Int) -> ModelRow {
  var cautions = List<Text>()
  for row in rows {
    part = row.title.cut_last(' ').1 else panic("every row is a part's")
    if rows.all(other => other.cautions.is_empty() or not other.title.ends_with(part)) { continue }

    arm = arms.get(part) else panic("every part has an arm")
    var named: Text = "{row.title} {Figure.units(row.weight)} lb at {Figure.units(arm)} in"
    if row.date is some(date) { named += " · {date}" }
    for caution in row.cautions { named += " · {caution}" }
    cautions.push(named)
  }

  ModelRow {
    kind: rows[0].kind,
    title: "{rows.size} changes of up to {Figure.units(limit)} lb",
    weight: rows.sum(row => row.weight),
    moment: rows.sum(row => row.moment),
    cautions,
  }
}

fn read_row(row: Row) -> ModelRow {
  weight = Figure.read(plain(row.weight)) else panic("that's not a weight")
  moment = Product.read(plain(row.moment)) else panic("that's not a moment")
  is_dated = row.kind == :recorded and Date.parse(row.detail) is not none
  ModelRow {
    kind: row.kind,
    title: row.title.replace(",", ""),
    date: if is_dated { row.detail } else { none },
    weight: weight.units,
    moment: moment.units,
    cautions: row.cautions.map(plain),
  }
}

// Whether a reviewer who reads down the sheet never sees a part go the same way twice running.
fn alternates(rows: [Row], part: Part) -> Bool {
  named = rows.flat_map(row => [row.title] + row.cautions).filter(text => text.contains(part.name))
  ways = named.map(text => text.starts_with("Removed"))
  every i in 1..ways.size { ways[i] != ways[i - 1] }
}

fn plain(printed: Str) -> Text { printed.replace(",", "").replace("−", "-").replace("+", "") }

fn january(day: Int) -> Date { Date.of(2020, 1, day) else panic("that's not in January") }

fn id_of(part: Part) -> Int { Int(part) + 1 }

fn remeasure(part: Part, weight: Int, arm: Int, edit entered: Job, edit model: ModelPart) {
  entered.equipment.relist(id_of(part), Listing {
    name: part.name,
    weight: Figure.units(weight),
    arm: Figure.units(arm),
    was_aboard: model.was_aboard,
  })

  (model.weight, model.arm) = (weight, arm)
}

fn take_step(step: Step, edit entered: Job, edit parts: List<ModelPart>, edit limit: Int) {
  match step {
    :log(part, change, day) => {
      edit model = parts[Int(part)]
      entry = Entry { date: january(day), change }
      if model.is_aboard() == (change == :removed) and model.log.all(earlier => earlier.0 <= day) {
        entered.equipment.record(id_of(part), entry)
        model.log.push((day, change))
      } else {
        expect entered.equipment.record(id_of(part), entry) fails _
      }
    }
    :unlog(part) => {
      entered.equipment.delete_latest_entry(id_of(part))
      parts[Int(part)].log.pop()
    }
    :see(part, sighting) => {
      entered.equipment.inspect(id_of(part), sighting)
      parts[Int(part)].seen = sighting
    }
    :remeasure(part, weight, arm) =>
      remeasure(part, weight.units, arm.units, edit entered, edit parts[Int(part)])
    :restore_weight(part) => {
      edit model = parts[Int(part)]
      remeasure(part, model.first.0, model.arm, edit entered, edit model)
    }
    :restore_arm(part) => {
      edit model = parts[Int(part)]
      remeasure(part, model.weight, model.first.1, edit entered, edit model)
    }
    :fold_up_to(weight) => (entered.fold_limit, limit) = (weight, weight?.units else 0)
    :fold_up_to_weight_of(part) => {
      limit = parts[Int(part)].weight
      entered.fold_limit = Weight.of(Figure.units(limit))
    }
    :save_and_open => entered = json.decode<Job>(json.encode(entered))
  }
}

test "the printed worksheet agrees with a plain model, to the last place, after every edit" (
  steps: List<Step>,
  listed: [(Weight, Arm, Bool); 3],
  gross: [Weight; 3],
  last_arm: Arm,
) {
  var entered = Job {
    last: LastWeighing { date: january(1), weight: 1000.01, balance: :arm(last_arm) },
    fresh: FreshWeighing {
      date: january(3),
      single_arm: -10.07,
      main_arm: 60.03,
      tolerance: 1,
      readings: [
        Reading { gross: gross[0] },
        Reading { gross: gross[1] },
        Reading { gross: gross[2] },
      ],
    },
    equipment: Equipment(),
  }

  var parts = List<ModelPart>()
  for i, (weight, arm, was_aboard) in listed {
    entered.equipment.add(Listing { name: Part.all[i].name, weight, arm, was_aboard })
    parts.push(ModelPart {
      weight: weight.units,
      arm: arm.units,
      first: (weight.units, arm.units),
      was_aboard,
    })
  }

  (nose, mains) = (gross[0].units, gross[1].units + gross[2].units)
  last = (100_001, 100_001 * last_arm.units)
  weighed = (nose + mains, nose * -1007 + mains * 6003)
  var limit = 0
  for step in steps {
    take_step(step, edit entered, edit parts, edit limit)
    if weighed.0 == 0 {
      expect compare(entered) is none and problems_of(entered) == [:nothing_on_scales]
      continue
    }

    comparison = compare(entered) else panic("it's all filled in")
    expected = model_rows(parts, last, weighed)
    arms = Map.of(Part.all, part => (Text(part.name), parts[Int(part)].arm))
    expect Part.all.all(part => alternates(ledger_rows(entered, comparison), part))
    expect ledger_rows(entered, comparison).map(read_row) == model_folded(expected, arms, limit)
    expect ledger_rows(Job { ..entered, fold_limit: none }, comparison).map(read_row) == expected
    expect wording.count_same_day(entered, comparison)
      == parts.sum(part => part.log.count(entry => entry.0 != 2))
    expect ledger.count_changed(entered.equipment.items) == Part.all.count(
      part => parts[Int(part)].is_changed() and expected.any(row => row.title.ends_with(part.name))
    )
  }
}

test "whatever the days of an item's entries, a folded sheet never has it go one way twice" {
  (days, seen) = ([each(1..=3), each(1..=3), each(1..=3)].sorted(), each(Sighting.all))
  var entered = Job { ..examples.tail_heavy_taildragger(), equipment: Equipment(), fold_limit: 1 }
  (entered.last.date, entered.fresh.date) = (january(1), january(3))
  id = entered.equipment.add(Listing {
    name: Part.radio.name,
    weight: 1,
    arm: 15,
    was_aboard: true,
  })

  entered.equipment.inspect(id, seen)
  for i, day in days {
    change: Change = if i % 2 == 0 { :removed } else { :installed }
    entered.equipment.record(id, Entry { date: january(day), change })
    comparison = compare(entered) else panic("it's all filled in")
    expect alternates(ledger_rows(entered, comparison), :radio)
  }
}

// In hundredths of a gallon, and thousandths of a pound.
type Quantity = Int where 0 <= it <= 20_000
type PerGallon = Int where 1 <= it <= 8_000
type Gear = List<(u16, Arm, Direction)> where it.size <= 4

fn model_correction(kind: Kind, title: Str, weight: Int, arm: Arm) -> ModelRow {
  ModelRow { kind, title, weight, moment: weight * arm.units }
}

test "the printed scales, fuel and corrections add up to Empty today, to the last place" (
  tank: (Quantity, PerGallon, Arm),
  gear: Gear,
) {
  var entered = examples.tail_heavy_taildragger()
  entered.fresh.fuel = Fuel {
    quantity: Figure.units(tank.0),
    density: Density.units(tank.1),
    arm: tank.2,
  }

  var expected: List<ModelRow> = [model_total("On the scales", 107_050, 166_987_500)]
  if tank.0 > 0 {
    pounds = (tank.0 * tank.1 + 500) / 1000
    expected.push(model_correction(:fuel, "Usable fuel", -pounds, tank.2))
  }

  for i, (size, arm, direction) in gear {
    name = "Gear {gear.size - i}"
    entered.equipment.add_correction(Correction {
      name,
      weight: Figure.units(size),
      arm,
      direction,
    })

    (word, pounds) = if direction == :added {
      ("Added", Int(size))
    } else {
      ("Deducted", -Int(size))
    }

    expected.push(model_correction(:correction, "{word}: {name}", pounds, arm))
  }

  (weight, moment) = (expected.sum(row => row.weight), expected.sum(row => row.moment))
  expect problems_of(entered) == if weight > 0 { [] } else { [:nothing_left] }
  comparison = compare(entered) else return

  is_plain = expected.size == 1
  foot = model_total(if is_plain { "On the scales" } else { "Empty today" }, weight, moment)
  expect reading_rows(entered, comparison)[3..].map(read_row)
    == if is_plain { [] } else { expected + [foot] }

  expect reading_rows(Job { ..entered, fold_limit: 100_000 }, comparison)
    == reading_rows(entered, comparison)

  // On paper, the taildragger weighs 1,069.50 lb with a moment of 14,293.40 lb·in.
  expect ledger_rows(entered, comparison)[6..].map(read_row)
    == [model_unexplained(weight - 106_950, moment - 142_934_000), foot]
}
