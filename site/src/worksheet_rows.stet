// The rows of the reconciliation worksheet, which run from the last weighing down to today's.
import fields
import time { Date }
import ./rules/comparison { Comparison }
import ./rules/correction { Correction }
import ./rules/folding
import ./rules/fuel { StatedFuel }
import ./rules/job { Job, Units }
import ./rules/ledger { Line }
import ./rules/load { Figure, Load, Weight }
import ./rules/scales { Scales }
import ./rules/weighing { FreshWeighing, Wheel }
import ./wording { exact, signed }

const unlogged = "Not in the logbook; confirmed by inspection"

// What's added to a total, or taken from it, is shown with its sign.
pub table Kind | is_signed: Bool {
  total        | false
  wheel        | false
  fuel         | true
  correction   | true
  recorded     | true
  confirmed    | true
  unexplained  | true
}

pub data Row {
  number: Int = 0,
  kind: Kind,
  title: Text,
  detail: Text,
  // What a reviewer should know before trusting the row.
  cautions: List<Text>,
  weight: Text,
  arm: Text,
  moment: Text,
}

pub Row is fields.Fields

// One thing has an `arm` of its own, even if it weighs nothing. A sum's is worked out from it.
fn Row.new(
  kind: Kind,
  title: Str,
  amount: Load,
  arm: Figure? = none,
  detail: Str = "",
  take cautions: List<Text> = [],
) -> Row {
  Row {
    kind,
    title,
    detail,
    cautions,
    weight: if kind.is_signed { signed(amount.weight) } else { exact(amount.weight) },
    arm: (arm else amount.arm()).map(place => exact(place)) else "None",
    moment: if kind.is_signed { signed(amount.moment) } else { exact(amount.moment) },
  }
}

// The wheels, and then any fuel and corrections, which lead from their total to "Empty today".
pub fn reading_rows(entered: Job, comparison: Comparison) -> List<Row> {
  today = comparison.today
  var rows =
    Wheel.all.filter_map(wheel => wheel_row(wheel, entered.fresh, comparison.margin.scales))
  if today.is_corrected() {
    rows.push(Row(:total, "On the scales", today.on_scales))
    if today.fuel is some(stated) { rows.push(fuel_row(stated, entered.units)) }
    rows += today.corrections.map(correction_row)
    rows.push(Row(:total, "Empty today", comparison.ledger.weighed))
  }

  numbered(rows)
}

fn wheel_row(wheel: Wheel, fresh: FreshWeighing, gear: Scales) -> Row? {
  reading = fresh.reading(wheel)
  arm = if wheel == :single { gear.single_arm } else { gear.main_arm }
  net = Load.at(try reading.net(), arm)
  detail = "Read {exact(try reading.gross)}, less {exact(reading.tare else 0)} tare"
  Row(:wheel, wording.wheel_name(wheel, fresh), net, arm: arm, detail: detail)
}

fn fuel_row(stated: StatedFuel, units: Units) -> Row {
  quantity = "{exact(stated.quantity)} {units.volume}"
  density = "{exact(stated.density)} {units.weight} per {units.volume_name}"
  detail = "{quantity} at {density}, ±{exact(stated.tolerance)} {units.weight}"
  Row(:fuel, "Usable fuel", stated.load(), arm: stated.arm, detail: detail)
}

fn correction_row(applied: Correction) -> Row {
  Row(:correction, "{applied.direction.label}: {applied.name}", applied.load(), arm: applied.arm)
}

// "Unexplained" is always there, and is never folded, however small its figures are.
pub fn ledger_rows(entered: Job, comparison: Comparison) -> List<Row> {
  account = comparison.ledger
  (last_date, fresh_date) = (date_text(entered.last.date), date_text(entered.fresh.date))
  var rows: List<Row> = [Row(:total, "Last weighing", account.last, detail: last_date)]
  rows += change_rows(entered, account.recorded, :recorded)
  rows.push(Row(:total, "On paper today", account.on_paper()))
  rows += change_rows(entered, account.confirmed, :confirmed)
  rows.push(Row(:unexplained, "Unexplained", account.unexplained))
  rows.push(
    Row(:total, wording.weighed_label(comparison.today), account.weighed, detail: fresh_date)
  )
  numbered(rows)
}

fn change_rows(entered: Job, lines: [Line], kind: Kind) -> List<Row> {
  limit: Weight = entered.fold_limit else 0
  folding.fold(lines, limit).map(portion => match portion {
    :single(line) => line_row(entered, line, kind)
    :folded(small) => Row(
      kind,
      "{small.size.with_noun("change")} of up to {exact(limit)} {entered.units.weight}",
      portion.load(),
      detail: if kind == :confirmed { unlogged } else { "" },
      cautions: folded_cautions(entered, small),
    )
  })
}

fn line_row(entered: Job, line: Line, kind: Kind) -> Row {
  source: Text = if kind == :confirmed { unlogged } else { date_text(line.date) }
  Row(
    kind,
    line_title(line),
    line.load,
    arm: line.arm,
    detail: if line.note.is_empty() { source } else { "{source} · {line.note}" },
    cautions: cautions_for(entered, line),
  )
}

fn line_title(line: Line) -> Text { "{line.change.label}: {line.name}" }

fn cautions_for(entered: Job, line: Line) -> List<Text> {
  units = entered.units
  var cautions = wording.same_day_warnings(entered, line.date)
  if line.changed_from is some(first) {
    cautions.push(
      "First listed as {exact(first.weight)} {units.weight} at {exact(first.arm)} {units.arm}"
    )
  }

  cautions
}

// A line that has lost its own row keeps its cautions, or editing a weight down would hide the
// edit.
fn folded_cautions(entered: Job, small: [Line]) -> List<Text> {
  warned = small.filter(line => not cautions_for(entered, line).is_empty())
  folding.lines_to_name(small, warned).map(line => {
    figures = wording.weight_at_arm(line.load.weight, line.arm, entered.units)
    var parts: List<Text> = ["{line_title(line)}, {figures}"]
    if line.date is some(date) { parts.push("{date}") }
    (parts + cautions_for(entered, line)).join(" · ")
  })
}

fn numbered(take rows: List<Row>) -> List<Row> {
  for i in 0..rows.size { rows[i].number = i + 1 }
  rows
}

fn date_text(date: Date?) -> Text { date.map(day => "{day}") else "" }
