// The worksheet as a reviewer gets it, on the screen or printed.
import icons { Icon }
import extra/data_table
import ../desk
import ../inquiry
import ../rules/comparison { Comparison }
import ../rules/verdict { Verdict }
import ../wording
import ../worksheet_rows { Row }
import ./figure_fields { WeightField }
import ./saved_on_change { SavedOnChange }
import ./summary { Summary }

pub view Worksheet() {
  if desk.comparison is some(comparison) {
    <div class="review">
      <Sheet comparison={comparison}/>
      <Controls/>
    </div>
  } else {
    <div><Summary/></div>
  }
}

view Controls() {
  <aside class="card stack">
    <label>
      "Prepared by"
      <input
        value={desk.open_job.mechanic}
        on.input={desk.save_typing(it => it.mechanic = copy value)}
      />
    </label>
    <SavedOnChange>
      <WeightField
        label="Fold rows up to"
        hint="Changes that weigh no more than this share a row."
        weight={desk.open_job.fold_limit}
        on.change={desk.change(it => it.fold_limit = value)}
      />
    </SavedOnChange>
    <label>
      "Remarks"
      <textarea
        rows="3"
        value={desk.open_job.remarks}
        on.input={desk.save_typing(it => it.remarks = copy value)}
      ></textarea>
    </label>
    <button class="primary" on.click={Window.print()}>
      <Icon name={icons.printer}/>"Print or save as PDF"
    </button>
  </aside>
}

view Sheet(comparison: Comparison) {
  live verdict = Verdict(comparison)
  live open_count = inquiry.found?.total else 0
  live ruled_out = desk.items.filter(listed => listed.is_ruled_out())

  <article class="paper light">
    <header>
      <h2>"Weight and balance reconciliation"</h2>
      <p>{desk.open_job.aircraft}</p>
    </header>
    <p class="outcome" class.settled={@verdict is :settled(_)}>
      <strong>"{wording.verdict_headline(@verdict, comparison, desk.units)}. "</strong>
      {wording.verdict_detail(@verdict, comparison, desk.units)}
      for note in wording.outcome_notes(comparison.today, @open_count, desk.units) { " {note}" }
      for caution in wording.outcome_cautions(desk.open_job, comparison) {
        <strong>" {caution}"</strong>
      }
    </p>
    <h3>{wording.readings_heading(desk.open_job)}</h3>
    <RowTable
      label="Scale readings"
      heading={if comparison.today.is_corrected() { "Wheel or correction" } else { "Wheel" }}
      rows={worksheet_rows.reading_rows(desk.open_job, comparison)}
    />
    <h3>"From the last weighing to this one"</h3>
    <p class="tolerances">{wording.tolerance_text(desk.open_job, comparison.margin.scales)}</p>
    <RowTable
      label="Reconciliation"
      heading="Entry"
      rows={worksheet_rows.ledger_rows(desk.open_job, comparison)}
    />
    if not @ruled_out.is_empty() {
      <h3>"Inspected, and as recorded"</h3>
      <ul class="ruled-out">
        for listed in @ruled_out { <li>{wording.ruled_out_text(listed)}</li> }
      </ul>
    }
    if not desk.open_job.remarks.is_blank() {
      <h3>"Mechanic's remarks"</h3>
      <p class="remarks">{desk.open_job.remarks.trim()}</p>
    }
    <footer>
      <p class="signature">"Mechanic and date " <strong>{desk.open_job.mechanic}</strong></p>
      <p class="signature">"Reviewer and date"</p>
      <small>
        "This worksheet is for review, and isn't an approved weight and balance record. Weights and moments are exact. An arm that's worked out from them is rounded."
        if comparison.today.fuel is not none { " So is the fuel's weight, before it's deducted." }
      </small>
    </footer>
  </article>
}

// The rows are a sum that's read from top to bottom, so they can't be sorted or split into pages.
view RowTable(label: Str, heading: Str, rows: List<Row>) {
  live columns = [
    data_table.column("title", heading, sortable: false, cell_class: "wrap"),
    data_table.column(
      "weight",
      "Weight, {desk.units.weight}",
      sortable: false,
      width: 110,
      numeric: true,
    ),
    data_table.column("arm", "Arm, {desk.units.arm}", sortable: false, width: 110, numeric: true),
    data_table.column(
      "moment",
      "Moment, {wording.moment_unit(desk.units)}",
      sortable: false,
      width: 170,
      numeric: true,
    ),
  ]
  live table = data_table.table(rows, row => "{row.number}", @columns, is_paged: false)

  <data_table.Table table={@table} label={label}>
    // The table's own body would draw only the rows that are in view.
    view body() {
      for index in 0..rows.size {
        if @table.row_at(index) is some(row) {
          <data_table.TableRow table={@table} index={index} row={row} cell={Cell}/>
        }
      }
    }
  </data_table.Table>
}

view Cell(row: Row, field: Text) {
  <span class="row-{row.kind.name}">
    match field {
      "weight" => "{row.weight}"
      "arm" => "{row.arm}"
      "moment" => "{row.moment}"
      else => {
        "{row.title} "
        <small>{row.detail}</small>
        for caution in row.cautions { " " <small class="caution">{caution}</small> }
      }
    }
  </span>
}
