// The part of today's weighing that brings it to the last report's condition.
import fields
import icons { Icon }
import extra/data_table
import ../desk
import ../rules/correction { Correction }
import ../wording { exact, signed }
import ./correction_dialog { CorrectionDialog }
import ./figure_fields { ArmField, WeightField, WithUnit }
import ./saved_on_change { SavedOnChange }

data Row { place: Size, name: Text, direction: Text, weight: Text, arm: Text }
Row is fields.Fields

fn rows_for(all: [Correction]) -> List<Row> {
  List.filled_by(all.size, place => Row {
    place,
    name: all[place].name,
    direction: all[place].direction.label,
    weight: signed(all[place].load().weight),
    arm: exact(all[place].arm),
  })
}

// A form keeps its correction as it was when it opened, so that it can tell if that's been changed.
type Editing = nothing | new_correction | saved_correction(Correction)

pub view Corrections() {
  var editing = Editing.nothing

  <section class="card stack">
    <hgroup>
      <h2>"Fuel, oil and loose gear"</h2>
      <p>"These bring today's weighing to the last report's condition."</p>
    </hgroup>
    <FuelFields/>
    <header class="section-heading">
      <h3>"Other corrections"</h3>
      <button on.click={@editing = :new_correction}>
        <Icon name={icons.plus}/>"Add correction"
      </button>
    </header>
    if not desk.corrections.is_empty() {
      <CorrectionTable on.edit={@editing = :saved_correction(value)}/>
    }
  </section>
  match @editing {
    :nothing => {}
    :new_correction => <CorrectionDialog key="new" saved={none} on.close={@editing = :nothing}/>
    :saved_correction(saved) => <CorrectionDialog
      key={saved.name}
      saved={saved}
      on.close={@editing = :nothing}
    />
  }
}

view FuelFields() {
  live fuel = desk.open_job.fresh.fuel
  live density_label = "Weight per {desk.units.volume_name}"

  <SavedOnChange class="fields">
    <WithUnit label="Usable fuel" unit={desk.units.volume}>
      <input
        aria-label="Usable fuel"
        inputmode="decimal"
        value={@fuel.quantity}
        on.change={desk.change(it => it.fresh.fuel.quantity = value)}
      />
    </WithUnit>
    <WithUnit label={@density_label} unit={desk.units.weight}>
      <input
        aria-label={@density_label}
        inputmode="decimal"
        value={@fuel.density}
        on.change={desk.change(it => it.fresh.fuel.density = value)}
      />
    </WithUnit>
    <ArmField
      label="Fuel arm"
      arm={@fuel.arm}
      on.change={desk.change(it => it.fresh.fuel.arm = value)}
    />
    <WeightField
      label="Fuel tolerance, ±"
      hint="How far off the fuel's weight may be. Blank means zero."
      weight={@fuel.tolerance}
      on.change={desk.change(it => it.fresh.fuel.tolerance = value)}
    />
  </SavedOnChange>
}

// The rows stay in the order entered, as they do on the worksheet.
view CorrectionTable(on.edit: Correction) {
  live columns = [
    data_table.column("name", "Name", sortable: false, cell_class: "wrap"),
    data_table.column("weight", "Weight, {desk.units.weight}", sortable: false, numeric: true),
    data_table.column("arm", "Arm, {desk.units.arm}", sortable: false, numeric: true),
    data_table.actions_column("Edit"),
  ]
  live table = data_table.table(rows_for(desk.corrections), row => "{row.place}", @columns)

  <data_table.Table table={@table} label="Other corrections">
    view cell(row, field) {
      match field {
        "name" => "{row.direction}: {row.name}"
        "actions" => <button
          class="ghost icon small"
          aria-label="Edit {row.name}"
          on.click={on.edit(desk.corrections[row.place])}
        >
          <Icon name={icons.pencil}/>
        </button>
        else => "{@table.cell_text(row, field)}"
      }
    }
  </data_table.Table>
  if @table.page_count > 1 { <data_table.Footer table={@table}/> }
}
