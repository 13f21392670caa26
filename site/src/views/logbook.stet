// The recorded changes since the last weighing.
import fields
import icons { Icon }
import time { Date }
import extra/data_table
import ../desk
import ../rules/history { Change }
import ../rules/item { Item }
import ../rules/load { Figure, Product }
import ../wording { exact, signed }
import ./entry_dialogs { AmendEntryDialog, NewEntryDialog }

data Row {
  item_id: Int,
  index: Size,
  date: Date,
  name: Text,
  change: Change,
  weight: Figure,
  arm: Figure,
  moment: Product,
  reference: Text,
}

Row is fields.Fields

fn rows_for(item: Item) -> List<Row> {
  List.filled_by(item.history.entries.size, index => {
    entry = item.history.entries[index]
    effect = item.effect(entry.change == :installed)
    Row {
      item_id: item.id,
      index,
      date: entry.date,
      name: item.name,
      change: entry.change,
      weight: effect.weight,
      arm: item.arm,
      moment: effect.moment,
      reference: entry.reference,
    }
  })
}

type Editing = nothing | new_entry | saved_entry(owner: Item, index: Size)

pub view Logbook() {
  var editing = Editing.nothing
  live columns = [
    data_table.column("date", "Date"),
    data_table.column("change", "Change"),
    data_table.column("name", "Item", cell_class: "wrap"),
    data_table.column("weight", "Weight, {desk.units.weight}"),
    data_table.column("arm", "Arm, {desk.units.arm}"),
    data_table.column("moment", "Moment, {wording.moment_unit(desk.units)}"),
    data_table.column("reference", "Reference", cell_class: "wrap"),
    data_table.actions_column("Edit"),
  ]
  live table = data_table.table(
    desk.items.flat_map(rows_for),
    row => "{row.item_id}/{row.index}",
    @columns,
    default_sort: "date",
  )

  <section class="card stack">
    <header class="section-heading">
      <hgroup>
        <h2>"Logbook"</h2>
        <p>
          "Each installation and removal that was written down since the last weighing. Enter an item's changes oldest first."
        </p>
      </hgroup>
      <button class="primary" on.click={@editing = :new_entry}>
        <Icon name={icons.plus}/>"Add entry"
      </button>
    </header>
    <data_table.Table table={@table} label="Logbook" empty="No changes are recorded.">
      view cell(row, field) {
        match field {
          "date" => "{row.date}"
          "change" => <span class={row.change.name}>{row.change.label}</span>
          "weight" => "{signed(row.weight)}"
          "arm" => "{exact(row.arm)}"
          "moment" => "{signed(row.moment)}"
          "actions" => <button
            class="ghost icon small"
            aria-label="Edit {row.name}, {row.change.name} {row.date}"
            on.click={@editing = :saved_entry(desk.item(row.item_id), row.index)}
          >
            <Icon name={icons.pencil}/>
          </button>
          else => "{@table.cell_text(row, field)}"
        }
      }
    </data_table.Table>
    <data_table.Footer table={@table}/>
  </section>
  match @editing {
    :nothing => {}
    :new_entry => <NewEntryDialog on.close={@editing = :nothing}/>
    :saved_entry(owner, index) => <AmendEntryDialog
      key="{owner.id}/{index}"
      owner={owner}
      index={index}
      entry={owner.history.entries[index]}
      on.close={@editing = :nothing}
    />
  }
}
