// The equipment list, as a table to search, sort and edit.
import fields
import icons { Icon }
import extra/data_table
import ../desk
import ../rules/item { Item }
import ../rules/load { Figure }
import ../wording { exact }
import ./item_dialog { ItemDialog }
import ./paste_dialog { PasteDialog }

data Row { id: Int, name: Text, weight: Figure, arm: Figure, on_paper: Text, inspection: Text }
Row is fields.Fields

fn row_for(item: Item) -> Row {
  Row {
    id: item.id,
    name: item.name,
    weight: item.weight,
    arm: item.arm,
    on_paper: if item.history.is_aboard() { "Aboard" } else { "Not aboard" },
    inspection: wording.finding_text(item),
  }
}

// A form keeps its item as it was when it opened, so that it can tell if that's been changed since.
type Editing = nothing | pasting | new_item | listed_item(Item)

pub view EquipmentList() {
  var editing = Editing.nothing
  live columns = [
    data_table.column("name", "Item", cell_class: "wrap"),
    data_table.column("weight", "Weight, {desk.units.weight}"),
    data_table.column("arm", "Arm, {desk.units.arm}"),
    data_table.column("on_paper", "On paper today"),
    data_table.column("inspection", "Inspection"),
    data_table.actions_column("Edit"),
  ]
  live table = data_table.table(desk.items.map(row_for), row => "{row.id}", @columns)

  <section class="card stack">
    <header class="section-heading">
      <hgroup>
        <h2>"Equipment list"</h2>
        <p>
          "List what was aboard at the last weighing, and whatever could have gone in since: options, kits, parts on old invoices. Only listed items can be suggested."
        </p>
      </hgroup>
      <button on.click={@editing = :pasting}>"Paste a list"</button>
      <button class="primary" on.click={@editing = :new_item}>
        <Icon name={icons.plus}/>"Add item"
      </button>
    </header>
    <data_table.Search table={@table} label="Search equipment"/>
    <data_table.Table table={@table} label="Equipment list" empty="Nothing is listed yet.">
      view cell(row, field) {
        match field {
          "weight" => "{exact(row.weight)}"
          "arm" => "{exact(row.arm)}"
          "on_paper" => <span class="status" class.primary={row.on_paper == "Aboard"}>
            {row.on_paper}
          </span>
          "actions" => <button
            class="ghost icon small"
            aria-label="Edit {row.name}"
            on.click={@editing = :listed_item(desk.item(row.id))}
          >
            <Icon name={icons.pencil}/>
          </button>
          else => "{@table.cell_text(row, field)}"
        }
      }
    </data_table.Table>
    <data_table.Footer table={@table}/>
  </section>
  match @editing {
    :nothing => {}
    :pasting => <PasteDialog on.close={@editing = :nothing}/>
    :new_item => <ItemDialog key="new" saved={none} on.close={@editing = :nothing}/>
    :listed_item(saved) => <ItemDialog key={saved.id} saved={saved} on.close={@editing = :nothing}/>
  }
}
