// The form that adds a whole equipment list at once.
import widgets/dialog
import widgets/toasts
import ../desk
import ../rules/pasted_list

pub view PasteDialog(on.close) {
  var begun_in = desk.stamp
  var text = ""
  var problem: Text? = none

  fn save() {
    (pasted, size_before) = (@text, desk.items.size)
    has_unread_cells = desk.change_in(
      @begun_in,
      it => pasted_list.add_all(edit it.equipment, pasted, it.units),
    ) catch pasted_list.BadRow(row) {
      @problem = "Nothing was added. Row {row.number}: {row.reason}"
      return
    }

    added = "Added {(desk.items.size - size_before).with_noun("item", "items")}."
    if has_unread_cells {
      unread = "Columns after the fourth weren't read, so each row is one item."
      toasts.show("{added} {unread}", kind: :warning, duration: 10s)
    } else {
      toasts.show(added)
    }

    on.close()
  }

  <dialog.AlertDialog aria-label="Paste a list" on.close={on.close()}>
    <form on.submit={save() catch refusal { @problem = "{refusal}" }}>
      <h2>"Paste a list"</h2>
      <p>
        "Copy four columns from a spreadsheet, or type them with commas: the name, the weight ({desk.units.weight}), the arm ({desk.units.arm}), and whether it was aboard at the last weighing."
      </p>
      <textarea
        required
        aria-label="Rows"
        rows="8"
        placeholder="Rear seat, 23, 79.5, yes\nOxygen bottle, 14.2, 98, no"
        value={edit @text}
      ></textarea>
      if @problem is some(problem) { <p class="alert danger" role="alert">{problem}</p> }
      <footer>
        <button type="button" on.click={on.close()}>"Cancel"</button>
        <button class="primary">"Add them"</button>
      </footer>
    </form>
  </dialog.AlertDialog>
}
