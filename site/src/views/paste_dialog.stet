// The form that adds a whole equipment list at once.
import widgets/toasts
import ../desk
import ../rules/job { Stamp }
import ./form_dialog { FormDialog }

pub view PasteDialog(on.close) {
  var text = ""

  fn save(begun_in: Stamp) -> Bool {
    size_before = desk.items.size
    has_unread_cells = desk.paste_items(begun_in, @text)
    added = "Added {(desk.items.size - size_before).with_noun("item", "items")}."
    if has_unread_cells {
      unread = "Columns after the fourth weren't read, so each row is one item."
      toasts.show("{added} {unread}", kind: :warning, duration: 10s)
    } else {
      toasts.show(added)
    }

    true
  }

  <FormDialog label="Paste a list" save={save} save_label="Add them" on.close={on.close()}>
    view fields(_) {
      <p>
        "Copy four columns from a spreadsheet, or type them with commas: the name, the weight ({desk.units.weight}), the arm ({desk.units.arm}), and whether it was aboard at the last weighing."
      </p>
      <textarea
        required
        aria-label="Rows"
        rows="8"
        placeholder="Rear seat, 23, 79.5, yes\nOxygen bottle, 14.2, 98, no"
        value={edit @text}
      ></textarea>
    }
  </FormDialog>
}
