// The form that adds an item to the equipment list, or edits one.
import ../desk
import ../rules/equipment { Listing }
import ../rules/item { Item, Sighting }
import ../rules/job { Stamp }
import ../rules/load { Arm, Weight }
import ./figure_fields { WeightAndArm }
import ./form_dialog { FormDialog }

pub view ItemDialog(saved: Item?, on.close) {
  var name: Text = saved?.name else ""
  var weight: Weight? = saved?.weight
  var arm: Arm? = saved?.arm
  var was_aboard = saved?.history.was_aboard else false
  var sighting = saved?.sighting else Sighting.unchecked
  var note: Text = saved?.note else ""
  live entry_count = saved?.history.entries.size else 0

  fn save(begun_in: Stamp) -> Bool {
    listing = Listing {
      name: @name,
      weight: @weight else return false,
      arm: @arm else return false,
      was_aboard: @was_aboard,
    }

    desk.save_item(begun_in, saved, listing, @sighting, @note.trim())
    true
  }

  fn delete(begun_in: Stamp, shown: Item) -> Bool {
    desk.delete_item(begun_in, shown)
    true
  }

  <FormDialog
    label={if saved is none { "Add an item" } else { "Edit item" }}
    save={save}
    delete={if saved is some(shown) { delete(_, copy shown) } else { none }}
    on.close={on.close()}
  >
    view fields(_) {
      <label>"Name" <input required autocomplete="off" value={edit @name}/></label>
      <WeightAndArm weight={edit @weight} arm={edit @arm}/>
      <label>
        <input type="checkbox" disabled={@entry_count > 0} checked={edit @was_aboard}/>
        "It was aboard at the last weighing"
      </label>
      if @entry_count > 0 {
        <small class="muted">
          "That's fixed by {@entry_count.with_noun("logbook entry", "logbook entries")}, which would be deleted with the item."
        </small>
      }
      <div class="fields">
        <label>
          "On inspection"
          <select value={edit @sighting}>
            <option value="unchecked">"Not checked"</option>
            <option value="present">"It's aboard"</option>
            <option value="absent">"It isn't aboard"</option>
          </select>
        </label>
        <label>"Inspection note" <input value={edit @note}/></label>
      </div>
    }
  </FormDialog>
}
