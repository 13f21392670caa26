// The form that adds an item to the equipment list, or edits one.
import widgets/dialog
import ../desk
import ../rules/equipment { Listing }
import ../rules/item { Item, Sighting }
import ../rules/load { Arm, Weight }
import ./figure_fields { WeightAndArm }

pub view ItemDialog(saved: Item?, on.close) {
  var begun_in = desk.stamp
  var name: Text = saved?.name else ""
  var weight: Weight? = saved?.weight
  var arm: Arm? = saved?.arm
  var was_aboard = saved?.history.was_aboard else false
  var sighting = saved?.sighting else Sighting.unchecked
  var note: Text = saved?.note else ""
  var problem: Text? = none
  live entry_count = saved?.history.entries.size else 0
  live title = if saved is none { "Add an item" } else { "Edit item" }

  fn save() {
    listing = Listing {
      name: @name,
      weight: @weight else return,
      arm: @arm else return,
      was_aboard: @was_aboard,
    }

    desk.save_item(@begun_in, saved, listing, @sighting, @note.trim())
    on.close()
  }

  fn delete(shown: Item) {
    desk.delete_item(@begun_in, shown)
    on.close()
  }

  <dialog.AlertDialog aria-label={@title} on.close={on.close()}>
    <form on.submit={save() catch refusal { @problem = "{refusal}" }}>
      <h2>{@title}</h2>
      <label>"Name" <input required autocomplete="off" value={edit @name}/></label>
      <WeightAndArm weight={edit @weight} arm={edit @arm}/>
      <label>
        <input type="checkbox" disabled={@entry_count > 0} checked={edit @was_aboard}/>
        "It was aboard at the last weighing"
      </label>
      if @entry_count > 0 {
        <small class="muted">
          "That's fixed by {@entry_count.with_noun("logbook entry", "logbook entries")}, which would be deleted with the item."
        </small>
      }
      <div class="fields">
        <label>
          "On inspection"
          <select value={edit @sighting}>
            <option value="unchecked">"Not checked"</option>
            <option value="present">"It's aboard"</option>
            <option value="absent">"It isn't aboard"</option>
          </select>
        </label>
        <label>"Inspection note" <input value={edit @note}/></label>
      </div>
      if @problem is some(problem) { <p class="alert danger" role="alert">{problem}</p> }
      <footer>
        if saved is some(shown) {
          <button
            type="button"
            class="ghost danger apart"
            on.click={delete(shown) catch refusal { @problem = "{refusal}" }}
          >
            "Delete"
          </button>
        }
        <button type="button" on.click={on.close()}>"Cancel"</button>
        <button class="primary">"Save"</button>
      </footer>
    </form>
  </dialog.AlertDialog>
}
