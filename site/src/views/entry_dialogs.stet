// The forms that add a logbook entry, and correct one.
import text_search
import time { Date }
import widgets/combobox
import widgets/dialog
import ../desk
import ../rules/history { Change, Entry }
import ../rules/item { Figures, Item }
import ../rules/job { Stamp, Units }
import ../rules/load { Arm, Weight }
import ../wording { exact }
import ./figure_fields { WeightAndArm }

pub view NewEntryDialog(on.close) {
  var begun_in = desk.stamp
  var name = ""

  // The item that had this name when it was typed or picked, as it was then.
  var chosen: Item? = none
  var weight: Weight? = none
  var arm: Arm? = none
  var change = Change.installed
  var date: Date? = none
  var reference = ""
  var problem: Text? = none
  live figures: Figures? = if @weight is some(weight) and @arm is some(arm) {
    Figures { weight, arm }
  } else {
    none
  }

  fn choose(typed: Str) {
    @name = typed
    @chosen = desk.open_job.equipment.named(typed)
  }

  fn save() {
    entry = Entry { date: @date else return, change: @change, reference: @reference.trim() }
    desk.log(@begun_in, @name, @chosen, @figures, entry)
    on.close()
  }

  <dialog.AlertDialog aria-label="Add a logbook entry" on.close={on.close()}>
    <form on.submit={save() catch refusal { @problem = "{refusal}" }}>
      <h2>"Add a logbook entry"</h2>
      <ItemPicker name={@name} on.choose={choose(value)}/>
      if @chosen is some(listed) {
        <small class="muted">{describe(listed, desk.units)}</small>
      } else if not @name.is_blank() {
        if @change == :installed {
          <small class="muted">"That isn't on the equipment list yet, so it will be added."</small>
          <WeightAndArm weight={edit @weight} arm={edit @arm}/>
        } else {
          <small class="muted">"That isn't on the equipment list."</small>
        }
      }
      <label>
        "Change"
        <select value={edit @change}>
          for choice in Change.all { <option value={choice.name}>{choice.label}</option> }
        </select>
      </label>
      <DateAndReference begun_in={@begun_in} date={edit @date} reference={edit @reference}/>
      if @problem is some(problem) { <p class="alert danger" role="alert">{problem}</p> }
      <footer>
        <button type="button" on.click={on.close()}>"Cancel"</button>
        <button class="primary">"Save"</button>
      </footer>
    </form>
  </dialog.AlertDialog>
}

pub view AmendEntryDialog(owner: Item, index: Size, entry: Entry, on.close) {
  var begun_in = desk.stamp
  var date: Date? = entry.date
  var reference: Text = entry.reference
  var problem: Text? = none
  live is_latest = index == owner.history.entries.size - 1

  fn save() {
    desk.amend_entry(@begun_in, owner, index, @date else return, @reference.trim())
    on.close()
  }

  fn delete() {
    desk.delete_latest_entry(@begun_in, owner)
    on.close()
  }

  <dialog.AlertDialog aria-label="Edit entry" on.close={on.close()}>
    <form on.submit={save() catch refusal { @problem = "{refusal}" }}>
      <h2>"{entry.change.label}: {owner.name}"</h2>
      <DateAndReference begun_in={@begun_in} date={edit @date} reference={edit @reference}/>
      if not @is_latest {
        <small class="muted">
          "This item's later entries depend on this one, so they'd have to be deleted first."
        </small>
      }
      if @problem is some(problem) { <p class="alert danger" role="alert">{problem}</p> }
      <footer>
        <button
          type="button"
          class="ghost danger apart"
          disabled={not @is_latest}
          on.click={delete() catch refusal { @problem = "{refusal}" }}
        >
          "Delete"
        </button>
        <button type="button" on.click={on.close()}>"Cancel"</button>
        <button class="primary">"Save"</button>
      </footer>
    </form>
  </dialog.AlertDialog>
}

view ItemPicker(name: Str, on.choose: Text) {
  live options =
    desk.items.map(listed => listed.name).filter(option => text_search.contains(option, name))

  <label>
    "Item"
    <combobox.Combobox
      required
      aria-label="Item"
      placeholder="Pick one, or name a new one"
      text={name}
      options={@options}
      on.input={on.choose(value)}
      on.pick={on.choose(value)}
    >
      view row(option) { {option} }
    </combobox.Combobox>
  </label>
}

// The date has to be between the two weighings. Another job's don't apply, or the browser would ask
// for a new date before the form could say what's really wrong.
view DateAndReference(begun_in: Stamp, edit date: Date?, edit reference: Text) {
  live is_own_job = desk.stamp == begun_in

  <div class="fields">
    <label>
      "Date"
      <input
        type="date"
        required
        min={if @is_own_job { desk.open_job.last.date } else { none }}
        max={if @is_own_job { desk.open_job.fresh.date } else { none }}
        value={edit @date}
      />
    </label>
    <label>"Reference" <input placeholder="Work order or form" value={edit @reference}/></label>
  </div>
  if @is_own_job {
    for warning in wording.same_day_warnings(desk.open_job, @date) {
      <p class="alert warning" role="status">{warning}</p>
    }
  }
}

fn describe(listed: Item, units: Units) -> Text {
  state = if listed.history.is_aboard() { "aboard" } else { "not aboard" }
  "{exact(listed.weight)} {units.weight} at {exact(listed.arm)} {units.arm}, and {state} on paper."
}
