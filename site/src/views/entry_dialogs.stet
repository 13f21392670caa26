// The forms that add a logbook entry, and amend one.
import text_search
import time { Date }
import widgets/combobox
import ../desk
import ../rules/history { Change, Entry }
import ../rules/item { Figures, Item }
import ../rules/job { Stamp, Units }
import ../rules/load { Arm, Weight }
import ../wording { exact }
import ./figure_fields { WeightAndArm }
import ./form_dialog { FormDialog }

pub view NewEntryDialog(on.close) {
  var name = ""

  // The item that had this name when it was typed or picked, as it was then.
  var chosen: Item? = none
  var weight: Weight? = none
  var arm: Arm? = none
  var change = Change.installed
  var date: Date? = none
  var reference = ""
  live figures: Figures? = if @weight is some(weight) and @arm is some(arm) {
    Figures { weight, arm }
  } else {
    none
  }

  fn choose(typed: Str) {
    @name = typed
    @chosen = desk.open_job.equipment.named(typed)
  }

  fn save(begun_in: Stamp) -> Bool {
    entry = Entry { date: @date else return false, change: @change, reference: @reference.trim() }
    desk.log(begun_in, @name, @chosen, @figures, entry)
    true
  }

  <FormDialog label="Add a logbook entry" save={save} on.close={on.close()}>
    view fields(begun_in) {
      <ItemPicker name={@name} on.choose={choose(value)}/>
      if @chosen is some(listed) {
        <small class="muted">{describe(listed, desk.units)}</small>
      } else if not @name.is_blank() {
        if @change == :installed {
          <small class="muted">"That isn't on the equipment list yet, so it will be added."</small>
          <WeightAndArm weight={edit @weight} arm={edit @arm}/>
        } else {
          <small class="muted">"That isn't on the equipment list."</small>
        }
      }
      <label>
        "Change"
        <select value={edit @change}>
          for choice in Change.all { <option value={choice.name}>{choice.label}</option> }
        </select>
      </label>
      <DateAndReference begun_in={begun_in} date={edit @date} reference={edit @reference}/>
    }
  </FormDialog>
}

pub view AmendEntryDialog(owner: Item, index: Size, entry: Entry, on.close) {
  var date: Date? = entry.date
  var reference: Text = entry.reference
  live is_latest = index == owner.history.entries.size - 1

  fn save(begun_in: Stamp) -> Bool {
    desk.amend_entry(begun_in, owner, index, @date else return false, @reference.trim())
    true
  }

  fn delete(begun_in: Stamp) -> Bool {
    desk.delete_latest_entry(begun_in, owner)
    true
  }

  <FormDialog
    label="Edit entry"
    heading="{entry.change.label}: {owner.name}"
    save={save}
    delete={delete}
    can_delete={@is_latest}
    on.close={on.close()}
  >
    view fields(begun_in) {
      <DateAndReference begun_in={begun_in} date={edit @date} reference={edit @reference}/>
      if not @is_latest {
        <small class="muted">
          "This item's later entries depend on this one, so they'd have to be deleted first."
        </small>
      }
    }
  </FormDialog>
}

view ItemPicker(name: Str, on.choose: Text) {
  live options =
    desk.items.map(listed => listed.name).filter(option => text_search.contains(option, name))

  <label>
    "Item"
    <combobox.Combobox
      required
      aria-label="Item"
      placeholder="Pick one, or name a new one"
      text={name}
      options={@options}
      on.input={on.choose(value)}
      on.pick={on.choose(value)}
    >
      view row(option) { {option} }
    </combobox.Combobox>
  </label>
}

// The date has to be between the two weighings. Another job's don't apply, or the browser would ask
// for a new date before the form could say what's really wrong.
view DateAndReference(begun_in: Stamp, edit date: Date?, edit reference: Text) {
  live is_own_job = desk.stamp == begun_in

  <div class="fields">
    <label>
      "Date"
      <input
        type="date"
        required
        min={if @is_own_job { desk.open_job.last.date } else { none }}
        max={if @is_own_job { desk.open_job.fresh.date } else { none }}
        value={edit @date}
      />
    </label>
    <label>"Reference" <input placeholder="Work order or form" value={edit @reference}/></label>
  </div>
  if @is_own_job {
    for warning in wording.same_day_warnings(desk.open_job, @date) {
      <p class="alert warning" role="status">{warning}</p>
    }
  }
}

fn describe(listed: Item, units: Units) -> Text {
  state = if listed.history.is_aboard() { "aboard" } else { "not aboard" }
  "{exact(listed.weight)} {units.weight} at {exact(listed.arm)} {units.arm}, and {state} on paper."
}
