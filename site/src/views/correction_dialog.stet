// The form that adds a correction to today's weighing, or edits one.
import ../desk
import ../rules/correction { Correction, Direction }
import ../rules/job { Stamp }
import ../rules/load { Arm, Weight }
import ./figure_fields { WeightAndArm }
import ./form_dialog { FormDialog }

pub view CorrectionDialog(saved: Correction?, on.close) {
  var name: Text = saved?.name else ""
  var weight: Weight? = saved?.weight
  var arm: Arm? = saved?.arm
  var direction = saved?.direction else Direction.deducted

  fn save(begun_in: Stamp) -> Bool {
    typed = Correction {
      name: @name,
      weight: @weight else return false,
      arm: @arm else return false,
      direction: @direction,
    }

    desk.save_correction(begun_in, saved, typed)
    true
  }

  fn delete(begun_in: Stamp, shown: Correction) -> Bool {
    desk.delete_correction(begun_in, shown)
    true
  }

  <FormDialog
    label={if saved is none { "Add a correction" } else { "Edit correction" }}
    save={save}
    delete={if saved is some(shown) { delete(_, shown) } else { none }}
    on.close={on.close()}
  >
    view fields(_) {
      <label>"Name" <input required autocomplete="off" value={edit @name}/></label>
      <WeightAndArm weight={edit @weight} arm={edit @arm}/>
      <label>
        "Deducted or added"
        <select aria-label="Deducted or added" value={edit @direction}>
          for choice in Direction.all { <option value={choice.name}>{choice.label}</option> }
        </select>
        <small>
          "Deduct what was left aboard, such as a tow bar. Add what was out, such as drained oil."
        </small>
      </label>
    }
  </FormDialog>
}
