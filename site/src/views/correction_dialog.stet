// The form that adds a correction to today's weighing, or edits one.
import widgets/dialog
import ../desk
import ../rules/correction { Correction, Direction }
import ../rules/load { Arm, Weight }
import ./figure_fields { WeightAndArm }

pub view CorrectionDialog(saved: Correction?, on.close) {
  var begun_in = desk.stamp
  var name: Text = saved?.name else ""
  var weight: Weight? = saved?.weight
  var arm: Arm? = saved?.arm
  var direction = saved?.direction else Direction.deducted
  var problem: Text? = none
  live title = if saved is none { "Add a correction" } else { "Edit correction" }

  fn save() {
    typed = Correction {
      name: @name,
      weight: @weight else return,
      arm: @arm else return,
      direction: @direction,
    }

    desk.save_correction(@begun_in, saved, typed)
    on.close()
  }

  fn delete(shown: Correction) {
    desk.delete_correction(@begun_in, shown)
    on.close()
  }

  <dialog.AlertDialog aria-label={@title} on.close={on.close()}>
    <form on.submit={save() catch refusal { @problem = "{refusal}" }}>
      <h2>{@title}</h2>
      <label>"Name" <input required autocomplete="off" value={edit @name}/></label>
      <WeightAndArm weight={edit @weight} arm={edit @arm}/>
      <label>
        "Deducted or added"
        <select aria-label="Deducted or added" value={edit @direction}>
          for choice in Direction.all { <option value={choice.name}>{choice.label}</option> }
        </select>
        <small>
          "Deduct what was left aboard, such as a tow bar. Add what was out, such as drained oil."
        </small>
      </label>
      if @problem is some(problem) { <p class="alert danger" role="alert">{problem}</p> }
      <footer>
        if saved is some(shown) {
          <button
            type="button"
            class="ghost danger apart"
            on.click={delete(shown) catch refusal { @problem = "{refusal}" }}
          >
            "Delete"
          </button>
        }
        <button type="button" on.click={on.close()}>"Cancel"</button>
        <button class="primary">"Save"</button>
      </footer>
    </form>
  </dialog.AlertDialog>
}
