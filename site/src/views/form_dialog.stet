// The frame that every form has, so that a form gives only its fields and how they're saved.
import widgets/dialog
import ../desk { Replaced }
import ../rules/equipment
import ../rules/history
import ../rules/job { Stamp }
import ../rules/pasted_list { BadRow }
import ./leaving { AskBeforeLeaving }

// What a button does, given the stamp of the job that the form was begun in. It returns false if a
// field is blank, and fails if the change is refused. Either way the form stays open as it was.
type Attempt =
  later nonblocking fn(Stamp) -> Bool fails Replaced | equipment.Refusal | history.Refusal | BadRow

pub view FormDialog(
  label: Str,
  heading: Str? = none,
  save: Attempt,
  save_label: Str = "Save",
  delete: Attempt? = none,
  can_delete: Bool = true,
  fields: view(Stamp),
  on.close,
) {
  var begun_in = desk.stamp
  var problem: Text? = none

  fn carry_out(attempt: Attempt) {
    is_done = attempt(@begun_in) catch refusal {
      @problem = "{refusal}"
      return
    }

    if is_done { on.close() }
  }

  <AskBeforeLeaving/>
  <dialog.AlertDialog aria-label={label} on.close={on.close()}>
    <form on.submit={carry_out(save)}>
      <h2>{heading else label}</h2>
      fields(@begun_in)
      if @problem is some(problem) { <p class="alert danger" role="alert">{problem}</p> }
      <footer>
        if delete is some(attempt) {
          <button
            type="button"
            class="ghost danger apart"
            disabled={not can_delete}
            on.click={carry_out(attempt)}
          >
            "Delete"
          </button>
        }
        <button type="button" on.click={on.close()}>"Cancel"</button>
        <button class="primary">{save_label}</button>
      </footer>
    </form>
  </dialog.AlertDialog>
}
