// Looks after the typing in fields outside the forms, from the first key until it's saved.
import widgets/toasts
import ../desk
import ./leaving { AskBeforeLeaving }

// Whether the field that has the cursor holds something that hasn't been saved yet.
var has_unsaved_typing = false

task report_lost_typing {
  restart on desk.stamp

  if not @has_unsaved_typing { return }
  @has_unsaved_typing = false
  toasts.show(
    "The job has been replaced in another tab, so what you were typing wasn't saved.",
    kind: :error,
    duration: 0s,
  )
}

// This goes around fields that are saved as they're left, or at Enter. They start over in each job,
// so that what was typed for one isn't saved in the next.
pub view SavedOnChange(children: view(), ...div) {
  <div
    key={desk.stamp}
    on.input={@has_unsaved_typing = true}
    on.change={@has_unsaved_typing = false}
    on.focusout={@has_unsaved_typing = false}
    ...
  >
    children()
  </div>
  if @has_unsaved_typing { <AskBeforeLeaving/> }
}
