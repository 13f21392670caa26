// Has the browser ask before a tab is closed or reloaded, while that would lose some typing.
import router
import widgets/toasts
import ../desk

// Draw this for as long as there's something to lose.
pub view AskBeforeLeaving() {
  task ask {
    await router.ask_before_leaving("Leave without saving what you've typed?")
  }
}

// Whether the field that has the cursor holds something that hasn't been saved yet.
var is_typing = false

task report_lost_typing {
  restart on desk.stamp

  if not @is_typing { return }
  @is_typing = false
  toasts.show(
    "The job has been replaced in another tab, so what you were typing wasn't saved.",
    kind: :error,
    duration: 0s,
  )
}

// This goes around fields that are saved as they're left, or at Enter. They start over in each job,
// so that what was typed for one isn't saved in the next.
pub view SavedOnChange(children: view(), ...div) {
  <div
    key={desk.stamp}
    on.input={@is_typing = true}
    on.change={@is_typing = false}
    on.focusout={@is_typing = false}
    ...
  >
    children()
  </div>
  if @is_typing { <AskBeforeLeaving/> }
}
