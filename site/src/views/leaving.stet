// Has the browser ask before a tab is closed or reloaded, while that would lose some typing.
import router

// Draw this for as long as there's something to lose.
pub view AskBeforeLeaving() {
  task ask {
    await router.ask_before_leaving("Leave without saving what you've typed?")
  }
}

// This goes around fields that are saved as they're left, or at Enter.
pub view SavedOnChange(children: view(), ...div) {
  var is_typing = false

  <div
    on.input={@is_typing = true}
    on.change={@is_typing = false}
    on.focusout={@is_typing = false}
    ...
  >
    children()
  </div>
  if @is_typing { <AskBeforeLeaving/> }
}
