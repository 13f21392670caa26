// Has the browser ask before a tab is closed or reloaded, while that would lose some typing.
import router

// Draw this for as long as there's something to lose.
pub view AskBeforeLeaving() {
  task ask {
    await router.ask_before_leaving("Leave without saving what you've typed?")
  }
}
