// The top of the page: undo and redo, and the menu that starts, opens and saves a job.
import browser
import icons { Icon }
import json
import locale
import uploads
import widgets/dialog
import widgets/menus
import widgets/toasts
import widgets/tooltips
import ../desk
import ../examples
import ../rules/job { Job }

pub view Masthead(on.replace) {
  live is_example = examples.all.any(example => example.aircraft == desk.open_job.aircraft)

  action switch_to(next: Job) {
    skip if running

    if not await may_replace() { return }
    desk.replace_job(next)
    await on.replace()
  }

  action open_file(file: File) {
    queue if running

    if await Files.read_text(file) is some(text) and json.try_decode<Job>(text) is some(opened) {
      switch_to(opened)
    } else {
      toasts.show(
        "That file isn't a saved job, or its records contradict themselves.",
        kind: :error,
      )
    }
  }

  <header class="masthead">
    <h1><Icon name={icons.plane}/>"The Aircraft Gained Weight"</h1>
    <button
      class="ghost icon"
      aria-label="Undo"
      data-tip="Undo"
      disabled={not desk.can_undo}
      on.click={desk.undo_change()}
    >
      <Icon name={icons.undo_2}/>
    </button>
    <button
      class="ghost icon"
      aria-label="Redo"
      data-tip="Redo"
      disabled={not desk.can_redo}
      on.click={desk.redo_change()}
    >
      <Icon name={icons.redo_2}/>
    </button>
    <uploads.FileButton
      class="ghost icon"
      aria-label="Open a job file"
      data-tip="Open a job file"
      accept=".json"
      multiple={false}
      on.files={for file in value { open_file(file) }}
    >
      <Icon name={icons.folder_open}/>
    </uploads.FileButton>
    <menus.Menu>
      view label() { "Job" <Icon name={icons.chevron_down}/> }
      <menus.MenuItem on.click={switch_to(blank_job())}>"New job"</menus.MenuItem>
      <menus.MenuItem on.click={save_file()}>"Save to a file"</menus.MenuItem>
      for example in examples.all key example.aircraft {
        <menus.MenuItem on.click={switch_to(example)}>"Try {example.aircraft}"</menus.MenuItem>
      }
    </menus.Menu>
    <tooltips.Tooltips/>
  </header>
  if desk.is_unreadable {
    <p class="alert danger" role="alert">
      "The job that this browser saved can't be read, so an example is shown in its place."
    </p>
  }
  if @is_example {
    <p class="welcome">
      "When an aircraft's paperwork and the scales disagree, this suggests what was never written down. Try it on this example, or "
      <button class="link" on.click={switch_to(blank_job())}>"start your own"</button>
      "."
    </p>
  }
}

fn blank_job() -> Job {
  Job(locale.local_date(Clock.now()) else panic("the clock is out of range"))
}

// There's no need to ask if none of the open job is the person's own work.
fn may_replace() -> Bool {
  current = desk.open_job.unstamped()
  if examples.all.has(current) or current == blank_job() { return true }
  await dialog.confirm(
    "Replace the open job?",
    detail: "This browser keeps one job at a time. To keep this one, save it to a file first.",
    accept: "Replace",
    is_destructive: true,
  )
}

fn save_file() {
  name = if desk.open_job.aircraft.is_blank() { "aircraft" } else { desk.open_job.aircraft.trim() }
  Files.download(File([json.encode(desk.open_job.unstamped())], "{name}.json"))
}
