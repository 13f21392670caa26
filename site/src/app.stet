import widgets/dialog
import widgets/shortcuts
import widgets/tabs
import widgets/toasts
import ./desk
import ./views/equipment_list { EquipmentList }
import ./views/inspection { Inspection }
import ./views/logbook { Logbook }
import ./views/masthead { Masthead }
import ./views/worksheet { Worksheet }
import ./views/summary { Summary }
import ./views/weighings { Weighings }

table Step   | label: Str {
  weighings  | "Weighings"
  equipment  | "Equipment"
  logbook    | "Logbook"
  inspection | "Inspection"
  worksheet  | "Worksheet"
}

type Command = undo | redo

const commands: List<shortcuts.Command<Command>> = [
  shortcuts.Command { id: Command.undo, label: "Undo", keys: "mod+z" },
  shortcuts.Command { id: Command.redo, label: "Redo", keys: "mod+shift+z" },
]

var step = Step.inspection

fn run(command: Command) {
  match command {
    :undo => desk.undo_change()
    :redo => desk.redo_change()
  }
}

view Page() {
  var listener = shortcuts.Listener()

  <div
    class="app"
    on.keydown={if @listener.press(event, commands) is some(command) { run(command) }}
    on.focusout={desk.close_undo_step()}
  >
    <Masthead on.replace={@step = if desk.comparison is none { :weighings } else { :inspection }}/>
    <main>
      <tabs.Tabs
        id="steps"
        class="steps"
        aria-label="Steps"
        items={Step.all}
        selected={@step}
        on.select={@step = value}
      >
        view label(tab) { {tab.label} }
      </tabs.Tabs>
      <tabs.Panel id="steps">
        match @step {
          :weighings => <div class="bench"><Summary/><Weighings/></div>
          :equipment => <div><EquipmentList/></div>
          :logbook => <div><Logbook/></div>
          :inspection => <div class="bench">
            <Summary/><Inspection on.finish={@step = :worksheet}/>
          </div>
          :worksheet => <Worksheet/>
        }
      </tabs.Panel>
    </main>
    <dialog.ConfirmDialog/>
    <toasts.ToastList/>
  </div>
}
