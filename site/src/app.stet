import icons { Icon }
import widgets/tabs
import ./views/equipment_list { EquipmentList }
import ./views/inspection { Inspection }
import ./views/logbook { Logbook }
import ./views/paper { Worksheet }
import ./views/summary { Summary }
import ./views/weighings { Weighings }

table Step   | label: Str {
  weighings  | "Weighings"
  equipment  | "Equipment"
  logbook    | "Logbook"
  inspection | "Inspection"
  worksheet  | "Worksheet"
}

var step = Step.inspection

view Page() {
  <div class="app">
    <header class="masthead">
      <h1><Icon name={icons.plane}/>"The Aircraft Gained Weight"</h1>
    </header>
    <main>
      <tabs.Tabs
        id="steps"
        class="steps"
        aria-label="Steps"
        items={Step.all}
        selected={@step}
        on.select={@step = value}
      >
        view label(tab) { {tab.label} }
      </tabs.Tabs>
      <tabs.Panel id="steps">
        match @step {
          :weighings => <div class="bench"><Summary/><Weighings/></div>
          :equipment => <div><EquipmentList/></div>
          :logbook => <div><Logbook/></div>
          :inspection => <div class="bench"><Summary/><Inspection/></div>
          :worksheet => <Worksheet/>
        }
      </tabs.Panel>
    </main>
  </div>
}
