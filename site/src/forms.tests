// What has to hold of every form and field. A new form needs a row in each of the two tables here.
import test_tabs { BrowserTab, open_tab, role }
import ./examples
import ./rules/correction { Correction }
import ./rules/job { Job }
import ./steps { enter, fill_in, last_tolerance, open_saved }

with test_tabs

// The four-seater, with a correction to edit.
pub fn job_with_rag() -> Job {
  var kept = examples.heavy_four_seater()
  kept.equipment.add_correction(Correction {
    name: "Rag",
    weight: 0.1,
    arm: 40,
    direction: :deducted,
  })

  kept
}

// Each form of that job, with the buttons that lead to it, and a field of it that takes a number.
// The starter is the first item in its job, as the generator is in the other example's.
pub table Form   | step: Str   | opener: Str                                 | field: Str {
  new_item       | "Equipment" | "Add item"                                  | "Name"
  battery        | "Equipment" | "Edit Battery"                              | "Weight"
  starter        | "Equipment" | "Edit Original starter"                     | "Weight"
  paste          | "Equipment" | "Paste a list"                              | "Rows"
  removal        | "Logbook"   | "Add entry"                                 | "Reference"
  installation   | "Logbook"   | "Add entry"                                 | "Reference"
  starter_entry  | "Logbook"   | "Edit Original starter, removed 2012-06-27" | "Reference"
  new_correction | "Weighings" | "Add correction"                            | "Name"
  rag            | "Weighings" | "Edit Rag"                                  | "Weight"
}

// What makes each form ready to save. The taildragger lists an alternator, and this job doesn't.
pub table typing_for(form: Form) -> List<(Text, Text)> {
  :new_item       => [("Name", "Visor"), ("Weight", "1"), ("Arm", "20")]
  :battery        => [("Weight", "28")]
  :starter        => [("Weight", "17")]
  :paste          => [("Rows", "Visor, 1, 20, no")]
  :removal        => [("Item", "Battery"), ("Date", "2000-06-01"), ("Change", "removed")]
  :installation   => [("Item", "Alternator"), ("Weight", "6"), ("Arm", "-30"), ("Date", "2016-06-01")]
  :starter_entry  => [("Date", "2000-06-01"), ("Reference", "WO 1")]
  :new_correction => [("Name", "Oil"), ("Weight", "15"), ("Arm", "-20")]
  :rag            => [("Weight", "5")]
}

pub fn Form.open(self, tab: BrowserTab) {
  tab.click(role(:tab, @step))
  tab.click(@opener)
}

pub fn Form.begin(self, tab: BrowserTab) {
  @open(tab)
  fill_in(tab, typing_for(self))
}

pub fn Form.keeps_typing(self, tab: BrowserTab) -> Bool {
  typing_for(self).all(((field, text)) => tab.value(role(:field, field)) == text)
}

// A field is either a form's, or stands on the page that its button leads to.
pub type Field = in_form(Form) | on_page(button: Text, label: Text)

const page_fields: List<Field> = [
  :on_page("Weighings", "Aircraft"),
  :on_page("Weighings", "Empty weight"),
  :on_page("Weighings", "Center of gravity"),
  :on_page("Weighings", last_tolerance),
  :on_page("Weighings", "Main wheel arm"),
  :on_page("Weighings", "Left main tare"),
  :on_page("Weighings", "Usable fuel"),
  :on_page("Confirm ADF receiver", "Note on ADF receiver"),
  :on_page("Worksheet", "Prepared by"),
  :on_page("Worksheet", "Fold rows up to"),
  :on_page("Worksheet", "Remarks"),
]

pub const every_field: List<Field> = page_fields + Form.all.map(form => Field.in_form(form))

pub fn Field.type_in(self, tab: BrowserTab, text: Str) {
  match self {
    :in_form(form) => {
      form.open(tab)
      fill_in(tab, [(form.field, text)])
    }
    :on_page(button, label) => {
      tab.click(button)
      fill_in(tab, [(label, text)])
    }
  }
}

test "whatever has been typed is either saved or asked about before the page is left" {
  tab = open_saved(job_with_rag())
  each(every_field).type_in(tab, "77.31")
  tab.reload()

  is_saved = (tab.stored(:unsent, "job") else "").contains("77.31")
  expect tab.browser_messages() == if is_saved { [] } else { ["Leave site?"] }
}

test "nothing is asked when there's nothing to lose" {
  tab = open_tab("/")
  tab.click("Weighings")
  enter(tab, "Empty weight", "1400")
  tab.reload()

  tab.click("Weighings")
  tab.type("Aircraft", "N1")
  tab.click("Equipment")
  tab.click("Add item")
  tab.click("Cancel")
  tab.type("Search equipment", "seat")
  tab.reload()
  expect tab.browser_messages() == []
}
