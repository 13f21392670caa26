// What has to hold of every form and field. A new form needs a row in each of the two tables here.
import test_tabs { BrowserTab, css, open_tab, role }
import ./examples
import ./rules/correction { Correction }
import ./rules/job { Job }
import ./steps {
  add_correction, enter, fill_in, last_tolerance, open_saved, open_weighed_job, unexplained,
}

with test_tabs

// The four-seater, with a correction to edit.
pub fn job_with_rag() -> Job {
  var kept = examples.heavy_four_seater()
  kept.equipment.add_correction(Correction {
    name: "Rag",
    weight: 0.1,
    arm: 40,
    direction: :deducted,
  })

  kept
}

// Each form of that job, with the buttons that lead to it, and a field of it that takes a number.
// The starter is the first item in its job, as the generator is in the other example's.
pub table Form   | step: Str   | opener: Str                                 | field: Str {
  new_item       | "Equipment" | "Add item"                                  | "Name"
  battery        | "Equipment" | "Edit Battery"                              | "Weight"
  starter        | "Equipment" | "Edit Original starter"                     | "Weight"
  paste          | "Equipment" | "Paste a list"                              | "Rows"
  removal        | "Logbook"   | "Add entry"                                 | "Reference"
  installation   | "Logbook"   | "Add entry"                                 | "Reference"
  starter_entry  | "Logbook"   | "Edit Original starter, removed 2012-06-27" | "Reference"
  new_correction | "Weighings" | "Add correction"                            | "Name"
  rag            | "Weighings" | "Edit Rag"                                  | "Weight"
}

// What makes each form ready to save. The taildragger lists an alternator, and this job doesn't.
pub table typing_for(form: Form) -> List<(Text, Text)> {
  :new_item       => [("Name", "Visor"), ("Weight", "1"), ("Arm", "20")]
  :battery        => [("Weight", "28")]
  :starter        => [("Weight", "17")]
  :paste          => [("Rows", "Visor, 1, 20, no")]
  :removal        => [("Item", "Battery"), ("Date", "2000-06-01"), ("Change", "removed")]
  :installation   => [("Item", "Alternator"), ("Weight", "6"), ("Arm", "-30"), ("Date", "2016-06-01")]
  :starter_entry  => [("Date", "2000-06-01"), ("Reference", "WO 1")]
  :new_correction => [("Name", "Oil"), ("Weight", "15"), ("Arm", "-20")]
  :rag            => [("Weight", "5")]
}

pub fn Form.open(self, tab: BrowserTab) {
  tab.click(role(:tab, @step))
  tab.click(@opener)
}

pub fn Form.begin(self, tab: BrowserTab) {
  @open(tab)
  fill_in(tab, typing_for(self))
}

pub fn Form.keeps_typing(self, tab: BrowserTab) -> Bool {
  typing_for(self).all(((field, text)) => tab.value(role(:field, field)) == text)
}

// A field is either a form's, or stands on the page that its button leads to.
pub type Field = in_form(Form) | on_page(button: Text, label: Text)

const page_fields: List<Field> = [
  :on_page("Weighings", "Aircraft"),
  :on_page("Weighings", "Empty weight"),
  :on_page("Weighings", "Center of gravity"),
  :on_page("Weighings", last_tolerance),
  :on_page("Weighings", "Main wheel arm"),
  :on_page("Weighings", "Left main tare"),
  :on_page("Weighings", "Usable fuel"),
  :on_page("Confirm ADF receiver", "Note on ADF receiver"),
  :on_page("Worksheet", "Prepared by"),
  :on_page("Worksheet", "Fold rows up to"),
  :on_page("Worksheet", "Remarks"),
]

pub const every_field: List<Field> = page_fields + Form.all.map(form => Field.in_form(form))

pub fn Field.type_in(self, tab: BrowserTab, text: Str) {
  match self {
    :in_form(form) => {
      form.open(tab)
      fill_in(tab, [(form.field, text)])
    }
    :on_page(button, label) => {
      tab.click(button)
      fill_in(tab, [(label, text)])
    }
  }
}

test "whatever has been typed is either saved or asked about before the page is left" {
  tab = open_saved(job_with_rag())
  each(every_field).type_in(tab, "77.31")
  tab.reload()

  is_saved = (tab.stored(:unsent, "job") else "").contains("77.31")
  expect tab.browser_messages() == if is_saved { [] } else { ["Leave site?"] }
}

test "nothing is asked when there's nothing to lose" {
  tab = open_tab("/")
  tab.click("Weighings")
  enter(tab, "Empty weight", "1400")
  tab.reload()

  tab.click("Weighings")
  tab.type("Aircraft", "N1")
  tab.click("Equipment")
  tab.click("Add item")
  tab.click("Cancel")
  tab.type("Search equipment", "seat")
  tab.reload()
  expect tab.browser_messages() == []
}

test "Escape closes a refused form, which opens again blank and with no refusal" {
  (form, noun) = each((Form.new_correction, "correction"), (Form.new_item, "item"))
  tab = open_weighed_job()
  form.open(tab)
  fill_in(tab, [("Name", " "), ("Weight", "4"), ("Arm", "110")])
  tab.click("Save")
  expect tab.texts(role(:alert)) == ["Give the {noun} a name."]

  tab.press("escape")
  expect tab.count(css("dialog")) == 0
  form.open(tab)
  expect ["Name", "Weight", "Arm"].all(field => tab.value(field) == "")
  expect tab.count(role(:alert)) == 0
}

test "Enter saves and closes a refused form once it's mended" {
  tab = open_weighed_job()
  add_correction(tab, " ", "4", "110")
  expect tab.texts(role(:alert)) == ["Give the correction a name."]
  enter(tab, "Name", "Tow bar")
  expect tab.count(css("dialog")) == 0 and unexplained(tab) == ["+10.00 lb", "+890.00 lb·in"]
}

// A space is enough for the browser, so the form has to notice that there's no figure.
test "a form whose weight is only a space stays open, and saves nothing" {
  form = each(Form.all.filter(it => typing_for(it).any(((field, _)) => field == "Weight")))
  tab = open_saved(job_with_rag())
  saved = tab.stored(:unsent, "job")
  form.begin(tab)
  tab.type("Weight", " ")
  tab.click("Save")
  expect tab.count(css("dialog")) == 1 and tab.stored(:unsent, "job") == saved
}
