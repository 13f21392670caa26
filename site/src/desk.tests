// The one open job is shared by every tab, and by every form that's open in them.
import test_tabs { BrowserTab, css, open_tab, role }
import ./steps

with test_tabs

// The starter is the first item in its job, as the generator is in the other example's.
table Form | step: Str   | opener: Str                                 | field: Str  | typed: Str {
  item     | "Equipment" | "Edit Original starter"                     | "Weight"    | "17"
  entry    | "Logbook"   | "Edit Original starter, removed 2012-06-27" | "Reference" | "WO 1"
}

type Meanwhile = edit_it | inspect_it | amend_its_entry | delete_it | open_another_job

fn Form.fill_in(self, tab: BrowserTab, text: Str) {
  tab.click(role(:tab, @step))
  tab.click(@opener)
  tab.type(role(:field, @field), text)
}

fn Meanwhile.carry_out(self, tab: BrowserTab) {
  match self {
    :edit_it => {
      Form.item.fill_in(tab, "18")
      tab.click("Save")
    }
    :inspect_it => {
      Form.item.fill_in(tab, "17.2")
      tab.type("On inspection", "It's aboard")
      tab.click("Save")
    }
    :amend_its_entry => {
      Form.entry.fill_in(tab, "WO 2")
      tab.click("Save")
    }
    :delete_it => {
      Form.item.fill_in(tab, "17.2")
      tab.click("Delete")
    }
    :open_another_job => {
      tab.click("Job")
      tab.click("Try N018PX, a made-up taildragger")
    }
  }
}

test "a form changes nothing that it didn't show, and keeps its typing when it's refused" {
  set_time_limit(120s)
  (form, meanwhile, button) = (each(Form.all), each(Meanwhile.all), each("Save", "Delete"))
  (first, second) = (open_tab("/"), open_tab("/"))
  form.fill_in(first, form.typed)
  meanwhile.carry_out(second)

  saved = second.stored(:unsent, "job")
  first.click(button)
  expect first.stored(:unsent, "job") == saved
  expect first.has_text(role(:alert), "another tab")
  expect first.value(role(:field, form.field)) == form.typed
}

test "a form still works when another tab has changed some other item" {
  (form, button) = (each(Form.all), each("Save", "Delete"))
  (first, second) = (open_tab("/"), open_tab("/"))
  form.fill_in(first, form.typed)
  second.click("Confirm ADF receiver")

  saved = second.stored(:unsent, "job")
  first.click(button)
  expect first.stored(:unsent, "job") != saved and first.count(css("dialog")) == 0
  expect second.texts(css(".findings strong")) == ["ADF receiver"]
}

// Fields of each kind, with the buttons that lead to them.
const fields: List<(List<Text>, Text)> = [
  (["Weighings"], "Aircraft"),
  (["Weighings"], "Empty weight"),
  (["Weighings"], "Center of gravity"),
  (["Weighings"], steps.last_tolerance),
  (["Weighings"], "Main wheel arm"),
  (["Weighings"], "Left main tare"),
  (["Weighings"], "Usable fuel"),
  (["Weighings", "Add correction"], "Name"),
  (["Equipment", "Add item"], "Name"),
  (["Equipment", "Edit Battery"], "Weight"),
  (["Equipment", "Paste a list"], "Rows"),
  (["Logbook", "Add entry"], "Reference"),
  (["Logbook", "Edit Original starter, removed 2012-06-27"], "Reference"),
  (["Confirm ADF receiver"], "Note on ADF receiver"),
  (["Worksheet"], "Prepared by"),
  (["Worksheet"], "Fold rows up to"),
  (["Worksheet"], "Remarks"),
]

test "whatever has been typed is either saved or asked about before the page is left" {
  (buttons, field) = each(fields)
  tab = open_tab("/")
  for button in buttons { tab.click(button) }
  tab.type(role(:field, field), "77.31")
  tab.reload()

  is_saved = (tab.stored(:unsent, "job") else "").contains("77.31")
  expect tab.browser_messages() == if is_saved { [] } else { ["Leave site?"] }
}

test "nothing is asked when there's nothing to lose" {
  tab = open_tab("/")
  tab.click("Weighings")
  steps.enter(tab, "Empty weight", "1400")
  tab.reload()

  tab.click("Weighings")
  tab.type("Aircraft", "N1")
  tab.click("Equipment")
  tab.click("Add item")
  tab.click("Cancel")
  tab.type("Search equipment", "seat")
  tab.reload()
  expect tab.browser_messages() == []
}

test "a spell of typing is undone in one step, apart from what came before and after it" {
  tab = open_tab("/")
  tab.click("Confirm ADF receiver")
  tab.click("Worksheet")
  tab.type("Prepared by", "R. Okafor")
  tab.type("Remarks", "Repainted in 2015.")
  tab.click("Undo")
  expect (tab.value("Prepared by"), tab.value("Remarks")) == ("R. Okafor", "")
  tab.click("Undo")
  expect tab.value("Prepared by") == "" and tab.has_text(css(".paper"), "Removed: ADF receiver")
}
