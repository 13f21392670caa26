// The one open job is shared by every tab, and by every form that's open in them.
import json
import test_tabs { BrowserTab, css, open_tab, role }
import ./steps

with test_tabs

// The starter is the first item in its job, as the generator is in the other example's.
table Form | step: Str   | opener: Str                                 | field: Str  | typed: Str {
  item     | "Equipment" | "Edit Original starter"                     | "Weight"    | "17"
  entry    | "Logbook"   | "Edit Original starter, removed 2012-06-27" | "Reference" | "WO 1"
}

type Meanwhile = edit_it | inspect_it | amend_its_entry | delete_it | open_another_job

fn Form.fill_in(self, tab: BrowserTab, text: Str) {
  tab.click(role(:tab, @step))
  tab.click(@opener)
  tab.type(role(:field, @field), text)
}

fn Meanwhile.carry_out(self, tab: BrowserTab) {
  match self {
    :edit_it => {
      Form.item.fill_in(tab, "18")
      tab.click("Save")
    }
    :inspect_it => {
      Form.item.fill_in(tab, "17.2")
      tab.type("On inspection", "It's aboard")
      tab.click("Save")
    }
    :amend_its_entry => {
      Form.entry.fill_in(tab, "WO 2")
      tab.click("Save")
    }
    :delete_it => {
      Form.item.fill_in(tab, "17.2")
      tab.click("Delete")
    }
    :open_another_job => {
      tab.click("Job")
      tab.click("Try N018PX, a made-up taildragger")
    }
  }
}

test "a form changes nothing that it didn't show, and keeps its typing when it's refused" {
  set_time_limit(120s)
  (form, meanwhile, button) = (each(Form.all), each(Meanwhile.all), each("Save", "Delete"))
  (first, second) = (open_tab("/"), open_tab("/"))
  form.fill_in(first, form.typed)
  meanwhile.carry_out(second)

  saved = second.stored(:unsent, "job")
  first.click(button)
  expect first.stored(:unsent, "job") == saved
  expect first.has_text(role(:alert), "another tab")
  expect first.value(role(:field, form.field)) == form.typed
}

test "a form still works when another tab has changed some other item" {
  (form, button) = (each(Form.all), each("Save", "Delete"))
  (first, second) = (open_tab("/"), open_tab("/"))
  form.fill_in(first, form.typed)
  second.click("Confirm ADF receiver")

  saved = second.stored(:unsent, "job")
  first.click(button)
  expect first.stored(:unsent, "job") != saved and first.count(css("dialog")) == 0
  expect second.texts(css(".findings strong")) == ["ADF receiver"]
}

// Every form, with the buttons that lead to it and what's typed in it. The taildragger lists an
// alternator, and the four-seater doesn't.
const every_form: List<(List<Text>, List<(Text, Text)>)> = [
  (["Logbook", "Add entry"], [("Item", "Battery"), ("Date", "2000-06-01"), ("Change", "removed")]),
  (
    ["Logbook", "Add entry"],
    [("Item", "Alternator"), ("Weight", "6"), ("Arm", "-30"), ("Date", "2016-06-01")],
  ),
  (["Logbook", "Edit Original starter, removed 2012-06-27"], [("Date", "2000-06-01")]),
  (["Equipment", "Paste a list"], [("Rows", "Visor, 1, 20, no")]),
  (["Equipment", "Add item"], [("Name", "Visor"), ("Weight", "1"), ("Arm", "20")]),
  (["Equipment", "Edit Battery"], [("Weight", "28")]),
  (["Weighings", "Add correction"], [("Name", "Oil"), ("Weight", "15"), ("Arm", "-20")]),
  (["Weighings", "Edit Rag"], [("Weight", "5")]),
]

fn file_with_rag() -> Text {
  var kept = examples.heavy_four_seater()
  kept.equipment.add_correction(Correction {
    name: "Rag",
    weight: 0.1,
    arm: 40,
    direction: :deducted,
  })

  json.encode(kept)
}

// The first tab has the form open, in a job that the second has opened from a file.
fn open_form(buttons: [Text], typing: [(Text, Text)]) -> (BrowserTab, BrowserTab) {
  (first, second) = (open_tab("/"), open_tab("/"))
  steps.choose_file(second, file_with_rag())
  for button in buttons { first.click(button) }
  for (field, text) in typing { first.type(role(:field, field), text) }
  (first, second)
}

type Replacement = example | new_job | other_file | same_file | undo | unheard

fn Replacement.carry_out(self, first: BrowserTab, second: BrowserTab) {
  match self {
    :example => steps.pick_from_menu(second, "Try N018PX, a made-up taildragger")
    :new_job => steps.pick_from_menu(second, "New job")
    :other_file => steps.choose_file(second, file_with_rag().replace("1998-05-14", "2017-01-01"))
    :same_file => steps.choose_file(second, file_with_rag())
    :undo => return second.click("Undo")
    :unheard => return first.store(:unsent, "job", file_with_rag(), is_heard: false)
  }

  second.click("Replace")
}

test "no form saves in a job that it wasn't begun in, however that came to be open" {
  set_time_limit(120s)
  ((buttons, typing), replacement) = (each(every_form), each(Replacement.all))
  (first, second) = open_form(buttons, typing)
  replacement.carry_out(first, second)

  saved = first.stored(:unsent, "job")
  for button in ["dialog .primary", "dialog .primary", "dialog button.danger"] {
    if first.count(css(button)) == 0 { continue }
    first.click(css(button))
    expect first.stored(:unsent, "job") == saved
    expect first.has_text(css("dialog [role=alert]"), "job has been replaced")
  }

  for (field, text) in typing { expect first.value(role(:field, field)) == text }
}

test "every form still saves if another tab has only added an item and renamed the aircraft" {
  set_time_limit(120s)
  (buttons, typing) = each(every_form)
  (first, second) = open_form(buttons, typing)
  steps.add_item(second, "Compass", "1", "18")
  second.click("Weighings")
  second.type("Aircraft", "N1")

  saved = second.stored(:unsent, "job")
  first.click(css("dialog .primary"))
  expect first.stored(:unsent, "job") != saved and first.count(css("dialog")) == 0
  expect (first.stored(:unsent, "job") else "").contains("Compass")
}

test "a new entry is refused, whatever another tab has done to its item, until it's chosen again" {
  set_time_limit(120s)
  meanwhile =
    each(Meanwhile.edit_it, Meanwhile.inspect_it, Meanwhile.amend_its_entry, Meanwhile.delete_it)
  (first, second) =
    open_form(["Logbook", "Add entry"], [("Item", "Original starter"), ("Date", "2015-06-01")])
  meanwhile.carry_out(second)

  saved = second.stored(:unsent, "job")
  first.click("Save")
  expect first.stored(:unsent, "job") == saved and first.has_text(role(:alert), "another tab")

  first.type(role(:field, "Item"), "original starter")
  if meanwhile == :delete_it {
    for field in ["Weight", "Arm"] { first.type(field, "17") }
  }

  first.click("Save")
  expect first.count("Edit Original starter, installed 2015-06-01")
      + first.count("Edit original starter, installed 2015-06-01")
    == 1
}

test "a new entry's figures aren't dropped for those of an item that another tab has listed since" {
  (first, second) = open_form(every_form[1].0, every_form[1].1)
  steps.add_item(second, "Alternator", "9", "-40")

  saved = second.stored(:unsent, "job")
  first.click("Save")
  expect first.stored(:unsent, "job") == saved and first.has_text(role(:alert), "another tab")
  expect first.value("Weight") == "6"
}

// Fields of each kind, with the buttons that lead to them.
const fields: List<(List<Text>, Text)> = [
  (["Weighings"], "Aircraft"),
  (["Weighings"], "Empty weight"),
  (["Weighings"], "Center of gravity"),
  (["Weighings"], steps.last_tolerance),
  (["Weighings"], "Main wheel arm"),
  (["Weighings"], "Left main tare"),
  (["Weighings"], "Usable fuel"),
  (["Weighings", "Add correction"], "Name"),
  (["Equipment", "Add item"], "Name"),
  (["Equipment", "Edit Battery"], "Weight"),
  (["Equipment", "Paste a list"], "Rows"),
  (["Logbook", "Add entry"], "Reference"),
  (["Logbook", "Edit Original starter, removed 2012-06-27"], "Reference"),
  (["Confirm ADF receiver"], "Note on ADF receiver"),
  (["Worksheet"], "Prepared by"),
  (["Worksheet"], "Fold rows up to"),
  (["Worksheet"], "Remarks"),
]

test "whatever has been typed is either saved or asked about before the page is left" {
  (buttons, field) = each(fields)
  tab = open_tab("/")
  for button in buttons { tab.click(button) }
  tab.type(role(:field, field), "77.31")
  tab.reload()

  is_saved = (tab.stored(:unsent, "job") else "").contains("77.31")
  expect tab.browser_messages() == if is_saved { [] } else { ["Leave site?"] }
}

test "what's being typed in any field never ends up in a job that replaces its own" {
  set_time_limit(120s)
  (buttons, field) = each(fields)
  (first, second) = open_form(buttons, [(field, "77.31")])
  is_saved = (first.stored(:unsent, "job") else "").contains("77.31")
  steps.choose_file(second, file_with_rag().replace("unchecked", "absent"))
  second.click("Replace")

  saved = second.stored(:unsent, "job")
  first.press("tab")
  expect first.stored(:unsent, "job") == saved
  expect is_saved
    or first.count(css("dialog")) == 1
    or first.has_text(css(".toast"), "what you were typing wasn't saved")
}

test "nothing is asked when there's nothing to lose" {
  tab = open_tab("/")
  tab.click("Weighings")
  steps.enter(tab, "Empty weight", "1400")
  tab.reload()

  tab.click("Weighings")
  tab.type("Aircraft", "N1")
  tab.click("Equipment")
  tab.click("Add item")
  tab.click("Cancel")
  tab.type("Search equipment", "seat")
  tab.reload()
  expect tab.browser_messages() == []
}

test "a spell of typing is undone in one step, apart from what came before and after it" {
  tab = open_tab("/")
  tab.click("Confirm ADF receiver")
  tab.click("Worksheet")
  tab.type("Prepared by", "R. Okafor")
  tab.type("Remarks", "Repainted in 2015.")
  tab.click("Undo")
  expect (tab.value("Prepared by"), tab.value("Remarks")) == ("R. Okafor", "")
  tab.click("Undo")
  expect tab.value("Prepared by") == "" and tab.has_text(css(".paper"), "Removed: ADF receiver")
}
