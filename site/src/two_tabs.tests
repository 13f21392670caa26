// The one open job is shared by every tab, and by every form that's open in them.
import json
import test_tabs { BrowserTab, css, open_tab, role }
import ./forms { Form, every_field, job_with_rag }
import ./steps {
  add_item, begin_entry, choose_file, edit_item, fill_in, open_corrected_job, open_weighed_job,
  pick_from_menu, rows, unexplained,
}

with test_tabs

type Meanwhile = edit_it | inspect_it | amend_its_entry | delete_it | open_another_job

// Each of these happens to the starter, or to its job.
fn Meanwhile.carry_out(self, tab: BrowserTab) {
  match self {
    :edit_it => edit_item(tab, "Original starter", [("Weight", "18")])
    :inspect_it => edit_item(tab, "Original starter", [("On inspection", "It's aboard")])
    :amend_its_entry => {
      Form.starter_entry.open(tab)
      fill_in(tab, [("Reference", "WO 2")])
      tab.click("Save")
    }
    :delete_it => {
      Form.starter.open(tab)
      tab.click("Delete")
    }
    :open_another_job => pick_from_menu(tab, "Try N018PX, a made-up taildragger")
  }
}

const starter_forms: List<Form> = [:starter, :starter_entry]

test "a form changes nothing that it didn't show, and keeps its typing when it's refused" {
  set_time_limit(120s)
  (form, meanwhile, button) = (each(starter_forms), each(Meanwhile.all), each("Save", "Delete"))
  (first, second) = (open_tab("/"), open_tab("/"))
  form.begin(first)
  meanwhile.carry_out(second)

  saved = second.stored(:unsent, "job")
  first.click(button)
  expect first.stored(:unsent, "job") == saved
  expect first.has_text(role(:alert), "another tab")
  expect form.keeps_typing(first)
}

test "a form still works when another tab has changed some other item" {
  (form, button) = (each(starter_forms), each("Save", "Delete"))
  (first, second) = (open_tab("/"), open_tab("/"))
  form.begin(first)
  second.click("Confirm ADF receiver")

  saved = second.stored(:unsent, "job")
  first.click(button)
  expect first.stored(:unsent, "job") != saved and first.count(css("dialog")) == 0
  expect second.texts(css(".findings strong")) == ["ADF receiver"]
}

fn file_with_rag() -> Text { json.encode(job_with_rag()) }

// Both tabs show a job that the second has opened from a file.
fn open_two_tabs() -> (BrowserTab, BrowserTab) {
  (first, second) = (open_tab("/"), open_tab("/"))
  choose_file(second, file_with_rag())
  (first, second)
}

type Replacement = example | new_job | other_file | same_file | undo | unheard

fn Replacement.carry_out(self, first: BrowserTab, second: BrowserTab) {
  match self {
    :example => pick_from_menu(second, "Try N018PX, a made-up taildragger")
    :new_job => pick_from_menu(second, "New job")
    :other_file => choose_file(second, file_with_rag().replace("1998-05-14", "2017-01-01"))
    :same_file => choose_file(second, file_with_rag())
    :undo => return second.click("Undo")
    :unheard => return first.store(:unsent, "job", file_with_rag(), is_heard: false)
  }

  second.click("Replace")
}

test "no form saves in a job that it wasn't begun in, however that came to be open" {
  set_time_limit(120s)
  (form, replacement) = (each(Form.all), each(Replacement.all))
  (first, second) = open_two_tabs()
  form.begin(first)
  replacement.carry_out(first, second)

  saved = first.stored(:unsent, "job")
  for button in ["dialog .primary", "dialog .primary", "dialog button.danger"] {
    if first.count(css(button)) == 0 { continue }
    first.click(css(button))
    expect first.stored(:unsent, "job") == saved
    expect first.has_text(css("dialog [role=alert]"), "job has been replaced")
  }

  expect form.keeps_typing(first)
}

test "every form still saves if another tab has only added an item and renamed the aircraft" {
  set_time_limit(120s)
  (first, second) = open_two_tabs()
  each(Form.all).begin(first)
  add_item(second, "Compass", "1", "18")
  second.click("Weighings")
  second.type("Aircraft", "N1")

  saved = second.stored(:unsent, "job")
  first.click(css("dialog .primary"))
  expect first.stored(:unsent, "job") != saved and first.count(css("dialog")) == 0
  expect (first.stored(:unsent, "job") else "").contains("Compass")
}

test "a new entry is refused, whatever another tab has done to its item, until it's chosen again" {
  set_time_limit(120s)
  meanwhile =
    each(Meanwhile.edit_it, Meanwhile.inspect_it, Meanwhile.amend_its_entry, Meanwhile.delete_it)
  (first, second) = open_two_tabs()
  begin_entry(first, "Original starter", "Installed", "2015-06-01")
  meanwhile.carry_out(second)

  saved = second.stored(:unsent, "job")
  first.click("Save")
  expect first.stored(:unsent, "job") == saved and first.has_text(role(:alert), "another tab")

  first.type(role(:field, "Item"), "original starter")
  if meanwhile == :delete_it {
    for field in ["Weight", "Arm"] { first.type(field, "17") }
  }

  first.click("Save")
  expect first.count("Edit Original starter, installed 2015-06-01")
      + first.count("Edit original starter, installed 2015-06-01")
    == 1
}

test "a new entry's figures aren't dropped for those of an item that another tab has listed since" {
  (first, second) = open_two_tabs()
  Form.installation.begin(first)
  add_item(second, "Alternator", "9", "-40")

  saved = second.stored(:unsent, "job")
  first.click("Save")
  expect first.stored(:unsent, "job") == saved and first.has_text(role(:alert), "another tab")
  expect first.value("Weight") == "6"
}

test "what's being typed in any field never ends up in a job that replaces its own" {
  set_time_limit(120s)
  (first, second) = open_two_tabs()
  each(every_field).type_in(first, "77.31")
  is_saved = (first.stored(:unsent, "job") else "").contains("77.31")
  choose_file(second, file_with_rag().replace("unchecked", "absent"))
  second.click("Replace")

  saved = second.stored(:unsent, "job")
  first.press("tab")
  expect first.stored(:unsent, "job") == saved
  expect is_saved
    or first.count(css("dialog")) == 1
    or first.has_text(css(".toast"), "what you were typing wasn't saved")
}

test "two tabs' findings both count, and Undo can't erase the other's" {
  (first, second) = (open_tab("/"), open_tab("/"))
  first.click("Confirm ADF receiver")
  second.click(css(`[aria-label="Explanation 1"] [aria-label="Confirm Oxygen bottle"]`))
  expect unexplained(first)[0] == "+11.70 lb" and first.is_disabled("Undo")
}

test "a form that was left open doesn't erase what another tab has found since" {
  (office, hangar) = (open_tab("/"), open_tab("/"))
  office.click("Equipment")
  office.click("Edit ADF receiver")
  hangar.click("Confirm ADF receiver")
  office.type("Weight", "7")
  office.click("Save")
  expect hangar.texts(css(".findings small")) == ["Found missing: −6.90 lb at 15.00 in"]
  expect office.has_text(role(:alert), "another tab") and office.value("Weight") == "7"
}

fn save_after_choosing_again(tab: BrowserTab) {
  tab.click("Save")
  expect tab.has_text(role(:alert), "changed in another tab since you chose it")
  tab.type(role(:field, "Item"), "seat")
  tab.press("tab")
  tab.click("Save")
}

test "an item that another tab has deleted can't be removed by a form that was left open" {
  first = open_weighed_job()
  add_item(first, "Seat", "20", "80", was_aboard: true)
  second = open_tab("/")
  begin_entry(second, "Seat", "Removed", "2014-05-01")
  first.click("Edit Seat")
  first.click("Delete")
  save_after_choosing_again(second)
  expect second.has_text(role(:alert), "list it first")
    and first.is_visible("Nothing is listed yet.")
}

test "two tabs can't each remove the same item" {
  first = open_weighed_job()
  add_item(first, "Seat", "20", "80", was_aboard: true)
  second = open_tab("/")
  begin_entry(first, "Seat", "Removed", "2012-05-01")
  begin_entry(second, "Seat", "Removed", "2014-05-01")
  first.click("Save")
  save_after_choosing_again(second)
  expect second.has_text(role(:alert), "can't be removed again")
  expect rows(first, "Logbook") == ["2012-05-01 | Removed | Seat | −20.00 | 80.00 | −1,600.00"]
}

test "an entry isn't saved once another tab has replaced the job, or changed the item" {
  first = open_weighed_job()
  add_item(first, "Rear seat", "23", "79.5", was_aboard: true)
  begin_entry(first, "Rear seat", "Removed", "2015-06-01")
  second = open_tab("/")
  is_replaced = each(true, false)
  if is_replaced {
    pick_from_menu(second, "Try N018PX, a made-up taildragger")
    second.click("Replace")
  } else {
    edit_item(second, "Rear seat", [("Weight", "24")])
  }

  first.click("Save")
  second.click("Logbook")
  expect second.count(css(`[aria-label^="Edit "]`)) == if is_replaced { 4 } else { 0 }
  expect first.has_text(role(:alert), "another tab")
  expect ["Item", "Change", "Date"].map(field => first.value(role(:field, field)))
    == ["Rear seat", "removed", "2015-06-01"]
}

test "a form is refused if another tab has changed its correction, but not some other one" {
  (deleted, button) = (each("Tow bar", "Oil"), each("Save", "Delete"))
  (first, second) = (open_corrected_job(), open_tab("/"))
  first.click("Edit Oil")
  first.type("Weight", "16")
  second.click("Weighings")
  second.click("Edit {deleted}")
  second.click("Delete")

  first.click(button)
  if deleted == "Oil" {
    expect first.has_text(role(:alert), "another tab") and unexplained(second)[0] == "+10.00 lb"
  } else {
    expect unexplained(second)[0] == if button == "Save" { "+30.00 lb" } else { "+14.00 lb" }
  }
}

test "two tabs can't give one name to a correction and an item" {
  (first, second) = (open_weighed_job(), open_tab("/"))
  first.click("Add correction")
  fill_in(first, [("Name", "Tow bar"), ("Weight", "4"), ("Arm", "110")])
  add_item(second, "Tow bar", "4", "110")
  first.click("Save")
  expect first.has_text(role(:alert), "would count twice")
}
