// What the page tests have in common.
import json
import test_tabs { BrowserTab, TestFile, css, open_tab, role }
import time { Date }
import ./rules/job { Job }

pub const last_tolerance = "Tolerance per scale then, ±"
pub const fuel_tolerance = "Fuel tolerance, ±"

pub fn enter(tab: BrowserTab, field: Str, text: Str) {
  tab.type(field, text)
  tab.press("enter")
}

pub fn enter_all(tab: BrowserTab, typing: [(Text, Text)]) {
  for (field, text) in typing { enter(tab, field, text) }
}

// This is for a form's fields, in which Enter would save the form.
pub fn fill_in(tab: BrowserTab, typing: [(Text, Text)]) {
  for (field, text) in typing { tab.type(role(:field, field), text) }
}

pub fn open_saved(saved: Job) -> BrowserTab {
  tab = open_tab("/")
  tab.store(:unsent, "job", json.encode(saved))
  tab
}

pub fn open_blank_job() -> BrowserTab {
  tab = open_saved(Job(Date { year: 2024, month: 6, day: 1 }))
  tab.click("Weighings")
  tab
}

// The scales show 1,014 lb and 41,730 lb·in, which is the last weighing plus 14 lb at 95 in.
pub fn open_weighed_job() -> BrowserTab {
  tab = open_blank_job()
  enter_all(tab, [
    ("Last weighed on", "2010-01-01"),
    ("Empty weight", "1000"),
    ("Center of gravity", "40.4"),
    ("Weighed on", "2020-01-01"),
    ("Nose or tail wheel arm", "-10"),
    ("Main wheel arm", "60"),
    ("Tolerance per scale, ±", "1"),
    ("Nose reading", "275"),
    ("Nose tare", "2"),
    ("Left main reading", "372"),
    ("Right main reading", "369"),
  ])

  tab
}

// This is the same aircraft, weighed with 240 lb of fuel at 46 in.
pub fn open_fueled_job() -> BrowserTab {
  tab = open_weighed_job()
  enter_all(tab, [
    ("Nose reading", "323"),
    ("Left main reading", "468"),
    ("Right main reading", "465"),
    ("Usable fuel", "40"),
    ("Weight per gallon", "6"),
    ("Fuel arm", "46"),
  ])

  tab
}

// The same aircraft, weighed with a tow bar aboard and its oil drained.
pub fn open_corrected_job() -> BrowserTab {
  tab = open_weighed_job()
  add_correction(tab, "Tow bar", "4", "110")
  add_correction(tab, "Oil", "15", "-20", direction: "Added")
  tab
}

// The weight and the moment that the summary leaves unexplained.
pub fn unexplained(tab: BrowserTab) -> List<Text> { tab.texts(css(".totals > :last-child dd")) }

// The headline, and then its sentence.
pub fn verdict_shown(tab: BrowserTab) -> List<Text> { tab.texts(css(".verdict > *")) }

// This ends on the Inspection tab.
pub fn set_fuel_tolerance(tab: BrowserTab, text: Str) {
  tab.click("Weighings")
  enter(tab, fuel_tolerance, text)
  tab.click(role(:tab, "Inspection"))
}

pub fn add_item(tab: BrowserTab, name: Str, weight: Str, arm: Str, was_aboard: Bool = false) {
  tab.click(role(:tab, "Equipment"))
  tab.click("Add item")
  tab.type("Name", name)
  tab.type("Weight", weight)
  tab.type("Arm", arm)
  if was_aboard { tab.click("It was aboard at the last weighing") }
  tab.click("Save")
}

pub fn edit_item(tab: BrowserTab, name: Str, changes: [(Text, Text)]) {
  tab.click(role(:tab, "Equipment"))
  tab.click("Edit {name}")
  fill_in(tab, changes)
  tab.click("Save")
}

pub fn paste_list(tab: BrowserTab, text: Str) {
  tab.click(role(:tab, "Equipment"))
  tab.click("Paste a list")
  tab.paste("Rows", text)
  tab.click("Add them")
}

pub fn begin_entry(tab: BrowserTab, name: Str, change: Str, date: Str) {
  tab.click(role(:tab, "Logbook"))
  tab.click("Add entry")
  fill_in(tab, [("Item", name), ("Date", date), ("Change", change)])
}

pub fn log_change(tab: BrowserTab, name: Str, change: Str, date: Str) {
  begin_entry(tab, name, change, date)
  tab.click("Save")
}

pub fn log_new_item(tab: BrowserTab, name: Str, weight: Str, arm: Str, date: Str) {
  begin_entry(tab, name, "Installed", date)
  fill_in(tab, [("Weight", weight), ("Arm", arm)])
  tab.click("Save")
}

pub fn add_correction(
  tab: BrowserTab,
  name: Str,
  weight: Str,
  arm: Str,
  direction: Str = "Deducted",
) {
  tab.click(role(:tab, "Weighings"))
  tab.click("Add correction")
  tab.type("Name", name)
  tab.type("Weight", weight)
  tab.type("Arm", arm)
  tab.type("Deducted or added", direction)
  tab.click("Save")
}

pub fn choose_file(tab: BrowserTab, text: Str) {
  tab.add_file("job.json", "application/json", text.bytes)
  tab.click("Open a job file")
  tab.type(css("input[type=file]"), "job.json")
}

pub fn pick_from_menu(tab: BrowserTab, choice: Str) {
  tab.click("Job")
  tab.click(choice)
}

pub fn save_to_file(tab: BrowserTab) -> TestFile {
  pick_from_menu(tab, "Save to a file")
  tab.downloads().last() else panic("nothing was downloaded")
}

// Saves the job to a file, and opens that in another browser.
pub fn open_elsewhere(tab: BrowserTab) -> BrowserTab {
  file = save_to_file(tab)
  reviewer = open_tab("/", browser: "office")
  choose_file(reviewer, file.text())
  reviewer
}

// A table's rows, each as the cells that aren't blank, with bars between them.
pub fn rows(tab: BrowserTab, label: Str) -> List<Text> {
  row = "table[aria-label=\"{label}\"] tbody tr"
  List.filled_by(Size(tab.count(css(row))), i => {
    tab.texts(css("{row}:nth-of-type({i + 1}) > *")).filter(cell => not cell.is_empty()).join(" | ")
  })
}

// The oxygen fits, and so does the change of seats. The heater has only the weight right, and the
// ballast only the moment.
pub fn open_mystery() -> BrowserTab {
  tab = open_weighed_job()
  add_item(tab, "Oxygen", "13.3", "100")
  add_item(tab, "Heater", "14", "10")
  add_item(tab, "Ballast", "5.32", "250")
  add_item(tab, "Old seat", "20", "78", was_aboard: true)
  add_item(tab, "New seat", "35", "84")
  tab.click(role(:tab, "Inspection"))
  tab
}

// The widths in pixels that A4 and Letter leave between a browser's usual margins.
pub const paper_widths: List<Int> = [717, 739]

pub fn print_on(tab: BrowserTab, paper_width: Int) {
  tab.resize(paper_width, 1000)
  tab.set_printing(true)
}
