import test_tabs { BrowserTab, css, open_tab, role }
import ../steps {
  add_correction, add_item, choose_file, edit_item, open_weighed_job, pick_from_menu, rows,
  unexplained,
}

with test_tabs

fn open_corrected_job() -> BrowserTab {
  tab = open_weighed_job()
  add_correction(tab, "Tow bar", "4", "110")
  add_correction(tab, "Oil", "15", "-20", direction: "Added")
  tab
}

test "corrections are applied, and come back after a reload and from a file" {
  tab = open_corrected_job()
  expect rows(tab, "Other corrections")
    == ["Deducted: Tow bar | −4.00 | 110.00", "Added: Oil | +15.00 | −20.00"]

  tab.reload()
  pick_from_menu(tab, "Save to a file")
  reviewer = open_tab("/", browser: "office")
  choose_file(reviewer, tab.downloads()[0].text())
  for reader in [tab, reviewer] {
    expect unexplained(reader) == ["+25.00 lb", "+590.00 lb·in"]
    reader.click("Worksheet")
    expect rows(reader, "Scale readings").last() == "Empty today | 1,025.00 | 39.99 | 40,990.00"
    expect reader.has_text(css(".outcome"), "Today's weighing was corrected by +11.00 lb.")
  }
}

test "a deleted correction stops counting, and Undo brings it back" {
  tab = open_corrected_job()
  tab.click("Edit Tow bar")
  tab.click("Delete")
  expect unexplained(tab) == ["+29.00 lb", "+1,030.00 lb·in"]
  tab.click("Undo")
  expect unexplained(tab) == ["+25.00 lb", "+590.00 lb·in"]
}

test "a correction's form opens with its figures, and an edit keeps its place" {
  tab = open_corrected_job()
  tab.click("Edit Oil")
  tab.type("Name", "Engine oil")
  tab.click("Save")
  tab.click("Edit Tow bar")
  tab.type("Arm", "100")
  tab.type("Deducted or added", "Added")
  tab.click("Save")
  expect rows(tab, "Other corrections")
    == ["Added: Tow bar | +4.00 | 100.00", "Added: Engine oil | +15.00 | −20.00"]
  expect unexplained(tab) == ["+33.00 lb", "+1,430.00 lb·in"]
}

fn open_seat_and_tow_bar() -> BrowserTab {
  tab = open_weighed_job()
  add_item(tab, "Rear seat", "20", "80", was_aboard: true)
  add_correction(tab, "Tow bar", "4", "110")
  tab
}

type Clash = with_item | with_correction | by_renaming | by_pasting | by_logging

test "a name that would count twice is refused however it's entered, and changes nothing" {
  tab = open_seat_and_tow_bar()
  saved = tab.stored(:unsent, "job")
  match each(Clash.all) {
    :with_item => add_correction(tab, "REAR SEAT", "20", "80")
    :with_correction => add_correction(tab, "tow bar", "4", "110")
    :by_renaming => edit_item(tab, "Rear seat", [("Name", "Tow bar")])
    :by_pasting => {
      tab.click("Equipment")
      tab.click("Paste a list")
      tab.type("Rows", "Towbar, 4, 110, no")
      tab.click("Add them")
    }
    :by_logging => {
      tab.click("Logbook")
      tab.click("Add entry")
      for (field, text) in [
        ("Item", "Tow bar"), ("Weight", "4"), ("Arm", "110"), ("Date", "2015-01-01"),
      ] {
        tab.type(role(:field, field), text)
      }

      tab.click("Save")
    }
  }

  expect tab.has_text(role(:alert), "would count twice")
  expect tab.stored(:unsent, "job") == saved
}

test "a file that has a correction under an item's name opens, and is compared once it's mended" {
  saved = open_seat_and_tow_bar().stored(:unsent, "job") else panic("every change is saved")
  tab = open_tab("/", browser: "office")
  choose_file(tab, saved.replace("Tow bar", "REAR SEAT"))
  expect unexplained(tab) == []
    and tab.texts(css(".problems li")) == [
      "The correction “REAR SEAT” shares its name with another, or with a listed item. Delete one, or give it a name of its own.",
    ]

  tab.click("Edit REAR SEAT")
  tab.type("Name", "Tow bar")
  tab.click("Save")
  expect unexplained(tab) == ["+10.00 lb", "+890.00 lb·in"]
}

test "a form is refused if another tab has changed its correction, but not some other one" {
  (deleted, button) = (each("Tow bar", "Oil"), each("Save", "Delete"))
  (first, second) = (open_corrected_job(), open_tab("/"))
  first.click("Edit Oil")
  first.type("Weight", "16")
  second.click("Weighings")
  second.click("Edit {deleted}")
  second.click("Delete")

  first.click(button)
  if deleted == "Oil" {
    expect first.has_text(role(:alert), "another tab") and unexplained(second)[0] == "+10.00 lb"
  } else {
    expect unexplained(second)[0] == if button == "Save" { "+30.00 lb" } else { "+14.00 lb" }
  }
}

test "two tabs can't give one name to a correction and an item" {
  (first, second) = (open_weighed_job(), open_tab("/"))
  first.click("Add correction")
  for (field, text) in [("Name", "Tow bar"), ("Weight", "4"), ("Arm", "110")] {
    first.type(field, text)
  }

  add_item(second, "Tow bar", "4", "110")
  first.click("Save")
  expect first.has_text(role(:alert), "would count twice")
}
