import test_tabs { BrowserTab, css, open_tab, role }
import ../steps {
  add_item, begin_entry, edit_item, enter, log_change, log_new_item, open_blank_job,
  open_weighed_job, rows, unexplained,
}

with test_tabs

fn open_with_seat_removed() -> BrowserTab {
  tab = open_weighed_job()
  add_item(tab, "Seat", "20", "80", was_aboard: true)
  log_change(tab, "seat", "Removed", "2012-05-01")
  tab
}

test "an item can't be removed twice without being reinstalled" {
  tab = open_with_seat_removed()
  log_change(tab, "seat", "Removed", "2014-05-01")
  expect tab.texts(role(:alert))
    == ["It was removed on 2012-05-01, and can't be removed again until it's reinstalled."]
  tab.click("Cancel")

  log_change(tab, "seat", "Installed", "2013-05-01")
  log_change(tab, "seat", "Removed", "2014-05-01")
  expect rows(tab, "Logbook") == [
    "2012-05-01 | Removed | Seat | −20.00 | 80.00 | −1,600.00",
    "2013-05-01 | Installed | Seat | +20.00 | 80.00 | +1,600.00",
    "2014-05-01 | Removed | Seat | −20.00 | 80.00 | −1,600.00",
  ]
  tab.click("Weighings")
  expect unexplained(tab) == ["+34.00 lb", "+2,930.00 lb·in"]
}

test "an entry that a later one depends on can be corrected, but not deleted or moved past it" {
  tab = open_with_seat_removed()
  log_change(tab, "seat", "Installed", "2013-05-01")
  tab.click("Edit Seat, removed 2012-05-01")
  expect tab.is_disabled("Delete")
  tab.type(role(:field, "Date"), "2013-05-02")
  tab.click("Save")
  expect tab.has_text(role(:alert), "can't be later")
  tab.type(role(:field, "Date"), "2011-01-01")
  tab.type(role(:field, "Reference"), "WO 12")
  tab.click("Save")

  tab.click("Edit Seat, installed 2013-05-01")
  tab.click("Delete")
  expect rows(tab, "Logbook")
    == ["2011-01-01 | Removed | Seat | −20.00 | 80.00 | −1,600.00 | WO 12"]
}

test "a misspelled removal is refused, and the installation of something new lists it" {
  tab = open_weighed_job()
  add_item(tab, "Rear seat", "20", "80", was_aboard: true)
  log_change(tab, "Rear seat", "Removed", "2012-05-01")

  saved = tab.stored(:unsent, "job")
  begin_entry(tab, "Rear saet", "Removed", "2013-05-01")
  tab.type(role(:field, "Reference"), "WO 9")
  tab.click("Save")
  expect tab.texts(role(:alert))
    == ["Only a listed item can be removed. Pick a listed item, or list it first."]
  expect ["Item", "Date", "Reference"].map(field => tab.value(role(:field, field)))
    == ["Rear saet", "2013-05-01", "WO 9"]
  expect tab.stored(:unsent, "job") == saved
  tab.click("Cancel")
  tab.click("Weighings")
  expect unexplained(tab) == ["+34.00 lb", "+2,930.00 lb·in"]

  log_new_item(tab, "Oxygen", "14", "95", "2014-05-01")
  tab.click("Equipment")
  expect rows(tab, "Equipment list")
    == ["Rear seat | 20.00 | 80.00 | Not aboard", "Oxygen | 14.00 | 95.00 | Aboard"]
  tab.click("Weighings")
  expect unexplained(tab) == ["+20.00 lb", "+1,600.00 lb·in"]
}

test "figures don't get an unlisted name removed, and are kept for its installation" {
  tab = open_weighed_job()
  begin_entry(tab, "Loran", "Installed", "2011-01-01")
  tab.type("Weight", "4.5")
  tab.type("Arm", "15")
  tab.type(role(:field, "Change"), "Removed")
  tab.click("Save")
  expect tab.has_text(role(:alert), "list it first")

  tab.type(role(:field, "Change"), "Installed")
  tab.click("Save")
  expect rows(tab, "Logbook") == ["2011-01-01 | Installed | Loran | +4.50 | 15.00 | +67.50"]
}

test "the installation of something new adds its weight to the records" {
  tab = open_weighed_job()
  log_new_item(tab, "Oxygen", "10", "95", "2011-01-01")
  expect rows(tab, "Logbook") == ["2011-01-01 | Installed | Oxygen | +10.00 | 95.00 | +950.00"]
  tab.click("Weighings")
  expect unexplained(tab) == ["+4.00 lb", "+380.00 lb·in"]

  // The figures in that form are the ones that it was first listed with.
  edit_item(tab, "Oxygen", [("Weight", "14")])
  tab.click("Worksheet")
  expect rows(tab, "Reconciliation")[1]
    == "Installed: Oxygen 2011-01-01 First listed as 10.00 lb at 95.00 in | +14.00 | 95.00 | +1,330.00"
}

test "a second removal can't be slipped in by spacing the name differently" {
  tab = open_weighed_job()
  add_item(tab, "Rear seat", "20", "80", was_aboard: true)
  for name in ["Rear seat", "Rear  seat"] { log_change(tab, name, "Removed", "2012-05-01") }

  expect tab.has_text(role(:alert), "can't be removed again")
}

test "a second removal can't be slipped in by a phone's apostrophe, or a space left out" {
  (listed, retyped) = each(("Pilot's seat", "Pilot’s seat"), ("Com 1", "COM1"))
  tab = open_weighed_job()
  add_item(tab, listed, "20", "80", was_aboard: true)
  for name in [listed, retyped] {
    begin_entry(tab, name, "Removed", "2012-05-01")
    if tab.is_visible(role(:field, "Weight")) {
      tab.type("Weight", "20")
      tab.type("Arm", "80")
    }

    tab.click("Save")
  }

  expect rows(tab, "Logbook").size == 1
  expect tab.has_text(role(:alert), "can't be removed again")
}

test "an entry from outside the two weighings is never counted" {
  tab = open_with_seat_removed()
  log_change(tab, "seat", "Installed", "2020-01-02")
  tab.click("Cancel")
  expect rows(tab, "Logbook").size == 1

  tab.click("Weighings")
  enter(tab, "Last weighed on", "2015-01-01")
  expect unexplained(tab) == []
  expect tab.is_visible(
    "The logbook entry of 2012-05-01 for “Seat” isn't between the two weighings."
  )
}

const same_day = "Same day as the last weighing; counted as after it"

test "an entry on the day of the last weighing counts, and both forms and its line say so" {
  tab = open_weighed_job()
  begin_entry(tab, "Oxygen", "Installed", "2010-01-02")
  expect not tab.is_visible(same_day)
  tab.type(role(:field, "Date"), "2010-01-01")
  expect tab.is_visible(same_day)
  tab.type("Weight", "14")
  tab.type("Arm", "95")
  tab.click("Save")
  tab.click("Worksheet")
  expect rows(tab, "Reconciliation")[1]
    == "Installed: Oxygen 2010-01-01 {same_day} | +14.00 | 95.00 | +1,330.00"
  expect tab.has_text(css(".outcome"), "Nothing is left unexplained.")

  tab.click(role(:tab, "Logbook"))
  tab.click("Edit Oxygen, installed 2010-01-01")
  expect tab.is_visible(same_day)
  tab.type(role(:field, "Date"), "2010-01-02")
  expect not tab.is_visible(same_day)
  tab.click("Save")
  tab.click("Worksheet")
  expect rows(tab, "Reconciliation")[1]
    == "Installed: Oxygen 2010-01-02 | +14.00 | 95.00 | +1,330.00"
}

const same_day_as_today = "Same day as today's weighing; counted as before it"

test "an entry on either weighing's day is warned of in both forms and its line, and counted once" {
  cases: List<(Text, Text, List<Text>)> = [
    ("2010-01-01", "2020-01-01", [same_day_as_today]),
    ("2010-01-01", "2019-12-31", []),
    ("2010-01-01", "2010-01-01", [same_day]),
    ("2020-01-01", "2020-01-01", [same_day, same_day_as_today]),
  ]
  (last_weighed, date, warnings) = each(cases)
  tab = open_weighed_job()
  enter(tab, "Last weighed on", last_weighed)
  add_item(tab, "Oxygen", "14", "95")
  begin_entry(tab, "Oxygen", "Installed", date)
  expect tab.texts(css("dialog .warning")) == warnings
  tab.click("Save")
  tab.click("Edit Oxygen, installed {date}")
  expect tab.texts(css("dialog .warning")) == warnings
  tab.click("Cancel")

  tab.click("Worksheet")
  count = if warnings.is_empty() { "" } else { " 1 entry is dated the day of a weighing." }
  expect tab.texts(css(".caution")) == warnings
  expect tab.texts(css(".outcome"))
    == ["The records agree with the scales. Nothing is left unexplained.{count}"]
}

test "two blank dates aren't the same day" {
  tab = open_blank_job()
  enter(tab, "Weighed on", "")
  tab.click(role(:tab, "Logbook"))
  tab.click("Add entry")
  expect not tab.is_visible(same_day) and not tab.is_visible(same_day_as_today)
}

test "an item is picked by typing part of its name, and the form says where it stands" {
  tab = open_with_seat_removed()
  tab.click("Add entry")
  tab.type(role(:field, "Item"), "ea")
  tab.click(role(:option, "Seat"))
  expect tab.is_visible("20.00 lb at 80.00 in, and not aboard on paper.")
}

// How many entries the logbook has, and what's then unexplained.
fn logbook_state(tab: BrowserTab) -> (Int, List<Text>) {
  tab.click(role(:tab, "Logbook"))
  entry_count = tab.count(css(`[aria-label^="Edit "]`))
  tab.click(role(:tab, "Weighings"))
  (entry_count, unexplained(tab))
}

test "an item's entries fix whether it was aboard, and are deleted and brought back with it" {
  tab = open_with_seat_removed()
  log_change(tab, "Seat", "Installed", "2013-05-01")
  log_change(tab, "Seat", "Removed", "2014-05-01")
  tab.click("Equipment")
  tab.click("Edit Seat")
  expect tab.is_disabled("It was aboard at the last weighing")
  expect tab.is_visible("That's fixed by 3 logbook entries, which would be deleted with the item.")

  tab.click("Delete")
  expect logbook_state(tab) == (0, ["+14.00 lb", "+1,330.00 lb·in"])
  tab.press("ctrl+z")
  expect logbook_state(tab) == (3, ["+34.00 lb", "+2,930.00 lb·in"])
  tab.press("ctrl+shift+z")
  expect logbook_state(tab) == (0, ["+14.00 lb", "+1,330.00 lb·in"])
}

test "a sorted row's pencil opens that row's entry" {
  tab = open_tab("/")
  tab.click("Logbook")
  tab.click(css("th button", text: "Weight, lb"))
  expect rows(tab, "Logbook")[0].contains(" | −17.80 | ")
  tab.click(css("tbody tr:nth-of-type(1) button"))
  expect tab.texts(css("dialog h2")) == ["Removed: Wheel fairings"]
  expect tab.value(role(:field, "Date")) == "2007-11-02" and tab.is_disabled("Delete")
}
