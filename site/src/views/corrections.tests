import test_tabs { BrowserTab, css, open_tab, role }
import ../steps {
  add_correction, add_item, choose_file, edit_item, enter, fuel_tolerance, log_new_item,
  open_corrected_job, open_elsewhere, open_fueled_job, open_weighed_job, paste_list, rows,
  unexplained,
}

with test_tabs

test "the fuel is deducted, and the worksheet shows the way from the scales to Empty today" {
  tab = open_fueled_job()
  expect tab.texts(css(".totals > :first-child > *"))
    == ["Empty today", "1,014.00 lb", "CG 41.15 in"]
  expect unexplained(tab) == ["+14.00 lb", "+1,330.00 lb·in"]

  tab.reload()
  tab.click("Worksheet")
  expect rows(tab, "Scale readings")[3..] == [
    "On the scales | 1,254.00 | 42.08 | 52,770.00",
    "Usable fuel 40.00 gal at 6.00 lb per gallon, ±0.00 lb | −240.00 | 46.00 | −11,040.00",
    "Empty today | 1,014.00 | 41.15 | 41,730.00",
  ]
  expect rows(tab, "Reconciliation")[2..] == [
    "Unexplained | +14.00 | 95.00 | +1,330.00",
    "Empty today 2020-01-01 | 1,014.00 | 41.15 | 41,730.00",
  ]
  expect tab.has_text(css(".outcome"), "Today's weighing was corrected by −240.00 lb.")
}

test "the fuel's rounded weight is what counts, and it's in liters with kilograms" {
  tab = open_fueled_job()
  enter(tab, "Usable fuel", "35")
  enter(tab, "Weight per gallon", "5.975")
  enter(tab, fuel_tolerance, "2.5")
  expect unexplained(tab) == ["+44.87 lb", "+2,750.02 lb·in"]

  tab.type("Units", "Kilograms and centimeters")
  expect tab.value("Weight per liter") == "5.975"
  add_correction(tab, "Oil", "15", "-20", direction: "Added")
  tab.click("Worksheet")
  expect rows(tab, "Scale readings")[4..6] == [
    "Usable fuel 35.00 L at 5.975 kg per liter, ±2.50 kg | −209.13 | 46.00 | −9,619.98",
    "Added: Oil | +15.00 | −20.00 | −300.00",
  ]
  expect tab.has_text(css(".outcome"), "corrected by −194.13 kg.")
  expect tab.has_text(css(".paper footer"), "is rounded. So is the fuel's weight")
}

test "with no quantity there's no Empty today, and Undo brings the fuel back" {
  tab = open_fueled_job()
  enter(tab, fuel_tolerance, "300")
  enter(tab, "Usable fuel", each("", "0"))
  expect unexplained(tab) == ["+254.00 lb", "+12,370.00 lb·in"]
  expect tab.texts(css(".totals dt"))[0] == "On the scales"
  expect tab.texts(css(".verdict h2")) == ["254.00 lb gained, and unexplained"]

  tab.click("Worksheet")
  expect rows(tab, "Scale readings").size == 3
  expect not tab.has_text(css(".paper"), "Empty today")
    and not tab.has_text(css(".paper"), "corrected by")
  for _ in 0..2 { tab.click("Undo") }
  expect tab.has_text(css(".outcome"), "corrected by −240.00 lb")
}

// A field of the fueled job, what's typed in it, and why the job is then not compared.
const fuel_entries: List<(Text, Text, List<Text>)> = [
  ("Fuel arm", "", ["Enter the fuel arm."]),
  ("Weight per gallon", "", ["Enter the fuel's weight per gallon, which can't be zero."]),
  ("Weight per gallon", "0", ["Enter the fuel's weight per gallon, which can't be zero."]),
  (fuel_tolerance, "240.01", ["The fuel weighs less than its tolerance."]),
  (fuel_tolerance, "240", []),
  ("Usable fuel", "16666.67", ["The fuel weighs over 100,000 lb."]),
  ("Usable fuel", "90000000000000000", ["The fuel weighs over 100,000 lb."]),
  ("Usable fuel", "209", ["“Empty today” isn't above zero. Check the fuel and the corrections."]),
  ("Usable fuel", "208.99", []),
]

test "fuel that's incomplete or impossible isn't compared, and the page says why" {
  (field, text, reasons) = each(fuel_entries)
  tab = open_fueled_job()
  enter(tab, field, text)
  expect tab.texts(css(".problems li")) == reasons
  expect unexplained(tab).is_empty() != reasons.is_empty()
}

test "corrections are applied, and come back after a reload and from a file" {
  tab = open_corrected_job()
  expect rows(tab, "Other corrections")
    == ["Deducted: Tow bar | −4.00 | 110.00", "Added: Oil | +15.00 | −20.00"]

  tab.reload()
  reviewer = open_elsewhere(tab)
  for reader in [tab, reviewer] {
    expect unexplained(reader) == ["+25.00 lb", "+590.00 lb·in"]
    reader.click("Worksheet")
    expect rows(reader, "Scale readings").last() == "Empty today | 1,025.00 | 39.99 | 40,990.00"
    expect reader.has_text(css(".outcome"), "Today's weighing was corrected by +11.00 lb.")
  }
}

test "a deleted correction stops counting, and Undo brings it back" {
  tab = open_corrected_job()
  tab.click("Edit Tow bar")
  tab.click("Delete")
  expect unexplained(tab) == ["+29.00 lb", "+1,030.00 lb·in"]
  tab.click("Undo")
  expect unexplained(tab) == ["+25.00 lb", "+590.00 lb·in"]
}

test "a correction's form opens with its figures, and an edit keeps its place" {
  tab = open_corrected_job()
  tab.click("Edit Oil")
  tab.type("Name", "Engine oil")
  tab.click("Save")
  tab.click("Edit Tow bar")
  tab.type("Arm", "100")
  tab.type("Deducted or added", "Added")
  tab.click("Save")
  expect rows(tab, "Other corrections")
    == ["Added: Tow bar | +4.00 | 100.00", "Added: Engine oil | +15.00 | −20.00"]
  expect unexplained(tab) == ["+33.00 lb", "+1,430.00 lb·in"]
}

test "a long list of corrections has pages, and a row on a later one opens its own correction" {
  tab = open_weighed_job()
  for number in 1..=26 { add_correction(tab, "Rag {number}", "0.5", "{number}") }
  expect unexplained(tab)[0] == "+1.00 lb"
  tab.click("Next page")
  tab.click("Edit Rag 26")
  expect tab.value("Arm") == "26.00"
}

fn open_seat_and_tow_bar() -> BrowserTab {
  tab = open_weighed_job()
  add_item(tab, "Rear seat", "20", "80", was_aboard: true)
  add_correction(tab, "Tow bar", "4", "110")
  tab
}

type Clash = with_item | with_correction | by_renaming | by_pasting | by_logging

test "a name that would count twice is refused however it's entered, and changes nothing" {
  tab = open_seat_and_tow_bar()
  saved = tab.stored(:unsent, "job")
  match each(Clash.all) {
    :with_item => add_correction(tab, "REAR SEAT", "20", "80")
    :with_correction => add_correction(tab, "tow bar", "4", "110")
    :by_renaming => edit_item(tab, "Rear seat", [("Name", "Tow bar")])
    :by_pasting => paste_list(tab, "Towbar, 4, 110, no")
    :by_logging => log_new_item(tab, "Tow bar", "4", "110", "2015-01-01")
  }

  expect tab.has_text(role(:alert), "would count twice")
  expect tab.stored(:unsent, "job") == saved
}

// Reads the form's refusal, and closes it.
fn refusal(tab: BrowserTab) -> List<Text> {
  shown = tab.texts(role(:alert))
  tab.click("Cancel")
  shown
}

const is_listed = "is already listed. If this is another one, add its place or serial number."
const is_an_item = "is on the equipment list, and would count twice as a correction."
const is_a_correction = "is already a correction to today's weighing, and would count twice."

test "a refusal puts one pair of quotes around a name that has a space" {
  tab = open_seat_and_tow_bar()
  add_item(tab, "rear seat", "20", "80")
  expect refusal(tab) == ["“rear seat” {is_listed}"]
  add_correction(tab, "REAR SEAT", "20", "80")
  expect refusal(tab) == ["“REAR SEAT” {is_an_item}"]
  paste_list(tab, "tow bar, 4, 110, no")
  expect refusal(tab) == ["Nothing was added. Row 1: “tow bar” {is_a_correction}"]
  log_new_item(tab, "tow bar", "4", "110", "2015-01-01")
  expect refusal(tab) == ["“tow bar” {is_a_correction}"]
}

test "a refusal shows a name as it was typed, whatever is in it" {
  names: List<Text> = [`6" wheel`, `Nav\com`, "Siège", "Pilot’s", "A&B<i>", "Antenna".repeat(60)]
  name = each(names)
  tab = open_tab("/")
  add_item(tab, name, "1", "10")
  add_item(tab, name, "1", "10")
  expect refusal(tab) == ["“{name}” {is_listed}"]
  add_correction(tab, name, "1", "10")
  expect refusal(tab) == ["“{name}” {is_an_item}"]
  paste_list(tab, "{name}, 1, 10, no")
  expect refusal(tab) == ["Nothing was added. Row 1: “{name}” {is_listed}"]
}

test "a file that has a correction under an item's name opens, and is compared once it's mended" {
  saved = open_seat_and_tow_bar().stored(:unsent, "job") else panic("every change is saved")
  tab = open_tab("/", browser: "office")
  choose_file(tab, saved.replace("Tow bar", "REAR SEAT"))
  expect unexplained(tab) == []
    and tab.texts(css(".problems li")) == [
      "The correction “REAR SEAT” shares its name with another, or with a listed item. Delete one, or give it a name of its own.",
    ]

  tab.click("Edit REAR SEAT")
  tab.type("Name", "Tow bar")
  tab.click("Save")
  expect unexplained(tab) == ["+10.00 lb", "+890.00 lb·in"]
}
