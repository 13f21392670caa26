import test_tabs { BrowserTab, css, open_tab, role }
import time { Date }
import ../examples
import ../rules/correction { Correction }
import ../rules/history { Entry }
import ../rules/job { Job }
import ../steps {
  add_correction, add_item, choose_file, edit_item, enter, enter_all, last_tolerance, log_change,
  log_new_item, open_blank_job, open_elsewhere, open_mystery, open_saved, open_weighed_job,
  paper_widths, paste_list, print_on, rows,
}

with test_tabs

test "the worksheet runs from the last weighing to the scales, line by line" {
  tab = open_saved(examples.tail_heavy_taildragger())
  tab.click("Confirm Battery, on the firewall")
  tab.click("Confirm Battery, behind the baggage")
  enter(tab, "Note on Battery, on the firewall", "Empty tray")
  tab.click("Worksheet")
  expect tab.is_visible("Scale readings, each ±0.50 lb")
  expect tab.count(css(".outcome.settled")) == 1
  expect rows(tab, "Scale readings") == [
    "Tail Read 92.00, less 21.00 tare | 71.00 | 200.00 | 14,200.00",
    "Left main Read 498.00, less 0.00 tare | 498.00 | 2.50 | 1,245.00",
    "Right main Read 501.50, less 0.00 tare | 501.50 | 2.50 | 1,253.75",
  ]
  unlogged = "Not in the logbook; confirmed by inspection"
  expect rows(tab, "Reconciliation") == [
    "Last weighing 2004-03-22 | 1,046.00 | 13.40 | 14,016.40",
    "Removed: Standard tires 2009-05-30 · Form 337 | −18.00 | 2.50 | −45.00",
    "Installed: Tundra tires 2009-05-30 · Form 337 | +46.00 | 2.50 | +115.00",
    "Removed: Generator 2015-02-11 · WO 118 | −11.00 | −46.00 | +506.00",
    "Installed: Alternator 2015-02-11 · WO 118 | +6.50 | −46.00 | −299.00",
    "On paper today | 1,069.50 | 13.36 | 14,293.40",
    "Removed: Battery, on the firewall {unlogged} · Empty tray | −22.00 | −24.00 | +528.00",
    "Installed: Battery, behind the baggage {unlogged} | +22.60 | 84.00 | +1,898.40",
    "Unexplained | +0.40 | −52.63 | −21.05",
    "On the scales 2026-09-17 | 1,070.50 | 15.60 | 16,698.75",
  ]
  expect tab.count(css(".ruled-out li")) == 0
}

test "corrections that cancel out are still shown, in the order entered" {
  var corrected = examples.tail_heavy_taildragger()
  corrected.equipment.add_correction(Correction {
    name: "Tow bar",
    weight: 4,
    arm: 110,
    direction: :deducted,
  })

  corrected.equipment.add_correction(Correction {
    name: "Oil",
    weight: 4,
    arm: -20,
    direction: :added,
  })

  tab = open_saved(corrected)
  expect tab.texts(css(".totals > :first-child > *"))
    == ["Empty today", "1,070.50 lb", "CG 15.11 in"]

  tab.click("Worksheet")
  expect rows(tab, "Scale readings")[3..] == [
    "On the scales | 1,070.50 | 15.60 | 16,698.75",
    "Deducted: Tow bar | −4.00 | 110.00 | −440.00",
    "Added: Oil | +4.00 | −20.00 | −80.00",
    "Empty today | 1,070.50 | 15.11 | 16,178.75",
  ]
  expect rows(tab, "Reconciliation").last()
    == "Empty today 2026-09-17 | 1,070.50 | 15.11 | 16,178.75"
  expect tab.has_text(css(".outcome"), " Today's weighing was corrected by 0.00 lb.")
}

test "the worksheet states each tolerance and their sum, or that the last weighing is exact" {
  tab = open_saved(examples.heavy_four_seater())
  for (typed, stated) in [
    ("1", "Tolerance per scale, in lb: ±0.50 today, ±1.00 then and ±1.50 together."),
    ("0", "The last weighing is taken as exact."),
    ("", "The last weighing is taken as exact."),
  ] {
    tab.click("Weighings")
    enter(tab, last_tolerance, typed)
    tab.reload()
    tab.click("Worksheet")
    expect tab.texts(css(".tolerances")) == [stated]
    expect tab.is_visible("Scale readings, each ±0.50 lb")
  }
}

test "a reviewer sees what was ruled out, what's still open, and who says so" {
  tab = open_mystery()
  tab.click("Rule out Oxygen")
  enter(tab, "Note on Oxygen", "No brackets.")
  tab.click("Worksheet")
  tab.type("Remarks", "Repainted in 2015.")
  enter(tab, "Prepared by", "R. Okafor")
  expect tab.texts(css(".ruled-out li, .remarks, .signature strong"))
    == ["Oxygen isn't aboard. No brackets.", "Repainted in 2015.", "R. Okafor"]
  expect tab.has_text(css(".outcome"), " 1 explanation awaits inspection.")
  expect tab.count(css(".outcome.settled")) == 0
  expect rows(tab, "Reconciliation")[2] == "Unexplained | +14.00 | 95.00 | +1,330.00"
}

test "an item that was edited to match the gap says so, here and elsewhere, until it's edited back" {
  tab = open_weighed_job()
  add_item(tab, "Heater", "9", "10")
  edit_item(tab, "Heater", [("Weight", "12")])
  edit_item(tab, "Heater", [("Name", "Oxygen"), ("Weight", "14"), ("Arm", "95")])
  tab.click(role(:tab, "Inspection"))
  tab.click("Confirm Oxygen")
  tab.reload()
  reviewer = open_elsewhere(tab)

  line = "Installed: Oxygen Not in the logbook; confirmed by inspection"
  for reader in [tab, reviewer] {
    reader.click("Worksheet")
    expect rows(reader, "Reconciliation")[2]
      == "{line} First listed as 9.00 lb at 10.00 in | +14.00 | 95.00 | +1,330.00"
    expect reader.has_text(
      css(".outcome"),
      "Nothing is left unexplained. Figures were changed for 1 item.",
    )
  }

  edit_item(tab, "Oxygen", [("Weight", "9"), ("Arm", "10")])
  tab.click("Worksheet")
  expect rows(tab, "Reconciliation")[2..4]
    == ["{line} | +9.00 | 10.00 | +90.00", "Unexplained | +5.00 | 248.00 | +1,240.00"]
  expect not tab.has_text(css(".outcome"), "Figures were changed")
}

test "each of a changed item's lines says so, and the outcome counts the items that have one" {
  tab = open_saved(examples.heavy_four_seater())
  edit_item(tab, "Wheel fairings", [("Arm", "47.11"), ("On inspection", "It isn't aboard")])
  edit_item(tab, "Original starter", [("Weight", "17")])
  edit_item(tab, "GPS navigator", [("Name", "GPS")])
  edit_item(tab, "Battery", [("Weight", "30"), ("On inspection", "It's aboard")])
  edit_item(tab, "Vacuum pump", [("Weight", "4")])
  tab.click("Worksheet")
  fairings: Text = "First listed as 17.80 lb at 47.10 in"
  expect tab.texts(css(".caution"))
    == [fairings, fairings, "First listed as 17.20 lb at −30.00 in", fairings]
  expect tab.has_text(css(".outcome"), "Figures were changed for 2 items.")
}

test "a pasted item remembers its first figures too" {
  tab = open_weighed_job()
  paste_list(tab, "Heater, 9, 10, no")
  edit_item(tab, "Heater", [("Weight", "14"), ("On inspection", "It's aboard")])
  tab.click("Worksheet")
  expect tab.texts(css(".caution")) == ["First listed as 9.00 lb at 10.00 in"]
}

// This is how a job was saved before it had a last tolerance or first figures.
const older_job = `{"aircraft":"N1","units":"kilograms_centimeters",`
  + `"last":{"date":"2010-01-01","weight":1000.00,"balance":{"arm":40.40}},`
  + `"fresh":{"date":"2020-01-01","single_arm":-10.00,"main_arm":60.00,"tolerance":1.00,`
  + `"readings":[{"gross":275.00,"tare":2.00},{"gross":372.00},{"gross":369.00}]},`
  + `"equipment":{"items":[{"id":1,"name":"Oxygen","weight":10.00,"arm":95.00,`
  + `"history":{"was_aboard":false,"entries":[]},"sighting":"present","note":""}],"next_id":2},`
  + `"mechanic":"","remarks":""}`

test "an older job opens with no last tolerance or folding, and its figures count as first listed" {
  tab = open_tab("/")
  if each(true, false) { tab.store(:unsent, "job", older_job) } else { choose_file(tab, older_job) }
  tab.click("Worksheet")
  expect tab.is_visible("The last weighing is taken as exact.") and tab.count(css(".caution")) == 0
  expect tab.value("Fold rows up to") == ""
  expect rows(tab, "Reconciliation")[3] == "Unexplained | +4.00 | 95.00 | +380.00"
  expect rows(tab, "Reconciliation")[4] == "On the scales 2020-01-01 | 1,014.00 | 41.15 | 41,730.00"

  edit_item(tab, "Oxygen", [("Weight", "14")])
  tab.click("Worksheet")
  expect tab.texts(css(".caution")) == ["First listed as 10.00 kg at 95.00 cm"]
}

test "the unexplained row shows the smallest remainder, and stays when there's none" {
  (moment, shown) = each(("41729.9999", "+0.0001"), ("41730", "0.00"))
  tab = open_weighed_job()
  enter(tab, "Empty weight", "1014")
  enter(tab, "Moment", moment)
  tab.click("Worksheet")
  expect rows(tab, "Reconciliation")[2] == "Unexplained | 0.00 | None | {shown}"
}

test "what weighs nothing still has its own arm" {
  tab = open_weighed_job()
  enter_all(tab, [
    ("Nose tare", "275"), ("Usable fuel", "0.01"), ("Weight per gallon", "0.001"),
    ("Fuel arm", "46"),
  ])
  add_correction(tab, "Rag", "0", "40")
  log_new_item(tab, "Placard", "0", "20", "2015-03-01")
  expect reconciliation(tab)[1] == "Installed: Placard 2015-03-01 | 0.00 | 20.00 | 0.00"

  readings = rows(tab, "Scale readings")
  expect readings[0] == "Nose Read 275.00, less 275.00 tare | 0.00 | −10.00 | 0.00"
  expect readings[4..6] == [
    "Usable fuel 0.01 gal at 0.001 lb per gallon, ±0.00 lb | 0.00 | 46.00 | 0.00",
    "Deducted: Rag | 0.00 | 40.00 | 0.00",
  ]
}

test "a long logbook is shown whole" {
  var long = examples.tail_heavy_taildragger()
  seat = long.equipment.named("Rear seat")?.id else panic("it's listed")
  date = Date { year: 2020, month: 1, day: 1 }
  for _ in 0..60 {
    long.equipment.record(seat, Entry { date, change: :removed })
    long.equipment.record(seat, Entry { date, change: :installed })
  }

  tab = open_saved(long)
  tab.click("Worksheet")
  expect tab.count(css(`table[aria-label="Reconciliation"] tbody tr`)) == 128
}

test "there's no worksheet until the weighings can be compared" {
  tab = open_blank_job()
  tab.click("Worksheet")
  expect tab.count(css(".paper")) == 0 and tab.is_visible("Enter the scale tolerance.")
}

// A browser prints the sheet as it stands. `set_printing` would take the cursor out of the field.
test "remarks are on the sheet and kept, though the cursor has never left them" {
  tab = open_saved(examples.tail_heavy_taildragger())
  tab.click("Worksheet")
  tab.type("Remarks", "Repainted in 2015.")
  expect tab.texts(css(".remarks")) == ["Repainted in 2015."]

  tab.reload()
  tab.click("Worksheet")
  expect tab.value("Remarks") == "Repainted in 2015."
}

fn open_busy_job() -> BrowserTab {
  tab = open_weighed_job()
  for (name, weight, arm, was_aboard, date) in [
    ("Clock", "0.4", "15", true, "2012-03-01"),
    ("USB port", "0.25", "16", false, "2013-03-01"),
    ("Rear seat", "20", "80", true, "2014-03-01"),
    ("Antenna", "1", "120", false, "2015-03-01"),
    ("ELT", "1.01", "150", false, "2016-03-01"),
  ] {
    add_item(tab, name, weight, arm, was_aboard: was_aboard)
    log_change(tab, name, if was_aboard { "Removed" } else { "Installed" }, date)
  }

  tab
}

fn reconciliation(tab: BrowserTab) -> List<Text> {
  tab.click("Worksheet")
  rows(tab, "Reconciliation")
}

fn folded_up_to(tab: BrowserTab, limit: Str) -> List<Text> {
  tab.click("Worksheet")
  enter(tab, "Fold rows up to", limit)
  rows(tab, "Reconciliation")
}

const not_logged = "Not in the logbook; confirmed by inspection"
const first_row = "Last weighing 2010-01-01 | 1,000.00 | 40.40 | 40,400.00"
const clock_row = "Removed: Clock 2012-03-01 | −0.40 | 15.00 | −6.00"
const port_row = "Installed: USB port 2013-03-01 | +0.25 | 16.00 | +4.00"
const seat_row = "Removed: Rear seat 2014-03-01 | −20.00 | 80.00 | −1,600.00"
const antenna_row = "Installed: Antenna 2015-03-01 | +1.00 | 120.00 | +120.00"
const elt_row = "Installed: ELT 2016-03-01 | +1.01 | 150.00 | +151.50"
const three_changes = "3 changes of up to 1.00 lb | +0.85 | 138.82 | +118.00"
const busy_on_paper = "On paper today | 981.86 | 39.79 | 39,069.50"
const last_row = "On the scales 2020-01-01 | 1,014.00 | 41.15 | 41,730.00"

test "small changes share the row of the last of them, until the limit is cleared" {
  tab = open_busy_job()
  foot: List<Text> = [busy_on_paper, "Unexplained | +32.14 | 82.78 | +2,660.50", last_row]
  unfolded: List<Text> = [clock_row, port_row, seat_row, antenna_row, elt_row]
  expect reconciliation(tab)[1..] == unfolded + foot
  outcome = tab.texts(css(".outcome"))

  cases: List<(Text, List<Text>)> = [
    ("1", [seat_row, three_changes, elt_row]),
    ("0", unfolded),
    ("1.01", [seat_row, "4 changes of up to 1.01 lb | +1.86 | 144.89 | +269.50"]),
    ("", unfolded),
    ("0.4", ["2 changes of up to 0.40 lb | −0.15 | 13.33 | −2.00", seat_row, antenna_row, elt_row]),
    ("0.39", unfolded),
    ("100000", ["5 changes of up to 100,000.00 lb | −18.14 | 73.35 | −1,330.50"]),
  ]
  for (limit, changes) in cases {
    shown = folded_up_to(tab, limit)
    expect shown[0] == first_row and shown[1..] == changes + foot
    expect tab.texts(css(".outcome")) == outcome

    tab.click("Logbook")
    expect rows(tab, "Logbook").size == 5
  }
}

test "small findings are folded apart from the logbook's entries, and are still marked" {
  tab = open_busy_job()
  add_item(tab, "Placard", "0.1", "20", was_aboard: true)
  edit_item(tab, "Placard", [("On inspection", "It isn't aboard")])
  add_item(tab, "Headset hook", "0.3", "50")
  edit_item(tab, "Headset hook", [("On inspection", "It's aboard")])
  expect folded_up_to(tab, "1") == [
    first_row,
    seat_row,
    three_changes,
    elt_row,
    busy_on_paper,
    "2 changes of up to 1.00 lb {not_logged} | +0.20 | 65.00 | +13.00",
    "Unexplained | +31.94 | 82.89 | +2,647.50",
    last_row,
  ]
  expect tab.has_text(css("tr:has(.row-confirmed)"), "2 changes")

  tab.click(role(:tab, "Inspection"))
  tab.click("Reopen Placard")
  expect reconciliation(tab)[5] == "Installed: Headset hook {not_logged} | +0.30 | 50.00 | +15.00"
}

test "changes that cancel out have a moment and no arm, and corrections aren't folded" {
  tab = open_weighed_job()
  add_item(tab, "Old antenna", "0.5", "30", was_aboard: true)
  add_item(tab, "New antenna", "0.5", "130")
  log_change(tab, "Old antenna", "Removed", "2015-03-01")
  log_change(tab, "New antenna", "Installed", "2015-03-01")
  add_correction(tab, "Rag", "0.2", "40")
  add_correction(tab, "Flashlight", "0.8", "40")
  expect folded_up_to(tab, "1")[1..4] == [
    "2 changes of up to 1.00 lb | 0.00 | None | +50.00",
    "On paper today | 1,000.00 | 40.45 | 40,450.00",
    "Unexplained | +13.00 | 95.38 | +1,240.00",
  ]
  expect rows(tab, "Scale readings")[4..6]
    == ["Deducted: Rag | −0.20 | 40.00 | −8.00", "Deducted: Flashlight | −0.80 | 40.00 | −32.00"]
}

test "folding changes no suggestion, and is undone, saved and filed with the job" {
  tab = open_tab("/")
  (suggested, unfolded) = (tab.texts(css(".suggestion")), reconciliation(tab))
  expect not suggested.is_empty() and unfolded.size == 14
  expect unfolded[11] == "On paper today | 1,399.00 | 39.58 | 55,367.75"

  // The Loran receiver is folded with the last three entries.
  expect unfolded[3].starts_with("Removed: Loran receiver")
  four_changes: Text = "4 changes of up to 5.00 lb | −2.70 | −66.61 | +179.85"
  folded = unfolded[..3] + unfolded[4..8] + [four_changes] + unfolded[11..]
  expect folded_up_to(tab, "5") == folded
  tab.click(role(:tab, "Inspection"))
  expect tab.texts(css(".suggestion")) == suggested

  tab.click("Undo")
  expect reconciliation(tab) == unfolded and tab.value("Fold rows up to") == ""
  tab.click("Redo")
  expect reconciliation(tab) == folded

  tab.reload()
  reviewer = open_elsewhere(tab)
  for reader in [tab, reviewer] {
    expect reconciliation(reader) == folded and reader.value("Fold rows up to") == "5.00"
  }
}

test "a small remainder is never folded, with one small finding or with several" {
  tab = open_weighed_job()
  for (name, weight) in [("Oxygen", "13.3"), ("Mask", "0.3")] {
    add_item(tab, name, weight, "95")
    edit_item(tab, name, [("On inspection", "It's aboard")])
  }

  remainder = "Unexplained | +0.40 | 95.00 | +38.00"
  expect folded_up_to(tab, "1")[3..]
    == ["Installed: Mask {not_logged} | +0.30 | 95.00 | +28.50", remainder, last_row]
  expect folded_up_to(tab, "20")[2..] == [
    "2 changes of up to 20.00 lb {not_logged} | +13.60 | 95.00 | +1,292.00",
    remainder,
    last_row,
  ]
}

test "folding hides neither an edited figure nor an entry on the day of the last weighing" {
  tab = open_busy_job()
  edit_item(tab, "Rear seat", [("Weight", "0.9")])
  add_item(tab, "Compass", "0.7", "18")
  log_change(tab, "Compass", "Installed", "2010-01-01")
  expect folded_up_to(tab, "1")[1].starts_with("5 changes of up to 1.00 lb")
  expect tab.texts(css(".caution")) == [
    "Installed: Compass, +0.70 lb at 18.00 in · 2010-01-01 · Same day as the last weighing; counted as after it",
    "Removed: Rear seat, −0.90 lb at 80.00 in · 2014-03-01 · First listed as 20.00 lb at 80.00 in",
  ]
  expect tab.has_text(css(".outcome"), "Figures were changed for 1 item.")
}

test "a folded row that names one of an item's changes names them all, in order and dated" {
  tab = open_weighed_job()
  add_item(tab, "Clock", "0.4", "15", was_aboard: true)
  log_change(tab, "Clock", "Removed", "2010-01-01")
  log_change(tab, "Clock", "Installed", "2012-01-01")
  edit_item(tab, "Clock", [("On inspection", "It isn't aboard")])

  named = "Removed: Clock, −0.40 lb at 15.00 in · 2010-01-01 · Same day as the last weighing; counted as after it"
    + " Installed: Clock, +0.40 lb at 15.00 in · 2012-01-01"
  remainder = "Unexplained | +14.40 | 92.78 | +1,336.00"
  expect folded_up_to(tab, "1")[1..5] == [
    "2 changes of up to 1.00 lb {named} | 0.00 | None | 0.00",
    "On paper today | 1,000.00 | 40.40 | 40,400.00",
    "Removed: Clock {not_logged} | −0.40 | 15.00 | −6.00",
    remainder,
  ]
  expect tab.has_text(css(".outcome"), " 1 entry is dated the day of a weighing.")

  log_change(tab, "Clock", "Removed", "2020-01-01")
  todays = "Removed: Clock, −0.40 lb at 15.00 in · 2020-01-01 · Same day as today's weighing; counted as before it"
  expect reconciliation(tab)[1..4] == [
    "3 changes of up to 1.00 lb {named} {todays} | −0.40 | 15.00 | −6.00",
    "On paper today | 999.60 | 40.41 | 40,394.00",
    remainder,
  ]
  expect tab.has_text(css(".outcome"), " 2 entries are dated the day of a weighing.")
}

test "the limit is a weight in the job's units, and anything else leaves the rows as they were" {
  tab = open_saved(Job { ..examples.heavy_four_seater(), units: :kilograms_centimeters })
  folded = folded_up_to(tab, "5")
  expect folded[7].starts_with("4 changes of up to 5.00 kg")
  for typo in ["1x", "-1", "0.001", "100000.01"] { expect folded_up_to(tab, typo) == folded }
}

test "the largest changes fold exactly, though they all but cancel out" {
  tab = open_weighed_job()
  add_item(tab, "Anvil", "100000", "100000")
  add_item(tab, "Safe", "99999.99", "-99999.99", was_aboard: true)
  log_change(tab, "Anvil", "Installed", "2015-03-01")
  log_change(tab, "Safe", "Removed", "2015-03-01")
  expect folded_up_to(tab, "100000")[1]
    == "2 changes of up to 100,000.00 lb | +0.01 | 1,999,999,800,000.01 | +19,999,998,000.0001"
}

test "a long reference leaves the figures on the paper, and is whole itself" {
  (link, width) = ("Form%20337".repeat(16), each(paper_widths))
  tab = open_tab("/")
  tab.click("Logbook")
  tab.click("Edit Remote ADS-B unit, installed 2019-10-08")
  tab.type(role(:field, "Reference"), link)
  tab.click("Save")
  tab.click("Worksheet")
  print_on(tab, width)
  expect rows(tab, "Reconciliation")[10..] == [
    "Installed: Remote ADS-B unit 2019-10-08 · {link} | +2.90 | 135.00 | +391.50",
    "On paper today | 1,399.00 | 39.58 | 55,367.75",
    "Unexplained | +19.00 | 143.15 | +2,719.85",
    "On the scales 2026-11-03 | 1,418.00 | 40.96 | 58,087.60",
  ]
  expect tab.bounding_boxes(css("td *")).all(box => box.x + box.width <= F64(width))
}
