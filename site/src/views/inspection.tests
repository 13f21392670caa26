import test_tabs { BrowserTab, css, open_tab, role }
import ../steps {
  add_item, enter, enter_all, last_tolerance, open_fueled_job, open_mystery, open_weighed_job, rows,
  set_fuel_tolerance, unexplained, verdict_shown,
}

with test_tabs

fn suspects(tab: BrowserTab) -> List<Text> { tab.texts(css(".suggestion strong")) }

test "only what fits both the weight and the balance is suggested" {
  tab = open_mystery()
  expect verdict_shown(tab) == [
    "14.00 lb gained, and unexplained",
    "It balances at 95.00 in, or anywhere from 84.70 to 110.91 in allowing for the scales.",
  ]
  expect tab.texts(css(".advice")) == ["2 explanations fit both the weight and the balance."]
  expect suspects(tab) == ["Oxygen", "Old seat", "New seat"]
  expect tab.texts(css(".suggestion li small")) == [
    "Installed? +13.30 lb at 100.00 in",
    "Removed? −20.00 lb at 78.00 in",
    "Installed? +35.00 lb at 84.00 in",
  ]
  expect tab.texts(css(".suggestion header small"))
    == ["Leaves +0.70 lb and 0.00 lb·in", "Leaves −1.00 lb and −50.00 lb·in"]
  expect tab.texts(css(".gauge"))[..2] == ["Nose +0.60 of ±1.00 lb", "Mains +0.10 of ±2.00 lb"]
  expect tab.count(css(`.needle[style*="80%"]`)) == 1
}

test "a confirmed item keeps its listed weight, and the rest stays unexplained" {
  tab = open_mystery()
  tab.click("Confirm Oxygen")
  expect unexplained(tab) == ["+0.70 lb", "0.00 lb·in"]
  expect verdict_shown(tab) == [
    "The findings account for the difference",
    "+0.70 lb and 0.00 lb·in remain unexplained, which is within the scales' tolerance.",
  ]
  expect tab.texts(css(".findings small")) == ["Found aboard: +13.30 lb at 100.00 in"]
  expect suspects(tab) == []

  tab.click("Review the worksheet")
  expect tab.has_text(css(".outcome"), "+0.70 lb and 0.00 lb·in remain unexplained")
}

test "confirming half of a swap leaves the other half to find" {
  tab = open_mystery()
  tab.click("Confirm New seat")
  expect verdict_shown(tab)[0] == "21.00 lb lost, and unexplained"
  expect suspects(tab) == ["Old seat"]
  tab.click("Confirm Old seat")
  expect tab.texts(css(".findings small"))
    == ["Found missing: −20.00 lb at 78.00 in", "Found aboard: +35.00 lb at 84.00 in"]
  expect unexplained(tab) == ["−1.00 lb", "−50.00 lb·in"]
}

test "ruling everything out explains nothing, and an item can be reopened" {
  tab = open_mystery()
  tab.click("Rule out Oxygen")
  tab.click("Rule out Old seat")
  expect tab.has_text(css(".advice"), "No one, two or three")
  expect unexplained(tab) == ["+14.00 lb", "+1,330.00 lb·in"]
  tab.click("Reopen Oxygen")
  expect suspects(tab) == ["Oxygen"]
}

test "better scales drop a suggestion that no longer fits" {
  tab = open_mystery()
  tab.click("Weighings")
  enter(tab, "Tolerance per scale, ±", "0.59")
  tab.click(role(:tab, "Inspection"))
  expect suspects(tab) == ["Old seat", "New seat"]
}

test "the last weighing's tolerance brings back the true explanation, which rounding had lost" {
  tab = open_tab("/")
  tab.click("Weighings")
  enter(tab, "Center of gravity", "38.95")
  tab.click(role(:tab, "Inspection"))
  expect tab.has_text(css(".advice"), "3 explanations fit")
  expect unexplained(tab) == ["+19.00 lb", "+2,649.25 lb·in"]

  tab.click("Weighings")
  enter(tab, last_tolerance, "1")
  tab.click(role(:tab, "Inspection"))
  expect tab.has_text(css(".advice"), "16 explanations fit")
  expect verdict_shown(tab)[1].contains("from 119.72 to 171.37 in")
  expect unexplained(tab) == ["+19.00 lb", "+2,649.25 lb·in"]

  for _ in 0..3 { tab.click("Show more") }
  offered = List.filled_by(16, i => tab.texts(css("[aria-label=\"Explanation {i + 1}\"] strong")))
  expect offered.has(["ADF receiver", "Extended baggage floor", "Oxygen bottle"])
}

test "a suggestion may use up both tolerances, and no more" {
  tab = open_weighed_job()
  add_item(tab, "Kit A", "14", "102.5")
  add_item(tab, "Kit B", "14", "102.51")
  tab.click(role(:tab, "Inspection"))
  expect suspects(tab) == []

  tab.click("Weighings")
  enter(tab, last_tolerance, "0.5")
  tab.click(role(:tab, "Inspection"))
  expect suspects(tab) == ["Kit A"]
  expect tab.texts(css(".gauge")) == ["Nose +1.50 of ±1.50 lb", "Mains −1.50 of ±3.00 lb"]
  expect tab.count(css(`.needle[style*="100%"]`)) == 1
    and tab.count(css(`.needle[style*="25%"]`)) == 1
  expect verdict_shown(tab)[1].contains("from 80.81 to 122.64 in")
}

test "perfect scales take only an exact fit" {
  tab = open_mystery()
  add_item(tab, "Raft", "14", "95")
  tab.click("Weighings")
  enter(tab, "Tolerance per scale, ±", "0")
  tab.click(role(:tab, "Inspection"))
  expect suspects(tab) == ["Raft"]
  expect tab.texts(css(".gauge")) == ["Nose 0.00 of ±0.00 lb", "Mains 0.00 of ±0.00 lb"]
}

// The example's Loran was aboard at the last weighing, and the logbook has removed it since.
test "confirming an item that the logbook has removed puts it back, and doesn't remove it again" {
  tab = open_tab("/")
  tab.click("Confirm Loran receiver")
  expect tab.texts(css(".findings small")) == ["Found aboard: +4.30 lb at 14.00 in"]
  tab.click("Worksheet")
  expect rows(tab, "Reconciliation").filter(row => row.contains("Loran")) == [
    "Removed: Loran receiver 2003-08-19 · WO 2281 | −4.30 | 14.00 | −60.20",
    "Installed: Loran receiver Not in the logbook; confirmed by inspection | +4.30 | 14.00 | +60.20",
  ]
}

test "ruling out an item that the logbook has removed leaves it out" {
  tab = open_tab("/")
  tab.click("Rule out Loran receiver")
  expect unexplained(tab) == ["+19.00 lb", "+2,719.85 lb·in"]
  tab.click("Worksheet")
  expect tab.texts(css(".ruled-out li")) == ["Loran receiver isn't aboard."]
}

test "a long list is counted in full, and shown a few at a time" {
  tab = open_weighed_job()
  add_item(tab, "Tank", "10", "95")
  for number in 1..=6 { add_item(tab, "Pump {number}", "3.5", "95") }
  tab.click(role(:tab, "Inspection"))
  expect tab.texts(css(".advice"))
    == ["6 explanations fit both the weight and the balance. Check Tank first: it's in 6 of them."]
  expect tab.count(css(".suggestion")) == 5
  tab.click("Worksheet")
  expect tab.has_text(css(".outcome"), " 6 explanations await inspection.")
  tab.click(role(:tab, "Inspection"))
  tab.click("Show more")
  expect tab.count(css(".suggestion")) == 6
}

test "only an item of the first explanation is named to check first" {
  tab = open_weighed_job()
  add_item(tab, "Oxygen", "14", "95")
  add_item(tab, "Floor", "10", "100")
  add_item(tab, "Tool kit", "4", "80")
  add_item(tab, "Spares", "4", "85")
  tab.click(role(:tab, "Inspection"))
  expect tab.texts(css(".advice")) == ["3 explanations fit both the weight and the balance."]
  expect suspects(tab)[0] == "Oxygen"

  tab.click("Rule out Oxygen")
  expect tab.texts(css(".advice"))
    == ["2 explanations fit both the weight and the balance. Check Floor first: it's in 2 of them."]
}

test "a double click rules out only the item that was pointed at" {
  tab = open_mystery()
  pointed_at = tab.bounding_box("Rule out Oxygen")
  tab.double_click("Rule out Oxygen")
  expect tab.bounding_box("Rule out Old seat").overlaps(pointed_at)
  expect tab.texts(css(".findings strong")) == ["Oxygen"]
}

test "the summary keeps what was logged apart from what was found" {
  tab = open_tab("/")
  tab.click("Confirm ADF receiver")
  expect tab.texts(css(".totals dd")) == [
    "1,418.00 lb", "CG 40.96 in", "1,399.00 lb", "CG 39.58 in", "−6.90 lb", "−103.50 lb·in",
    "+25.90 lb", "+2,823.35 lb·in",
  ]
}

fn fuel_needed(tab: BrowserTab) -> List<Text> { tab.texts(css(".fuel-needed")) }

test "a suggestion may use up the fuel's tolerance, but only at the fuel's arm" {
  tab = open_fueled_job()
  add_item(tab, "Kit A", "9", "122")
  add_item(tab, "Kit B", "15.25", "100")
  add_item(tab, "Kit C", "18", "84")
  tab.click(role(:tab, "Inspection"))
  expect suspects(tab) == []

  set_fuel_tolerance(tab, "2.53")
  expect suspects(tab) == ["Kit C"] and fuel_needed(tab) == ["Needs 1.47 lb less fuel than stated"]
  expect tab.texts(css(".suggestion header small")) == ["Leaves −4.00 lb and −182.00 lb·in"]
  expect tab.texts(css(".gauge")) == ["Nose −0.53 of ±1.00 lb", "Mains −2.00 of ±2.00 lb"]

  set_fuel_tolerance(tab, "2.54")
  expect suspects(tab) == ["Kit C", "Kit A"]
  expect fuel_needed(tab)[1] == "Needs 2.54 lb more fuel than stated"
  expect tab.texts(css(".gauge"))[2..] == ["Nose +0.46 of ±1.00 lb", "Mains +2.00 of ±2.00 lb"]

  add_item(tab, "Oxygen", "14", "95")
  set_fuel_tolerance(tab, "11")
  expect suspects(tab) == ["Oxygen", "Kit C", "Kit A"] and fuel_needed(tab).size == 2
}

test "the fuel's tolerance brings back the true explanation, which fuller tanks had lost" {
  tab = open_tab("/")
  tab.click("Weighings")
  enter_all(tab, [
    ("Nose reading", "416"),
    ("Left main reading", "629"),
    ("Right main reading", "624"),
    ("Usable fuel", "40"),
    ("Weight per gallon", "6"),
    ("Fuel arm", "48"),
  ])

  tab.click(role(:tab, "Inspection"))
  expect unexplained(tab) == ["+22.00 lb", "+2,872.45 lb·in"]
  expect tab.texts(css(".advice"))[0].starts_with("2 explanations fit")

  set_fuel_tolerance(tab, "3")
  expect tab.texts(css(".advice")) == [
    "7 explanations fit both the weight and the balance. Check Oxygen bottle first: it's in 4 of them.",
  ]

  tab.click("Show more")
  expect tab.texts(css(`[aria-label="Explanation 1"] :is(strong, .fuel-needed)`))
    == ["HF radio and coupler", "Oxygen bottle", "Needs 2.77 lb less fuel than stated"]
  expect tab.texts(css(`[aria-label="Explanation 7"] :is(strong, .fuel-needed)`)) == [
    "ADF receiver",
    "Extended baggage floor",
    "Oxygen bottle",
    "Needs 2.32 lb more fuel than stated",
  ]
}
