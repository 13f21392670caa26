// Which verdict the page gives, in what words, and with which arrow.
import test_tabs { BrowserTab, css }
import ./examples
import ./steps {
  add_correction, add_item, edit_item, enter, enter_all, fuel_tolerance, last_tolerance,
  open_fueled_job, open_saved, open_weighed_job, rows, set_fuel_tolerance, unexplained,
  verdict_shown,
}

with test_tabs

const blames_balance = "The weight agrees, but the balance doesn't"
const blames_neither = "The difference is outside the tolerances"

// The headline, and then the label of any arrow.
fn blame(tab: BrowserTab) -> List<Text> { tab.texts(css(".verdict h2, .burden text")) }

test "records that were right all along are said to agree" {
  tab = open_weighed_job()
  enter(tab, "Empty weight", "1014")
  enter(tab, "Moment", "41730")
  expect verdict_shown(tab) == ["The records agree with the scales", "Nothing is left unexplained."]
}

test "a moment that's within the tolerance is still shown, though it has no weight" {
  tab = open_weighed_job()
  enter(tab, "Empty weight", "1014")
  enter(tab, "Moment", "41700")
  expect verdict_shown(tab) == [
    "The records agree with the scales",
    "0.00 lb and +30.00 lb·in remain unexplained, which is within the scales' tolerance.",
  ]
  expect tab.count(css(".verdict.settled")) == 1
}

test "a gap that both tolerances could hide is called agreement, and is still shown in full" {
  (tolerance, agrees) = each(("9.5", true), ("9.49", false))
  tab = open_weighed_job()
  enter(tab, last_tolerance, tolerance)
  expect (verdict_shown(tab)[0] == "The records agree with the scales") == agrees
  tab.click("Worksheet")
  expect tab.has_text(css(".outcome"), "The records agree with the scales") == agrees
  expect rows(tab, "Reconciliation")[2] == "Unexplained | +14.00 | 95.00 | +1,330.00"
}

test "a verdict that's settled by the fuel says so, and leaves the remainder as stated" {
  tab = open_fueled_job()
  add_item(tab, "Kit A", "9", "122")
  set_fuel_tolerance(tab, "6")
  tab.click("Confirm Kit A")
  detail = "+5.00 lb and +232.00 lb·in remain unexplained, which is within the tolerances of the scales and the fuel. Needs 2.54 lb more fuel than stated."
  expect verdict_shown(tab) == ["The findings account for the difference", detail]
  expect unexplained(tab) == ["+5.00 lb", "+232.00 lb·in"]
  expect tab.has_text(css(".advice"), "from their own error and the fuel's")

  tab.click("Review the worksheet")
  expect tab.texts(css(".outcome.settled")) == [
    "The findings account for the difference. {detail} Today's weighing was corrected by −240.00 lb.",
  ]
  expect rows(tab, "Reconciliation")[3] == "Unexplained | +5.00 | 46.40 | +232.00"
}

test "a loss ahead of the datum keeps its signs" {
  tab = open_weighed_job()
  enter(tab, "Nose reading", "260")
  enter(tab, "Left main reading", "353")

  // The ends are 450 / -17 = -26.471 if every scale reads low, and 230 / -23 if they all read high.
  expect verdict_shown(tab) == [
    "20.00 lb lost, and unexplained",
    "It balances at −17.00 in, or anywhere from −26.48 to −10.00 in allowing for the scales.",
  ]
}

test "the range allows for the fuel, and what's unexplained doesn't move" {
  tab = open_fueled_job()
  for (tolerance, words) in [
    ("", "from 84.70 to 110.91 in allowing for the scales."),
    ("6", "from 74.60 to 188.80 in allowing for the scales and the fuel."),
    ("10.99", "from 69.50 to 71,446.00 in"),
    ("11", "The weight agrees, but the balance doesn't"),
  ] {
    set_fuel_tolerance(tab, tolerance)
    expect tab.has_text(css(".verdict"), words)
    expect unexplained(tab) == ["+14.00 lb", "+1,330.00 lb·in"]
  }
}

test "a shift of balance with no change of weight isn't called agreement" {
  tab = open_weighed_job()
  enter(tab, "Nose reading", "261")
  expect verdict_shown(tab)[0] == "The weight agrees, but the balance doesn't"
  expect verdict_shown(tab)[1].starts_with("0.00 lb and +1,470.00 lb·in are unexplained.")
  expect unexplained(tab) == ["0.00 lb", "+1,470.00 lb·in"]
  expect tab.count(css(".verdict.settled")) == 0
}

test "a move is drawn as a direction" {
  tab = open_weighed_job()
  enter(tab, "Nose reading", "261")
  expect tab.texts(css(".burden text")) == ["What's unexplained moves the balance aft"]
  enter(tab, "Center of gravity", "43")
  expect tab.texts(css(".burden text")) == ["What's unexplained moves the balance forward"]
}

test "the taildragger's battery has moved its balance aft" {
  tab = open_saved(examples.tail_heavy_taildragger())
  expect blame(tab) == [blames_balance, "What's unexplained moves the balance aft"]
}

test "after a finding, the arrow says that it's of what's unexplained" {
  tab = open_weighed_job()
  add_item(tab, "Tank", "14", "150")
  edit_item(tab, "Tank", [("On inspection", "It's aboard")])
  tab.click("Weighings")
  expect unexplained(tab) == ["0.00 lb", "−770.00 lb·in"]
  expect blame(tab) == [blames_balance, "What's unexplained moves the balance forward"]
}

test "weight that's gained at the center of gravity, or near it, isn't blamed on the balance" {
  cases: List<(Text, Text, List<Text>)> = [
    ("46", "+690.00", [blames_neither]),
    ("45.65", "+1,040.00", [blames_neither]),
    ("45.64", "+1,050.00", [blames_balance, "What's unexplained moves the balance aft"]),
  ]
  (center, moment, said) = each(cases)
  tab = open_weighed_job()
  enter_all(tab, [
    ("Tolerance per scale, ±", "5"),
    ("Nose reading", "203"),
    ("Nose tare", ""),
    ("Left main reading", "406"),
    ("Right main reading", "406"),
  ])

  enter(tab, "Center of gravity", center)
  expect blame(tab) == said and tab.count(css(".burden")) == said.size - 1
  figures = "+15.00 lb and {moment} lb·in are unexplained."
  expect tab.has_text(css(".verdict p"), figures) and tab.count(css(".settled")) == 0

  tab.click("Worksheet")
  expect tab.has_text(css(".outcome"), "{said[0]}. {figures}") and tab.count(css(".settled")) == 0
}

test "a little weight over the main wheels has too little moment to blame the balance" {
  tab = open_weighed_job()
  enter(tab, "Empty weight", "1011.5")
  enter(tab, "Moment", "41580")
  expect unexplained(tab) == ["+2.50 lb", "+150.00 lb·in"]
  expect blame(tab) == [blames_neither] and tab.count(css(".burden")) == 0
}

test "the fuel's tolerance counts in whether a moment by itself is too much" {
  (tolerance, headline) = each(("0", blames_balance), ("1", blames_neither))
  tab = open_fueled_job()

  // That leaves 3 lb, with 75 lb·in about 41.15 in. The scales alone allow 70.
  enter(tab, "Empty weight", "1011")
  enter(tab, "Moment", "41681.55")
  enter(tab, fuel_tolerance, tolerance)
  expect unexplained(tab) == ["+3.00 lb", "+48.45 lb·in"] and blame(tab)[0] == headline
}

test "what's unexplained is still shown when the center of gravity is as far off as can be" {
  tab = open_weighed_job()
  enter_all(tab, [
    ("Tolerance per scale, ±", "1000"),
    ("Main wheel arm", "100000"),
    ("Nose reading", "2"),
    ("Left main reading", "100000"),
    ("Right main reading", "0"),
  ])

  add_correction(tab, "Safe", "99999.99", "-100000")
  expect unexplained(tab) == ["−999.99 lb", "+19,999,958,600.00 lb·in"]
  expect blame(tab) == [blames_balance, "What's unexplained moves the balance aft"]
}
