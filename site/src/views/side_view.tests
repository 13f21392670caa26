// In these jobs, an inch is two pixels and the datum is at 152.
import test_tabs { BrowserTab, css }
import ../examples
import ../steps {
  add_correction, add_item, edit_item, enter, enter_all, fuel_tolerance, last_tolerance,
  open_fueled_job, open_mystery, open_saved, open_weighed_job, unexplained,
}

with test_tabs

test "the unexplained weight is drawn at its station, in a band as wide as the doubt" {
  tab = open_weighed_job()
  expect tab.texts(css(".burden text")) == ["+14.00 lb"]
  expect tab.attribute(css(".datum"), "x1") == "152"
  expect tab.attribute(css(".burden path"), "transform") == "translate(342 92) rotate(0)"
  expect tab.attribute(css(".burden rect"), "x") == "321"
  expect tab.attribute(css(".burden rect"), "width") == "53"
}

test "the band widens with the last weighing's tolerance" {
  tab = open_weighed_job()
  enter(tab, last_tolerance, "0.5")

  // It runs from 80.81 to 122.64 in.
  expect tab.attribute(css(".burden rect"), "x") == "314"
  expect tab.attribute(css(".burden rect"), "width") == "83"
}

test "the band widens with the fuel's tolerance, and goes when the fuel could be all of the gap" {
  tab = open_fueled_job()
  enter(tab, fuel_tolerance, "6")

  // It runs from 74.60 to 188.80 in.
  expect tab.attribute(css(".burden rect"), "x") == "301"
  expect tab.attribute(css(".burden rect"), "width") == "229"

  enter(tab, "Moment", "41086")
  enter(tab, fuel_tolerance, "12")
  expect tab.texts(css(".verdict h2")) == ["The records agree with the scales"]
  expect tab.count(css(".burden")) == 0
}

test "the explanation under the pointer is pinned on the aircraft, beside what's confirmed" {
  tab = open_mystery()
  expect tab.texts(css(".pin")) == ["Oxygen?"]
  expect tab.attribute(css(".pin.installed circle"), "cx") == "352"

  tab.hover("Confirm New seat")
  expect tab.texts(css(".pin")) == ["Old seat?", "New seat?"]
  expect tab.attribute(css(".pin.removed circle"), "cx") == "308"

  tab.click("Confirm New seat")
  expect tab.texts(css(".pin")) == ["Old seat?", "New seat ✓"]
  expect tab.attribute(css(".burden path"), "transform") == "translate(305 92) rotate(180)"
}

test "a name is wrapped only if it needs to be, and still reads the same" {
  name = "Battery, behind the baggage and under the floor"
  tab = open_saved(examples.tail_heavy_taildragger())
  expect tab.count(css(".pin.installed tspan")) == 1
  edit_item(tab, "Battery, behind the baggage", [("Name", name)])
  tab.click("Weighings")
  expect tab.count(css(".pin.installed tspan")) == 2
  expect tab.texts(css(".pin.installed")) == ["{name}?"]
}

test "a load that balances outside the aircraft isn't drawn inside it" {
  tab = open_weighed_job()
  enter(tab, "Nose reading", "265")
  expect tab.texts(css(".burden text")) == ["+4.00 lb, behind the tail →"]
  expect tab.count(css(".burden path")) == 0
}

test "a move is drawn as a direction" {
  tab = open_weighed_job()
  enter(tab, "Nose reading", "261")
  expect tab.texts(css(".burden text")) == ["What's unexplained moves the balance aft"]
  enter(tab, "Center of gravity", "43")
  expect tab.texts(css(".burden text")) == ["What's unexplained moves the balance forward"]
}

const blames_balance = "The weight agrees, but the balance doesn't"
const blames_neither = "The difference is outside the tolerances"

// The headline, and then the label of any arrow.
fn blame(tab: BrowserTab) -> List<Text> { tab.texts(css(".verdict h2, .burden text")) }

test "weight that's gained at the center of gravity, or near it, isn't blamed on the balance" {
  cases: List<(Text, Text, List<Text>)> = [
    ("46", "+690.00", [blames_neither]),
    ("45.65", "+1,040.00", [blames_neither]),
    ("45.64", "+1,050.00", [blames_balance, "What's unexplained moves the balance aft"]),
  ]
  (center, moment, said) = each(cases)
  tab = open_weighed_job()
  enter_all(tab, [
    ("Tolerance per scale, ±", "5"),
    ("Nose reading", "203"),
    ("Nose tare", ""),
    ("Left main reading", "406"),
    ("Right main reading", "406"),
  ])

  enter(tab, "Center of gravity", center)
  expect blame(tab) == said and tab.count(css(".burden")) == said.size - 1
  figures = "+15.00 lb and {moment} lb·in are unexplained."
  expect tab.has_text(css(".verdict p"), figures) and tab.count(css(".settled")) == 0

  tab.click("Worksheet")
  expect tab.has_text(css(".outcome"), "{said[0]}. {figures}") and tab.count(css(".settled")) == 0
}

test "a little weight over the main wheels has too little moment to blame the balance" {
  tab = open_weighed_job()
  enter(tab, "Empty weight", "1011.5")
  enter(tab, "Moment", "41580")
  expect unexplained(tab) == ["+2.50 lb", "+150.00 lb·in"]
  expect blame(tab) == [blames_neither] and tab.count(css(".burden")) == 0
}

test "the fuel's tolerance counts in whether a moment by itself is too much" {
  (tolerance, headline) = each(("0", blames_balance), ("1", blames_neither))
  tab = open_fueled_job()

  // That leaves 3 lb, with 75 lb·in about 41.15 in. The scales alone allow 70.
  enter(tab, "Empty weight", "1011")
  enter(tab, "Moment", "41681.55")
  enter(tab, fuel_tolerance, tolerance)
  expect unexplained(tab) == ["+3.00 lb", "+48.45 lb·in"] and blame(tab)[0] == headline
}

test "what's unexplained is still shown when the center of gravity is as far off as can be" {
  tab = open_weighed_job()
  enter_all(tab, [
    ("Tolerance per scale, ±", "1000"),
    ("Main wheel arm", "100000"),
    ("Nose reading", "2"),
    ("Left main reading", "100000"),
    ("Right main reading", "0"),
  ])

  add_correction(tab, "Safe", "99999.99", "-100000")
  expect unexplained(tab) == ["−999.99 lb", "+19,999,958,600.00 lb·in"]
  expect blame(tab) == [blames_balance, "What's unexplained moves the balance aft"]
}

test "after a finding, the arrow says that it's of what's unexplained" {
  tab = open_weighed_job()
  add_item(tab, "Tank", "14", "150")
  edit_item(tab, "Tank", [("On inspection", "It's aboard")])
  tab.click("Weighings")
  expect unexplained(tab) == ["0.00 lb", "−770.00 lb·in"]
  expect blame(tab) == [blames_balance, "What's unexplained moves the balance forward"]
}

test "the taildragger's battery has moved its balance aft" {
  tab = open_saved(examples.tail_heavy_taildragger())
  expect blame(tab) == [blames_balance, "What's unexplained moves the balance aft"]
}
