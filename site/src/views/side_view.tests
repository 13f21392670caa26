// In these jobs, an inch is two pixels and the datum is at 152.
import test_tabs { css, role }
import ../examples
import ../steps {
  add_item, edit_item, enter, enter_all, fuel_tolerance, last_tolerance, open_fueled_job,
  open_mystery, open_saved, open_weighed_job, verdict_shown,
}

with test_tabs

test "the unexplained weight is drawn at its station, in a band as wide as the doubt" {
  tab = open_weighed_job()
  expect tab.texts(css(".burden text")) == ["+14.00 lb"]
  expect tab.attribute(css(".datum"), "x1") == "152"
  expect tab.attribute(css(".burden path"), "transform") == "translate(342 92) rotate(0)"
  expect tab.attribute(css(".burden rect"), "x") == "321"
  expect tab.attribute(css(".burden rect"), "width") == "53"
}

test "the band widens with the last weighing's tolerance" {
  tab = open_weighed_job()
  enter(tab, last_tolerance, "0.5")

  // It runs from 80.81 to 122.64 in.
  expect tab.attribute(css(".burden rect"), "x") == "314"
  expect tab.attribute(css(".burden rect"), "width") == "83"
}

test "the band widens with the fuel's tolerance, and goes when the fuel could be all of the gap" {
  tab = open_fueled_job()
  enter(tab, fuel_tolerance, "6")

  // It runs from 74.60 to 188.80 in.
  expect tab.attribute(css(".burden rect"), "x") == "301"
  expect tab.attribute(css(".burden rect"), "width") == "229"

  enter(tab, "Moment", "41086")
  enter(tab, fuel_tolerance, "12")
  expect tab.texts(css(".verdict h2")) == ["The records agree with the scales"]
  expect tab.count(css(".burden")) == 0
}

test "the explanation under the pointer is pinned on the aircraft, beside what's confirmed" {
  tab = open_mystery()
  expect tab.texts(css(".pin")) == ["Oxygen?"]
  expect tab.attribute(css(".pin.installed circle"), "cx") == "352"

  tab.hover("Confirm New seat")
  expect tab.texts(css(".pin")) == ["Old seat?", "New seat?"]
  expect tab.attribute(css(".pin.removed circle"), "cx") == "308"

  tab.click("Confirm New seat")
  expect tab.texts(css(".pin")) == ["Old seat?", "New seat ✓"]
  expect tab.attribute(css(".burden path"), "transform") == "translate(305 92) rotate(180)"
}

test "a name is wrapped only if it needs to be, and still reads the same" {
  name = "Battery, behind the baggage and under the floor"
  tab = open_saved(examples.tail_heavy_taildragger())
  expect tab.count(css(".pin.installed tspan")) == 1
  edit_item(tab, "Battery, behind the baggage", [("Name", name)])
  tab.click("Weighings")
  expect tab.count(css(".pin.installed tspan")) == 2
  expect tab.texts(css(".pin.installed")) == ["{name}?"]
}

test "a load that balances outside the aircraft isn't drawn inside it" {
  tab = open_weighed_job()
  enter(tab, "Nose reading", "265")
  expect tab.texts(css(".burden text")) == ["+4.00 lb, behind the tail →"]
  expect tab.count(css(".burden path")) == 0
}

test "a load and an item that are ahead of the nose are said to be, until the item is confirmed" {
  tab = open_weighed_job()
  enter_all(tab, [("Nose reading", "295"), ("Left main reading", "342")])
  add_item(tab, "Probe", "4", "-167.5")
  tab.click(role(:tab, "Inspection"))
  expect verdict_shown(tab) == [
    "4.00 lb gained, and unexplained",
    "It balances at −167.50 in, or anywhere from −780.00 to −80.00 in allowing for the scales.",
  ]
  expect tab.texts(css(".burden text, .pin"))
    == ["← +4.00 lb, ahead of the nose", "Probe? (off the drawing)"]
  expect tab.count(css(".burden path")) == 0

  tab.click("Confirm Probe")
  expect tab.texts(css(".burden text, .pin")) == ["Probe ✓ (off the drawing)"]
  expect verdict_shown(tab)[1] == "Nothing is left unexplained."
}
