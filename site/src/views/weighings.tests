import test_tabs { css }
import ../steps { enter, enter_all, last_tolerance, open_blank_job, open_weighed_job, unexplained }

with test_tabs

test "the wheels' net loads are compared with the last weighing" {
  tab = open_weighed_job()
  expect tab.texts(css("output")) == ["Net 273.00 lb", "Net 372.00 lb", "Net 369.00 lb"]
  expect tab.texts(css(".totals dd"))[..4]
    == ["1,014.00 lb", "CG 41.15 in", "1,000.00 lb", "CG 40.40 in"]
  expect unexplained(tab) == ["+14.00 lb", "+1,330.00 lb·in"]
}

test "each wheel's tare comes off its own reading" {
  tab = open_weighed_job()
  enter(tab, "Left main tare", "3")
  enter(tab, "Right main tare", "5")
  expect tab.texts(css("output")) == ["Net 273.00 lb", "Net 369.00 lb", "Net 364.00 lb"]
  expect unexplained(tab) == ["+6.00 lb", "+850.00 lb·in"]
}

test "a moment takes the place of a center of gravity" {
  tab = open_weighed_job()
  expect tab.attribute("Moment", "placeholder") == "40,400.00"
  enter(tab, "Moment", "40500.125")
  expect tab.value("Center of gravity") == ""
  expect tab.attribute("Center of gravity", "placeholder") == "40.50"
  expect unexplained(tab) == ["+14.00 lb", "+1,229.875 lb·in"]
}

test "a half-filled form says what it lacks, and survives a reload" {
  tab = open_weighed_job()
  enter(tab, "Left main reading", "")
  enter(tab, "Nose tare", "300")
  tab.reload()
  expect tab.texts(css(".problems li"))
    == ["The nose tare is more than its reading.", "Enter the left main reading."]
  expect unexplained(tab) == []
}

test "scales with nothing on them give no worksheet" {
  tab = open_weighed_job()
  enter(tab, "Nose reading", "2")
  enter(tab, "Left main reading", "0")
  enter(tab, "Right main reading", "0")
  tab.click("Worksheet")
  expect tab.texts(css(".problems li")) == ["There's no weight on the scales."]
  expect tab.count(css(".paper")) == 0

  tab.click("Weighings")
  enter(tab, "Left main reading", "0.01")
  expect unexplained(tab) == ["−999.99 lb", "−40,399.40 lb·in"]
}

test "a blank job shows no figures" {
  tab = open_blank_job()
  expect tab.count(css(".problems li")) == 8 and unexplained(tab) == []
}

test "an entry that isn't a weight changes nothing" {
  tab = open_weighed_job()
  for typo in ["27x", "-275", "275.001", "99999999999999999999"] {
    enter(tab, "Nose reading", typo)
    expect unexplained(tab) == ["+14.00 lb", "+1,330.00 lb·in"]
  }
}

test "the last tolerance takes the same figures as today's, and says what it should cover" {
  tab = open_weighed_job()
  expect tab.is_visible("It should also cover the old report's rounding. Blank means zero.")
  enter(tab, last_tolerance, "0.25")
  enter(tab, last_tolerance, each("1x", "-1", "0.001", "100000.01"))
  tab.click("Worksheet")
  expect tab.has_text(css(".tolerances"), "±0.25 then")
}

test "the labels follow the units and the kind of gear" {
  tab = open_weighed_job()
  tab.type("Units", "Kilograms and centimeters")
  expect unexplained(tab) == ["+14.00 kg", "+1,330.00 kg·cm"]
  enter(tab, "Nose or tail wheel arm", "250")
  expect tab.value("Tail reading") == "275"
}

test "a stray space in the blank moment doesn't erase the center of gravity" {
  tab = open_weighed_job()
  enter(tab, "Moment", " ")
  expect unexplained(tab) == ["+14.00 lb", "+1,330.00 lb·in"]
}

test "blanking a field of the last weighing erases its own figure, and no other" {
  fields: List<Text> = ["Empty weight", "Moment", "Center of gravity"]
  (given, blanked) =
    (each("Moment", "Center of gravity"), each("Empty weight", "Moment", "Center of gravity"))
  tab = open_weighed_job()
  enter(tab, given, "41")
  expected = fields.map(field => field == blanked or tab.value(field).is_blank())

  enter(tab, blanked, " ")
  expect fields.map(field => tab.value(field).is_blank()) == expected
  expect unexplained(tab).is_empty() == (blanked == given or blanked == "Empty weight")
}

test "several reasons for having no worksheet come in order" {
  tab = open_weighed_job()
  enter_all(tab, [
    ("Nose or tail wheel arm", "60"),
    ("Last weighed on", "2020-01-02"),
    ("Empty weight", "0"),
  ])
  tab.click("Worksheet")
  expect tab.count(css(".paper")) == 0
  expect tab.texts(css(".problems li")) == [
    "Enter the last empty weight.",
    "The nose or tail wheel can't have the same arm as the main wheels.",
    "The last weighing is dated after today's.",
  ]
}
