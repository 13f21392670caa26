import test_tabs { css, open_tab, role }
import ./steps {
  add_correction, add_item, enter, fuel_tolerance, last_tolerance, open_weighed_job, unexplained,
}

with test_tabs

test "a list of 400 items is searched" {
  set_time_limit(120s)
  var list = ""
  for n in 0..400 {
    list += "Part {n}, {n * 7 % 12}.{n % 10}, {n * 37 % 260 - 40}, {if n % 3 == 0 { "no" } else { "yes" }}\n"
  }

  tab = open_weighed_job()
  tab.click("Equipment")
  tab.click("Paste a list")
  tab.paste("Rows", "{list}Oxygen, 14, 95, no")
  tab.click("Add them")
  tab.click(role(:tab, "Inspection"))
  expect tab.texts(css(".suggestion strong"))[0] == "Oxygen"

  // This count comes from trying all ten million combinations in another program.
  expect tab.texts(css(".advice"))[0].starts_with("10,054 explanations")
}

test "the largest figures that the fields take are still exact" {
  tab = open_weighed_job()
  for field in ["Main wheel arm", "Left main reading", "Right main reading"] {
    enter(tab, field, "99999.99")
  }

  enter(tab, "Nose or tail wheel arm", "-100000")
  enter(tab, "Moment", "-10000000000")
  add_item(tab, "Anvil", "100000", "-100000")
  tab.click(role(:tab, "Inspection"))
  expect unexplained(tab) == ["+199,272.98 lb", "+29,972,696,000.0002 lb·in"]

  tab.click("Weighings")
  for field in ["Tolerance per scale, ±", last_tolerance] { enter(tab, field, "100000") }
  tab.click("Worksheet")
  expect tab.has_text(css(".tolerances"), "±200,000.00 together")
  expect tab.has_text(css(".outcome"), "+199,272.98 lb and +29,972,696,000.0002 lb·in remain")
}

test "the most fuel and the largest corrections are still exact" {
  tab = open_weighed_job()
  for field in ["Usable fuel", "Fuel arm", fuel_tolerance] { enter(tab, field, "100000") }
  enter(tab, "Weight per gallon", "1")
  add_correction(tab, "Anvil", "100000", "-100000", direction: "Added")
  add_correction(tab, "Safe", "99999.99", "-99999.99", direction: "Added")
  add_item(tab, "Piano", "100000", "-100000")
  tab.click(role(:tab, "Inspection"))
  expect unexplained(tab) == ["+100,013.99 lb", "−29,999,996,670.0001 lb·in"]
  expect tab.has_text(css(".advice"), "No one, two or three")
}

test "a date can be typed a digit at a time" {
  tab = open_tab("/")
  tab.click("Weighings")
  tab.focus("Last weighed on")
  for digit in "03021997".chars { tab.press("{digit}") }
  tab.click("Worksheet")
  expect tab.is_visible("1997-03-02")
}

test "every step fits a phone" {
  tab = open_tab("/")
  tab.resize(360, 740)
  add_correction(tab, "Tow bar", "4", "110")
  for shown in Step.all {
    tab.click(role(:tab, shown.label))
    expect not tab.overflows_horizontally(css("html"))
      and not tab.overflows_horizontally(css(".steps"))
  }
}

test "no run of clicks and typing breaks the page" {
  set_time_limit(120s)
  tab = open_tab("/")
  tab.click(role(:tab, Step.all[each(0..5)].label))
  tab.run_random_steps(40)
}
