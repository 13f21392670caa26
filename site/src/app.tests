import test_tabs { BrowserTab, css, open_tab, role }
import ./examples
import ./rules/correction { Correction }
import ./rules/equipment { Listing }
import ./rules/history { Entry }
import ./rules/job { Job }
import ./rules/load { Weight }
import ./steps {
  add_correction, add_item, enter, fuel_tolerance, last_tolerance, open_saved, open_weighed_job,
  paper_widths, paste_list, print_on, rows, unexplained, verdict_shown,
}

with test_tabs

test "README.md's example runs as shown" {
  tab = open_tab("/")
  expect verdict_shown(tab)[0] == "19.00 lb gained, and unexplained"
  expect verdict_shown(tab)[1].starts_with("It balances at 143.15 in,")
  expect tab.texts(css(".advice")) == [
    "4 explanations fit both the weight and the balance. Check Extended baggage floor first: it's in 3 of them.",
  ]

  for name in ["Extended baggage floor", "Oxygen bottle", "ADF receiver"] {
    tab.click(css("[aria-label=\"Explanation 1\"] [aria-label=\"Confirm {name}\"]"))
  }

  tab.click("Review the worksheet")
  expect tab.texts(css(".outcome")) == [
    "The findings account for the difference. +0.20 lb and +17.25 lb·in remain unexplained, which is within the scales' tolerance.",
  ]

  unlogged = "Not in the logbook; confirmed by inspection"
  expect rows(tab, "Reconciliation")[11..] == [
    "On paper today | 1,399.00 | 39.58 | 55,367.75",
    "Removed: ADF receiver {unlogged} | −6.90 | 15.00 | −103.50",
    "Installed: Oxygen bottle {unlogged} | +14.20 | 98.00 | +1,391.60",
    "Installed: Extended baggage floor {unlogged} | +11.50 | 123.00 | +1,414.50",
    "Unexplained | +0.20 | 86.25 | +17.25",
    "On the scales 2026-11-03 | 1,418.00 | 40.96 | 58,087.60",
  ]
}

test "a list of 400 items is searched" {
  set_time_limit(120s)
  var list = ""
  for n in 0..400 {
    list += "Part {n}, {n * 7 % 12}.{n % 10}, {n * 37 % 260 - 40}, {if n % 3 == 0 { "no" } else { "yes" }}\n"
  }

  tab = open_weighed_job()
  paste_list(tab, "{list}Oxygen, 14, 95, no")
  tab.click(role(:tab, "Inspection"))
  expect tab.texts(css(".suggestion strong"))[0] == "Oxygen"

  // This count comes from trying all ten million combinations in another program.
  expect tab.texts(css(".advice"))[0].starts_with("10,054 explanations")
}

test "the largest figures that the fields take are still exact" {
  tab = open_weighed_job()
  for field in ["Main wheel arm", "Left main reading", "Right main reading"] {
    enter(tab, field, "99999.99")
  }

  enter(tab, "Nose or tail wheel arm", "-100000")
  enter(tab, "Moment", "-10000000000")
  add_item(tab, "Anvil", "100000", "-100000")
  tab.click(role(:tab, "Inspection"))
  expect unexplained(tab) == ["+199,272.98 lb", "+29,972,696,000.0002 lb·in"]

  tab.click("Weighings")
  for field in ["Tolerance per scale, ±", last_tolerance] { enter(tab, field, "100000") }
  tab.click("Worksheet")
  expect tab.has_text(css(".tolerances"), "±200,000.00 together")
  expect tab.has_text(css(".outcome"), "+199,272.98 lb and +29,972,696,000.0002 lb·in remain")
}

test "the most fuel and the largest corrections are still exact" {
  tab = open_weighed_job()
  for field in ["Usable fuel", "Fuel arm", fuel_tolerance] { enter(tab, field, "100000") }
  enter(tab, "Weight per gallon", "1")
  add_correction(tab, "Anvil", "100000", "-100000", direction: "Added")
  add_correction(tab, "Safe", "99999.99", "-99999.99", direction: "Added")
  add_item(tab, "Piano", "100000", "-100000")
  tab.click(role(:tab, "Inspection"))
  expect unexplained(tab) == ["+100,013.99 lb", "−29,999,996,670.0001 lb·in"]
  expect tab.has_text(css(".advice"), "No one, two or three")
}

test "a date can be typed a digit at a time" {
  tab = open_tab("/")
  tab.click("Weighings")
  tab.focus("Last weighed on")
  for digit in "03021997".chars { tab.press("{digit}") }
  tab.click("Worksheet")
  expect tab.is_visible("1997-03-02")
}

test "every step fits a phone" {
  tab = open_tab("/")
  tab.resize(360, 740)
  add_correction(tab, "Tow bar", "4", "110")
  for shown in Step.all {
    tab.click(role(:tab, shown.label))
    expect not tab.overflows_horizontally(css("html"))
      and not tab.overflows_horizontally(css(".steps"))
  }
}

// Every piece of text that a job has is this one. Two of the items are small enough to fold.
fn job_full_of(text: Str) -> Job {
  var full = Job {
    ..examples.heavy_four_seater(),
    aircraft: text,
    mechanic: text,
    remarks: text,
    fold_limit: 1,
  }

  date = full.last.date else panic("the example is filled in")
  for number in 1..=6 {
    weight: Weight = if number <= 2 { 1 } else { 2 }
    id = full.equipment.add(Listing { name: "{text}{number}", weight, arm: 90, was_aboard: false })
    if number <= 3 {
      full.equipment.record(id, Entry { date, change: :installed, reference: text })
    }

    if number == 4 { full.equipment.inspect(id, :present) }
    if number == 5 { full.equipment.inspect(id, :absent) }
    full.equipment.annotate(id, text)
  }

  full.equipment.add_correction(Correction {
    name: text,
    weight: 4,
    arm: 110,
    direction: :deducted,
  })

  full
}

// What's too wide spills outward until it meets one of these.
const frames =
  "html, dialog, [role=listbox], .summary, .card, .paper, .data-table, td:not(.table-actions)"

fn cuts_nothing_off(tab: BrowserTab) -> Bool { not tab.overflows_horizontally(css(frames)) }

const long_texts: List<Text> = ["7".repeat(300), "Form%20337".repeat(16), "Long words ".repeat(30)]

test "no long text pushes anything out of sight, wherever it was typed and wherever it shows" {
  set_time_limit(120s)
  tab = open_saved(job_full_of(each(long_texts)))
  for width in [360, 1280] {
    tab.resize(width, 800)
    for shown in Step.all {
      tab.click(role(:tab, shown.label))
      expect cuts_nothing_off(tab)
    }
  }

  for width in paper_widths {
    print_on(tab, width)
    expect cuts_nothing_off(tab)
  }
}

test "the drawing wraps a long name, clear of the next one and of the totals" {
  tab = open_saved(job_full_of(each(long_texts)))
  tab.resize(each(360, 1280), 800)
  (frame, labels) = (tab.bounding_box(css(".summary")), tab.bounding_boxes(css(".pin text")))
  for i, label in labels {
    expect frame.x <= label.x and label.x + label.width <= frame.x + frame.width
    expect label.y + label.height <= tab.bounding_box(css(".totals")).y
    expect labels[..i].all(lower => label.y + label.height <= lower.y + 1.0)
  }
}

test "a form wraps a long name in its title, its choices and its refusal" {
  set_time_limit(120s)
  name = each(long_texts)
  tab = open_saved(job_full_of(name))
  tab.click("Logbook")
  tab.click("Edit {name}1, installed 1998-05-14")
  expect cuts_nothing_off(tab)
  tab.click("Cancel")

  tab.click("Add entry")
  tab.type(role(:field, "Item"), name.first_bytes(4))
  expect tab.count(role(:option, "{name}1")) == 1 and cuts_nothing_off(tab)
  tab.press("escape")
  tab.click("Cancel")

  add_item(tab, name, "1", "10")
  expect tab.has_text(role(:alert), "would count twice") and cuts_nothing_off(tab)
}

test "no run of clicks and typing breaks the page" {
  set_time_limit(120s)
  tab = open_tab("/")
  tab.click(role(:tab, Step.all[each(0..5)].label))
  tab.run_random_steps(40)
}
