import test_tabs { css, open_tab }
import ../rules/weighing { FreshWeighing, LastWeighing }
import ../steps {
  choose_file, open_elsewhere, open_mystery, open_saved, open_weighed_job, pick_from_menu,
  save_to_file, unexplained,
}

with test_tabs

test "a finding can be undone and redone, by the buttons or the keys" {
  tab = open_tab("/")
  expect tab.is_disabled("Undo")
  tab.click("Confirm ADF receiver")
  tab.press("ctrl+z")
  expect unexplained(tab)[0] == "+19.00 lb"
  tab.click("Redo")
  expect unexplained(tab)[0] == "+25.90 lb"
}

test "an untouched example gives way to a new job at once" {
  tab = open_tab("/")
  tab.click("start your own")
  expect tab.value("Empty weight") == "" and not tab.is_visible("start your own")
}

test "a job that was only opened isn't work to ask about or to undo, and its file is unchanged" {
  tab = open_tab("/")
  pick_from_menu(tab, "Try N0172X, a made-up four-seater")
  expect tab.is_disabled("Undo")
  expect save_to_file(tab).text() == json.encode(examples.heavy_four_seater())

  for choice in ["New job", "Try N018PX, a made-up taildragger"] { pick_from_menu(tab, choice) }
  expect unexplained(tab)[0] == "+1.00 lb"
}

test "work is replaced only after a yes, and Undo brings it back" {
  tab = open_mystery()
  pick_from_menu(tab, "New job")
  tab.click("Cancel")
  expect unexplained(tab)[0] == "+14.00 lb"
  pick_from_menu(tab, "Try N018PX, a made-up taildragger")
  tab.click("Replace")
  expect unexplained(tab)[0] == "+1.00 lb"
  tab.click("Undo")
  expect unexplained(tab)[0] == "+14.00 lb"
}

test "a saved file opens in another browser, with its findings" {
  tab = open_mystery()
  tab.click("Confirm Oxygen")
  reviewer = open_elsewhere(tab)
  expect unexplained(reviewer) == ["+0.70 lb", "0.00 lb·in"]
}

test "a file that was edited to remove an item twice isn't opened" {
  tab = open_mystery()
  honest = json.encode(examples.heavy_four_seater())
  choose_file(tab, honest.replace(`"installed","reference":"Annual"`, `"removed"`))
  expect tab.has_text(css(".toast"), "contradict themselves")
  expect unexplained(tab)[0] == "+14.00 lb"
}

// The logbook has one removal under each listing.
fn seat_listed_twice() -> Text {
  honest = json.encode(examples.tail_heavy_taildragger())
  honest.replace("Generator", "Seat").replace("Standard tires", "Seat")
}

test "a file that was edited to list an item twice says so, and has no figures or worksheet" {
  tab = open_tab("/")
  choose_file(tab, seat_listed_twice())
  expect tab.is_visible("“Seat” is listed twice. Delete one, or give it a name of its own.")
  expect unexplained(tab) == []
  tab.click("Worksheet")
  expect tab.count(css(".paper")) == 0
}

test "a job that the browser has kept with an item twice has no worksheet until it's mended" {
  tab = open_tab("/")
  tab.store(:unsent, "job", seat_listed_twice())
  tab.click("Worksheet")
  expect tab.count(css(".paper")) == 0
  expect tab.texts(css(".problems li"))
    == ["“Seat” is listed twice. Delete one, or give it a name of its own."]

  tab.click("Equipment")
  tab.click(css(`tbody tr:nth-of-type(4) [aria-label="Edit Seat"]`))
  tab.type("Name", "Standard tires")
  tab.click("Save")
  tab.click("Worksheet")
  expect tab.count(css(".paper")) == 1
}

test "a damaged save is reported, and not passed off as the example" {
  tab = open_tab("/")
  tab.store(:unsent, "job", "\{")
  tab.reload()
  expect tab.has_text(css(".alert"), "can't be read")
}

test "a job that was saved with an item twice can be opened again, to be mended" {
  tab = open_tab("/")
  tab.store(:unsent, "job", seat_listed_twice())
  file = save_to_file(tab)
  pick_from_menu(tab, "New job")
  tab.click("Replace")
  choose_file(tab, file.text())
  expect tab.texts(css(".problems li"))
    == ["“Seat” is listed twice. Delete one, or give it a name of its own."]
}

test "any job that the browser can keep comes back whole from its file, whatever is wrong with it" (
  last: LastWeighing,
  fresh: FreshWeighing,
  remarks: Text,
  has_name_twice: Bool,
) {
  set_time_limit(120s)
  example = if has_name_twice {
    json.decode<Job>(seat_listed_twice())
  } else {
    examples.heavy_four_seater()
  }

  kept = Job { ..example, last, fresh, remarks }
  reviewer = open_elsewhere(open_saved(kept))
  opened = json.decode<Job>(reviewer.stored(:unsent, "job") else "")
  expect json.encode(opened.unstamped()) == json.encode(kept)
}

test "a file is named after its aircraft, if that has a name" {
  tab = open_weighed_job()
  expect save_to_file(tab).name == "aircraft.json"
  tab.type("Aircraft", " N123AB ")
  expect save_to_file(tab).name == "N123AB.json"
}
