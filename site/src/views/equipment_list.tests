import test_tabs { BrowserTab, css, open_tab, role }
import ../steps {
  add_item, enter, open_blank_job, open_mystery, open_weighed_job, paste_list, rows, unexplained,
}

with test_tabs

test "items are added, edited and deleted" {
  tab = open_blank_job()
  add_item(tab, "Battery", "23.5", "-4", was_aboard: true)
  add_item(tab, "Oxygen", "14", "95")
  expect rows(tab, "Equipment list")
    == ["Battery | 23.50 | −4.00 | Aboard", "Oxygen | 14.00 | 95.00 | Not aboard"]

  tab.click("Edit Oxygen")
  tab.type("Weight", "14.25")
  tab.click("Save")
  tab.click("Edit Battery")
  tab.click("Delete")
  expect rows(tab, "Equipment list") == ["Oxygen | 14.25 | 95.00 | Not aboard"]
}

test "a name that's taken is refused, and a canceled form leaves nothing behind" {
  tab = open_blank_job()
  add_item(tab, "Battery", "23.5", "-4")
  add_item(tab, "battery ", "20", "110")
  expect tab.has_text(role(:alert), "“battery” is already listed")

  tab.click("Cancel")
  expect rows(tab, "Equipment list").size == 1
  tab.click("Add item")
  expect tab.value("Name") == ""
}

test "an item with no weight isn't saved as weighing nothing" {
  tab = open_blank_job()
  add_item(tab, "Battery", "", "-4")
  tab.click("Cancel")
  expect tab.is_visible("Nothing is listed yet.")
}

test "an item counts only once it has been seen aboard" {
  tab = open_weighed_job()
  add_item(tab, "Oxygen", "10", "95")
  tab.click("Weighings")
  expect unexplained(tab) == ["+14.00 lb", "+1,330.00 lb·in"]

  tab.click("Equipment")
  tab.click("Edit Oxygen")
  tab.type("On inspection", "It's aboard")
  tab.click("Save")
  expect rows(tab, "Equipment list") == ["Oxygen | 10.00 | 95.00 | Not aboard | Found aboard"]
  tab.click("Weighings")
  expect unexplained(tab) == ["+4.00 lb", "+380.00 lb·in"]
}

test "correcting an item's weight keeps what its inspection found" {
  tab = open_mystery()
  tab.click("Confirm Old seat")
  enter(tab, "Note on Old seat", "Empty rails")
  tab.click("Rule out New seat")
  tab.click("Equipment")
  tab.click("Edit Old seat")
  tab.type("Weight", "21")
  tab.click("Save")
  expect rows(tab, "Equipment list")[3..] == [
    "Old seat | 21.00 | 78.00 | Aboard | Found missing",
    "New seat | 35.00 | 84.00 | Not aboard | As recorded",
  ]
  tab.click(role(:tab, "Inspection"))
  expect tab.value("Note on Old seat") == "Empty rails"
}

test "a pasted list with a mistake adds nothing until it's mended" {
  tab = open_blank_job()
  paste_list(tab, "Seat, 20, 80, yes\nOxygen, 1x, 95, no")
  expect tab.is_visible("Nothing was added. Row 2: “1x” isn't a weight such as 12.25.")

  tab.type("Rows", "Seat, 20, 80, yes\nOxygen, 14, 95, no")
  tab.click("Add them")
  expect tab.is_visible("Added 2 items.")
  expect rows(tab, "Equipment list")
    == ["Seat | 20.00 | 80.00 | Aboard", "Oxygen | 14.00 | 95.00 | Not aboard"]
}

test "a paste says so if a row has something after its fourth column" {
  (row, listed, message) = each(
    (
      "Headset, 1.2, 40, yes, 2",
      "Headset | 1.20 | 40.00 | Aboard",
      "Added 1 item. Columns after the fourth weren't read, so each row is one item.",
    ),
    ("Chart case, 3, 60, no,", "Chart case | 3.00 | 60.00 | Not aboard", "Added 1 item."),
  )
  tab = open_weighed_job()
  paste_list(tab, row)
  expect tab.is_visible(message) and rows(tab, "Equipment list") == [listed]
}

const seat_row = "Seat | 20.00 | 80.00 | Aboard"

test "a first row that's neither the heading nor an item is named, with the columns wanted" {
  pasted = each(
    "Ballast, weight unknown, ?, ?\nSeat, 20, 80, yes",
    "Item, Weight, Moment (weight x arm), Aboard\nSeat, 20, 80, yes",
    "Item, Weight, Mom/100, Aboard\nSeat, 20, 80, yes",
    "Item, Weight (oz), Arm, Aboard\nSeat, 20, 80, yes",
    "Item, Weight (kg), Arm, Aboard\nSeat, 20, 80, yes",
    "Item, Weight, Arm, Removed\nSeat, 20, 80, yes",
    "Ballast\tweight unknown\t\t\nSeat\t20\t80\tyes",
  )
  tab = open_blank_job()
  paste_list(tab, pasted)
  expect tab.is_visible("Nothing is listed yet.")
  expect tab.has_text(role(:alert), "Nothing was added. Row 1: ")
  expect tab.has_text(role(:alert), "Name, Weight (lb), Arm (in) and Aboard")
  expect tab.value("Rows") == pasted
}

test "a heading is skipped in each of its spellings" {
  heading = each("Item, Wt, Arm, Aboard", "Part, WEIGHT (lb), Moment arm (in), aboard")
  tab = open_blank_job()
  paste_list(tab, "{heading}\nSeat, 20, 80, yes")
  expect rows(tab, "Equipment list") == [seat_row]
}

test "a heading's units have to be the job's own" {
  unit = each("kg", "lb")
  tab = open_blank_job()
  tab.type("Units", "Kilograms and centimeters")
  paste_list(tab, "Item, Weight ({unit}), Arm, Aboard\nSeat, 20, 80, yes")
  if unit == "kg" {
    expect rows(tab, "Equipment list") == [seat_row]
  } else {
    expect tab.is_visible("Nothing is listed yet.")
    expect tab.has_text(role(:alert), "Name, Weight (kg), Arm (cm) and Aboard")
  }
}

test "a paste is undone in one step, and a heading by itself adds nothing" {
  heading = "Item, Weight, Arm, Aboard"
  tab = open_weighed_job()
  paste_list(tab, "{heading}\nSeat, 20, 80, yes\nOxygen, 14, 95, no")
  expect rows(tab, "Equipment list") == [seat_row, "Oxygen | 14.00 | 95.00 | Not aboard"]
  tab.click("Undo")
  expect tab.is_visible("Nothing is listed yet.")

  paste_list(tab, heading)
  expect tab.count(css("dialog")) == 0 and tab.is_visible("Added 0 items.")
}

test "in a searched and sorted list, a row's pencil opens that row's item" {
  tab = open_tab("/")
  tab.click("Equipment")
  enter(tab, "Search equipment", "starter")
  tab.click(css("th button", text: "Weight, lb"))
  expect rows(tab, "Equipment list").size == 2
  tab.click(css("tbody tr:nth-of-type(1) button"))
  expect (tab.value("Name"), tab.value("Weight")) == ("Lightweight starter", "8.10")
}
