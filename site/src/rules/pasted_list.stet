// Reads an equipment list that was copied from a spreadsheet, or typed with commas.
import csv
import ./equipment { Equipment, Listing, are_named_apart }
import ./load { Arm, Figure, Weight }

pub data BadRow { number: Int, reason: Text }

// Adds every row, or none of them. Returns whether one of them had more than its four columns.
pub fn add_all(edit list: Equipment, text: Str) -> Bool {
  claim if fails { identical(list, old list) }
  claim list.items.size >= old list.items.size
    and list.items[..old list.items.size] == old list.items
  claim if are_named_apart(old list.items) { are_named_apart(list.items) }
  claim if (old list).has_corrections_apart() { list.has_corrections_apart() }

  var longer = list
  has_unread_cells = add_rows(edit longer, text)
  list = longer
  has_unread_cells
}

// Rows are numbered as they were pasted, counting the heading and blank ones.
fn add_rows(edit list: Equipment, text: Str) -> Bool {
  // The text is repaired first, since a name such as 6" wheel has a bare quote.
  separator = if text.has('\t') { '\t' } else { csv.guess_separator(text) }
  repaired = csv.repair(text, separator, leniency: csv.Leniency { quotes: :allow_bare })

  var reader = csv.reader_with_blank_lines(repaired, separator)
  var number = 0, is_first = true, has_unread_cells = false
  loop {
    number += 1
    bad_quotes = BadRow { number, reason: "Check its quotation marks." }
    has_row = reader.next() catch _ { fail bad_quotes }
    if not has_row { return has_unread_cells }
    if holds_several_rows(reader.row, separator) { fail bad_quotes }

    cells = reader.row.map(cell => Text(cell.trim()))
    if cells.all(cell => cell.is_empty()) { continue }
    if is_first and is_heading(cells) {
      if has_moments_for_arms(cells) {
        fail BadRow { number, reason: "The third column should be the arm, and not the moment." }
      }
    } else {
      listing = read_listing(cells, number)
      _ = list.add(listing) catch refusal { fail BadRow { number, reason: "{refusal}" } }
      if cells[4..].any(cell => not cell.is_empty()) { has_unread_cells = true }
    }

    is_first = false
  }
}

// Two stray quotes, such as ditto marks, make one cell of all the rows between them. A cell that's
// only wrapped doesn't have a whole row on each side of its line break.
fn holds_several_rows(cells: [Text], separator: csv.Separator) -> Bool {
  cells.join("{Char(separator)}").lines().count(line => line.split(separator).list().size >= 4) > 1
}

// A row that gives an arm, or a yes or no, is an item whose weight has been left in words.
fn is_heading(cells: [Text]) -> Bool {
  [_, weight, ..] = cells else return false
  weight.lower_ascii().starts_with("weight")
    and read_arm(cells.get(2) else "") is none
    and read_answer((cells.get(3) else "").lower_ascii()) is none
}

// "Moment arm" is another name for the arm.
fn has_moments_for_arms(heading: [Text]) -> Bool {
  third = (heading.get(2) else "").lower_ascii()
  third.contains("moment") and not third.contains("arm")
}

fn read_listing(cells: [Text], number: Int) -> Listing {
  [name, weight, arm, aboard, ..] = cells
    else fail BadRow { number, reason: "It needs a name, a weight, an arm, and yes or no." }

  Listing {
    name,
    weight: read_weight(weight)
      else fail BadRow { number, reason: "“{weight}” isn't a weight such as 12.25." },
    arm: read_arm(arm) else fail BadRow { number, reason: "“{arm}” isn't an arm such as -30.5." },
    was_aboard: read_answer(aboard.lower_ascii())
      else fail BadRow { number, reason: "“{aboard}” should be yes or no." },
  }
}

fn read_weight(cell: Str) -> Weight? { Weight.of(try Figure.read(cell)) }

fn read_arm(cell: Str) -> Arm? { Arm.of(try Figure.read(cell.replace("−", "-"))) }

table read_answer(cell: Str) -> Bool? {
  "yes" or "y" or "true" => true
  "no" or "n" or "false" => false
  else                   => none
}
