// Reads an equipment list that was copied from a spreadsheet, or typed with commas.
import csv
import ./equipment { Equipment, Listing, are_named_apart }
import ./load { Arm, Figure, Weight }

pub data BadRow { number: Int, reason: Text }

// Adds every row, or none of them.
pub fn add_all(edit list: Equipment, text: Str) {
  claim if fails { identical(list, old list) }
  claim list.items.size >= old list.items.size
    and list.items[..old list.items.size] == old list.items
  claim if are_named_apart(old list.items) { are_named_apart(list.items) }

  var longer = list
  for index, cells in read_rows(text) {
    if cells.all(cell => cell.is_empty()) or (index == 0 and is_heading(cells)) { continue }
    listing = read_listing(cells, index + 1)
    _ = longer.add(listing) catch refusal { fail BadRow { number: index + 1, reason: "{refusal}" } }
  }

  list = longer
}

// The text is repaired first, since a name such as 6" wheel has a bare quote.
fn read_rows(text: Str) -> List<List<Text>> {
  separator = if text.has('\t') { '\t' } else { csv.guess_separator(text) }
  rows = csv.rows(
    csv.repair(text, separator, leniency: csv.Leniency { quotes: :allow_bare }),
    separator,
  ) catch error {
    fail BadRow { number: error.line, reason: "Check its quotation marks." }
  }

  rows.map(cells => cells.map(cell => Text(cell.trim())))
}

fn is_heading(cells: [Text]) -> Bool {
  [_, weight, ..] = cells else return false
  weight.lower_ascii().starts_with("weight")
}

fn read_listing(cells: [Text], number: Int) -> Listing {
  [name, weight, arm, aboard, ..] = cells
    else fail BadRow { number, reason: "It needs a name, a weight, an arm, and yes or no." }

  Listing {
    name,
    weight: read_weight(weight)
      else fail BadRow { number, reason: "“{weight}” isn't a weight such as 12.25." },
    arm: read_arm(arm) else fail BadRow { number, reason: "“{arm}” isn't an arm such as -30.5." },
    was_aboard: read_answer(aboard.lower_ascii())
      else fail BadRow { number, reason: "“{aboard}” should be yes or no." },
  }
}

fn read_weight(cell: Str) -> Weight? { Weight.of(try Figure.read(cell)) }

fn read_arm(cell: Str) -> Arm? { Arm.of(try Figure.read(cell.replace("−", "-"))) }

table read_answer(cell: Str) -> Bool? {
  "yes" or "y" or "true" => true
  "no" or "n" or "false" => false
  else                   => none
}
