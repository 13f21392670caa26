// Reads an equipment list that was copied from a spreadsheet, or typed with commas.
import csv
import unicode
import ./equipment { Equipment, Listing, are_named_apart }
import ./job { Units }
import ./load { Arm, Figure, Weight }

pub data BadRow { number: Int, reason: Text }

pub BadRow is Shown {
  fn text(self) -> Text { "Nothing was added. Row {@number}: {@reason}" }
}

// Adds every row, or none of them. Returns whether one of them had more than its four columns.
pub fn add_all(edit list: Equipment, text: Str, units: Units) -> Bool {
  claim if fails { identical(list, old list) }
  claim list.items.size >= old list.items.size
    and list.items[..old list.items.size] == old list.items
  claim if are_named_apart(old list.items) { are_named_apart(list.items) }
  claim if (old list).has_corrections_apart() { list.has_corrections_apart() }

  var longer = list
  has_unread_cells = add_rows(edit longer, text, units)
  list = longer
  has_unread_cells
}

// Rows are numbered as they were pasted, counting the heading and blank ones.
fn add_rows(edit list: Equipment, text: Str, units: Units) -> Bool {
  // The text is repaired first, since a name such as 6" wheel has a bare quote.
  separator = if text.has('\t') { '\t' } else { csv.guess_separator(text) }
  repaired = csv.repair(text, separator, leniency: csv.Leniency { quotes: :allow_bare })

  var reader = csv.reader_with_blank_lines(repaired, separator)
  var number = 0, is_first = true, has_unread_cells = false
  loop {
    number += 1

    // A first row that can't be read may have been meant as a heading.
    advice: Text = if is_first { " {columns_wanted(units)}" } else { "" }
    bad_quotes = BadRow { number, reason: "Check its quotation marks.{advice}" }
    has_row = reader.next() catch _ { fail bad_quotes }
    if not has_row { return has_unread_cells }
    if holds_several_rows(reader.row, separator) { fail bad_quotes }

    cells = reader.row.map(cell => Text(cell.trim()))
    if cells.all(cell => cell.is_empty()) { continue }
    if not (is_first and is_heading(cells, units)) {
      listing = read_listing(cells, number) catch row {
        fail BadRow { number, reason: "{row.reason}{advice}" }
      }

      _ = list.add(listing) catch refusal {
        fail BadRow { number, reason: "{refusal}{if refusal is :unnamed { advice } else { "" }}" }
      }

      if cells[4..].any(cell => not cell.is_empty()) { has_unread_cells = true }
    }

    is_first = false
  }
}

// Two stray quotes, such as ditto marks, make one cell of all the rows between them. A cell that's
// only wrapped doesn't have a whole row on each side of its line break.
fn holds_several_rows(cells: [Text], separator: csv.Separator) -> Bool {
  cells.join("{Char(separator)}").lines().count(line => line.split(separator).list().size >= 4) > 1
}

fn columns_wanted(units: Units) -> Text {
  "The four columns should be Name, Weight ({units.weight}), Arm ({units.arm}) and Aboard."
}

// A heading is skipped, so it has to say just what the columns will be read as.
fn is_heading(cells: [Text], units: Units) -> Bool {
  [_, weight, arm, aboard, ..] = cells else return false
  is_title(weight, ["weight", "wt"], units.weight)
    and is_title(arm, ["arm", "moment arm"], units.arm)
    and aboard.lower_ascii() == "aboard"
}

fn is_title(cell: Str, titles: [Str], unit: Str) -> Bool {
  plain = unicode.words(cell).join(" ").lower_ascii()
  endings: List<Text> = ["", " ({unit})", "({unit})", ", {unit}", " {unit}"]
  titles.any(title => endings.any(ending => plain == "{title}{ending}"))
}

fn read_listing(cells: [Text], number: Int) -> Listing {
  [name, weight, arm, aboard, ..] = cells
    else fail BadRow { number, reason: "It needs a name, a weight, an arm, and yes or no." }

  Listing {
    name,
    weight: read_weight(weight)
      else fail BadRow { number, reason: "“{weight}” isn't a weight such as 12.25." },
    arm: read_arm(arm) else fail BadRow { number, reason: "“{arm}” isn't an arm such as -30.5." },
    was_aboard: read_answer(aboard.lower_ascii())
      else fail BadRow { number, reason: "“{aboard}” should be yes or no." },
  }
}

fn read_weight(cell: Str) -> Weight? { Weight.of(try Figure.read(cell)) }

fn read_arm(cell: Str) -> Arm? { Arm.of(try Figure.read(cell.replace("−", "-"))) }

table read_answer(cell: Str) -> Bool? {
  "yes" or "y" or "true" => true
  "no" or "n" or "false" => false
  else                   => none
}
