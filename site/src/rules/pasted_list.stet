// Reads an equipment list that was copied from a spreadsheet, or typed with commas.
import csv
import unicode
import ./equipment { Equipment, Listing, Refusal, are_named_apart }
import ./job { Units }
import ./load { Arm, Figure, Weight }
import ./names { is_no_name }

pub data BadRow { number: Int, reason: Text }

pub BadRow is Shown {
  fn text(self) -> Text { "Nothing was added. Row {@number}: {@reason}" }
}

// Adds every row, or none of them. Returns whether one of them had more than its four columns.
pub fn add_all(edit list: Equipment, text: Str, units: Units) -> Bool {
  claim if fails { identical(list, old list) }
  claim list.items.size >= old list.items.size
    and list.items[..old list.items.size] == old list.items
  claim if are_named_apart(old list.items) { are_named_apart(list.items) }
  claim if (old list).has_corrections_apart() { list.has_corrections_apart() }

  var longer = list
  has_unread_cells = add_rows(edit longer, text, units)
  list = longer
  has_unread_cells
}

type Row = end | blank | heading | item(Listing, has_unread_cells: Bool)

// Why a row can't be read as an item.
data Unreadable { reason: Text }

// Rows are numbered as they were pasted, counting the heading and blank ones.
fn add_rows(edit list: Equipment, text: Str, units: Units) -> Bool {
  // The text is repaired first, since a name such as 6" wheel has a bare quote.
  separator = if text.has('\t') { '\t' } else { csv.guess_separator(text) }
  repaired = csv.repair(text, separator, leniency: csv.Leniency { quotes: :allow_bare })

  var reader = csv.reader_with_blank_lines(repaired, separator)
  var number = 0, is_first = true, has_unread_cells = false
  loop {
    number += 1
    row = next_row(edit reader, separator, is_first, units) catch Unreadable(fault) {
      // A first row that can't be read may have been meant as a heading.
      advice: Text = if is_first { " {columns_wanted(units)}" } else { "" }
      fail BadRow { number, reason: "{fault.reason}{advice}" }
    }

    match row {
      :end => return has_unread_cells
      :blank => continue
      :heading => {}
      :item(listing, has_more) => {
        _ = list.add(listing) catch refusal { fail BadRow { number, reason: "{refusal}" } }
        if has_more { has_unread_cells = true }
      }
    }

    is_first = false
  }
}

fn next_row(
  edit reader: csv.Reader,
  separator: csv.Separator,
  is_first: Bool,
  units: Units,
) -> Row {
  bad_quotes = Unreadable { reason: "Check its quotation marks." }
  has_row = reader.next() catch _ { fail bad_quotes }
  if not has_row { return :end }
  if holds_several_rows(reader.row, separator) { fail bad_quotes }

  cells = reader.row.map(cell => Text(cell.trim()))
  if cells.all(cell => cell.is_empty()) { return :blank }
  if is_first and is_heading(cells, units) { return :heading }

  listing = read_listing(cells)
  :item(listing, cells[4..].any(cell => not cell.is_empty()))
}

// Two stray quotes, such as ditto marks, make one cell of all the rows between them. A cell that's
// only wrapped doesn't have a whole row on each side of its line break.
fn holds_several_rows(cells: [Text], separator: csv.Separator) -> Bool {
  cells.join("{Char(separator)}").lines().count(line => line.split(separator).list().size >= 4) > 1
}

fn columns_wanted(units: Units) -> Text {
  "The four columns should be Name, Weight ({units.weight}), Arm ({units.arm}) and Aboard."
}

// A heading is skipped, so it has to say just what the columns will be read as.
fn is_heading(cells: [Text], units: Units) -> Bool {
  [_, weight, arm, aboard, ..] = cells else return false
  is_title(weight, ["weight", "wt"], units.weight)
    and is_title(arm, ["arm", "moment arm"], units.arm)
    and aboard.lower_ascii() == "aboard"
}

fn is_title(cell: Str, titles: [Str], unit: Str) -> Bool {
  plain = unicode.words(cell).join(" ").lower_ascii()
  endings: List<Text> = ["", " ({unit})", "({unit})", ", {unit}", " {unit}"]
  titles.any(title => endings.any(ending => plain == "{title}{ending}"))
}

fn read_listing(cells: [Text]) -> Listing {
  [name, weight, arm, aboard, ..] = cells
    else fail Unreadable { reason: "It needs a name, a weight, an arm, and yes or no." }

  listing = Listing {
    name,
    weight: read_weight(weight)
      else fail Unreadable { reason: "“{weight}” isn't a weight such as 12.25." },
    arm: read_arm(arm) else fail Unreadable { reason: "“{arm}” isn't an arm such as -30.5." },
    was_aboard: read_answer(aboard.lower_ascii())
      else fail Unreadable { reason: "“{aboard}” should be yes or no." },
  }

  if is_no_name(name) { fail Unreadable { reason: "{Refusal.unnamed}" } }
  listing
}

fn read_weight(cell: Str) -> Weight? { Weight.of(try Figure.read(cell)) }

fn read_arm(cell: Str) -> Arm? { Arm.of(try Figure.read(cell.replace("−", "-"))) }

table read_answer(cell: Str) -> Bool? {
  "yes" or "y" or "true" => true
  "no" or "n" or "false" => false
  else                   => none
}
