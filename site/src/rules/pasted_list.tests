fn add_to_empty(text: Str) -> List<Text> {
  var list = Equipment()
  _ = add_all(edit list, text, :pounds_inches)
  list.items.map(item => "{item.name}|{item.weight}|{item.arm}|{item.history.was_aboard}")
}

test "cells from a spreadsheet are read, without their heading or blank rows" {
  expect add_to_empty(
    "Item\tWeight, lb\tArm\tAboard\r\nWheel, 6\" nose\t9.5\t−7\tYes\r\n\t\t\t\r\nELT\t3\t116\tno\r\n"
  ) == ["Wheel, 6\" nose|9.50|-7.00|true", "ELT|3.00|116.00|false"]
}

test "typed rows are read" {
  expect add_to_empty("Oxygen, 14.2, 98, no") == ["Oxygen|14.20|98.00|false"]
}

test "a row is never rounded, guessed at or taken for a heading" {
  row = each("A,1.234,5,no", "A,-1,5,no", "A,2 lb,5 in,no", "A,1,5", "A,1,5,5,no", "A,,5,no")
  expect add_to_empty(row) fails BadRow { number: 1, .. }
}

test "a name can't come twice" {
  expect add_to_empty("A,1,5,no\na,2,6,no") fails BadRow { number: 2, .. }
}

test "only the first row can be a heading" {
  expect add_to_empty("A,1,5,no\nB,weight unknown,5,no") fails BadRow { number: 2, .. }
}

test "each way of saying yes or no is read as what it says" {
  (answer, was_aboard) = each(("Y", true), ("TRUE", true), ("n", false), ("False", false))
  expect add_to_empty("A,1,5,{answer}") == ["A|1.00|5.00|{was_aboard}"]
}

test "a first row whose weight isn't known is refused, and not dropped as a heading" {
  expect add_to_empty("Ballast,weight unknown,5,no\nB,1,5,no") fails BadRow { number: 1, .. }
}

test "ditto marks in a column of notes don't swallow the row between them" {
  expect add_to_empty("A\t3\t20\tno\t\"\nB\t1\t5\tno\t\"\nC\t2\t5\tno") fails BadRow {
    number: 1,
    ..,
  }
}

test "a column that's headed as moments isn't read as arms" {
  expect add_to_empty("Item,Weight,Moment,Aboard\nSeat,20,1600,yes") fails BadRow { number: 1, .. }
}

test "a refusal names the row as it was pasted, counting blank ones" {
  expect add_to_empty("A,3,20,no\n\n\nB,x,20,no") fails BadRow { number: 4, .. }
}

fn has_unread_cells(text: Str) -> Bool {
  var list = Equipment()
  add_all(edit list, text, :pounds_inches)
}

test has_unread_cells {
  "A,1,5,no"                                => false
  "A,1,5,no, ,"                             => false
  "Item,Weight,Arm,Aboard,Count\nA,1,5,no," => false
  "A,1,5,no,2\nB,1,5,no"                    => true
  "A\t1\t5\tno\t\t\nB\t1\t5\tno\t\tspare"   => true
}

// What a line of a spreadsheet may have in it. The last three kinds of line can't be read.
type Line = blank | plain | noted | wrapped_name | ditto | unweighed | cut_short

fn Line.cells(self, number: Int) -> List<Text> {
  (name, weight) = (Text("Part {number}"), Text("{number}"))
  match self {
    :blank => []
    :plain => [name, weight, "-5", "yes"]
    :noted => [name, weight, "-5", "yes", "6\" aft"]
    :wrapped_name => ["\"Part\n{number}\"", weight, "-5", "yes"]
    :ditto => [name, weight, "-5", "yes", "\""]
    :unweighed => [name, "Weight unknown", "-5", "yes"]
    :cut_short => [name, weight]
  }
}

test "every row is added as it was written, or else the first bad one is named" (
  lines: List<Line>,
  has_heading: Bool,
  has_tabs: Bool,
) {
  var rows = List<List<Text>>(), expected = List<Text>(), first_bad: Int? = none
  if has_heading {
    rows.push(["Item", "\"Weight\n(lb)\"", "Moment arm", "Aboard"])
  }

  for line in lines {
    number = rows.size + 1
    rows.push(line.cells(number))
    match line {
      :blank => {}
      :plain | :noted | :wrapped_name => expected.push("Part {number}|{number}.00|-5.00|true")
      :ditto | :unweighed | :cut_short => first_bad = first_bad else number
    }
  }

  text = rows.map(cells => cells.join(if has_tabs { "\t" } else { "," })).join("\n")
  if first_bad is some(number) {
    expect add_to_empty(text) fails BadRow { number: named, .. } and named == number
  } else {
    expect add_to_empty(text).map(item => item.replace("\n", " ")) == expected
    expect has_unread_cells(text) == lines.has(:noted)
  }
}

// Each cell is paired with whether it says just what its column is read as.
const weight_cells: List<(Text, Bool)> = [
  ("Weight", true), ("wt", true), ("WEIGHT (LB)", true), ("Wt(lb)", true), ("Weight, lb", true),
  ("Weight  lb", true), ("Weight (kg)", false), ("Weight (in)", false), ("Weight (lb x 10)", false),
  ("Weight unknown", false), ("Total weight", false), ("lb", false), ("Arm", false), ("", false),
]

const arm_cells: List<(Text, Bool)> = [
  ("Arm", true), ("moment ARM", true), ("Arm (in)", true), ("Moment arm, in", true),
  ("Arm (mm)", false), ("Arm (lb)", false), ("Lateral arm", false), ("Moment", false),
  ("Moment (arm)", false), ("Weight x arm", false), ("Weight", false), ("?", false), ("", false),
]

const aboard_cells: List<(Text, Bool)> = [
  ("Aboard", true), ("ABOARD", true), ("Not aboard", false), ("Aboard today", false),
  ("Removed", false), ("yes", false), ("", false),
]

test "a first row is skipped only if it names each column as it's read, and is otherwise named" {
  (blank_rows, separator) = (each(0, 2), each("\t", ","))
  for (weight, is_weight) in weight_cells {
    for (arm, is_arm) in arm_cells {
      for (aboard, is_aboard) in aboard_cells {
        first = ["Item", weight, arm, aboard].map(cell => "\"{cell}\"").join(separator)
        text = "{"\n".repeat(blank_rows)}{first}\n{["A", "1", "5", "no"].join(separator)}"
        if is_weight and is_arm and is_aboard {
          expect add_to_empty(text) == ["A|1.00|5.00|false"]
        } else {
          expect add_to_empty(text) fails BadRow { number, reason }
            and number == blank_rows + 1
            and reason.contains("Name, Weight (lb), Arm (in) and Aboard")
        }
      }
    }
  }
}

test "a first row says which columns are wanted, however it falls short of being an item" {
  row = each(
    "Equipment list",
    "Item,Weight",
    "Item,Weight,Arm",
    ",1,5,no",
    "A,1,5,maybe",
    "\"A,1,5,no",
  )
  expect add_to_empty("{row}\nB,1,5,no") fails BadRow { number: 1, reason }
    and reason.contains("Name, Weight (lb), Arm (in) and Aboard")
}

// Each bad row has its reason, and whether it can't be read as an item at all.
const bad_rows: List<(Text, Text, Bool)> = [
  ("\"A,1,5,no", "Check its quotation marks.", true),
  ("A,1,5", "It needs a name, a weight, an arm, and yes or no.", true),
  (",x,y,z", "“x” isn't a weight such as 12.25.", true),
  (",1,y,z", "“y” isn't an arm such as -30.5.", true),
  (",1,5,z", "“z” should be yes or no.", true),
  (",1,5,no", "Give the item a name.", true),
  ("\u{a0}\u{200b},1,5,no", "Give the item a name.", true),
  ("A\t1,200\t5\tno", "“1,200” isn't a weight such as 12.25.", true),
  (
    "seat,1,5,no",
    "“seat” is already listed. If this is another one, add its place or serial number.",
    false,
  ),
]

test "the columns are named only for a first row that can't be read as an item" {
  ((row, why, is_unreadable), is_first) = (each(bad_rows), each(true, false))
  var list = Equipment()
  list.add(Listing { name: "Seat", weight: 20, arm: 80, was_aboard: true })

  heading = ["Item", "Weight", "Arm", "Aboard"].join(if row.has('\t') { "\t" } else { "," })
  text = if is_first { row } else { "{heading}\n{row}" }
  columns = " The four columns should be Name, Weight (lb), Arm (in) and Aboard."
  expect add_all(edit list, text, :pounds_inches) fails BadRow { number, reason }
    and number == (if is_first { 1 } else { 2 })
    and reason == "{why}{if is_first and is_unreadable { columns } else { "" }}"
}
