import ./selection { Selection }

test "the amounts are kept apart from the public columns" {
  returns =
    Returns.from_csv("firm,sales,region\r\n\"Ash, Ltd\",10.5,north\r\nBirch,-3,north\r\n", "sales")

  expect returns.attributes.columns == [
    Column { name: "firm", values: ["Ash, Ltd", "Birch"], codes: [0, 1] },
    Column { name: "region", values: ["north"], codes: [0, 0] },
  ]
  expect returns.amounts.total(Selection.of([true, true])).cents == 750
}

test "an amount is never rounded or guessed" {
  cell = each("", "n/a", "1.005", "\"1,000\"", " 1", "92233720368547758.08")
  expect Returns.from_csv("firm,sales\na,1\nb,{cell}\n", "sales") fails InvalidReturns.bad_amount(3)
}

test "a file that isn't a table of returns is rejected" {
  expect Returns.from_csv("firm,sales\n", "sales") fails InvalidReturns.no_records
  expect Returns.from_csv("firm,sales\na,1\n", "tax") fails InvalidReturns.no_such_column("tax")
  expect Returns.from_csv("", "tax") fails InvalidReturns.no_such_column("tax")
  expect Returns.from_csv("firm,sales\na\n", "sales") fails csv.ParseError {
    kind: :wrong_cell_count,
    ..,
  }
}

test "a second column with the amounts' name doesn't become public" {
  expect Returns.from_csv("sales,sales\n1,1\n", "sales") fails csv.ParseError {
    kind: :duplicate_column,
    ..,
  }
}

test "a second column with no name doesn't become public, if the amounts' has none" {
  expect Returns.from_csv("firm,,\na,1,1\n", "") fails InvalidReturns(_)
}

type Cell = Int where 0 <= it < 12

// Stray quotes can only carry one row's cells into another's by enclosing a line break.
test "a file is stored only if each row is one line, or else the first other row is named" (
  text: Text,
  odd_cells: List<Cell>,
  blank_lines: [Bool; 4],
) {
  odd = "odd{each("", "\n", "\r", "\r\n")}{text}"
  ending = each("\n", "\r\n")
  has_break = odd.has('\n') or odd.has('\r')

  var file = "", line = 0, first_bad_line: Int? = none
  for row, follows_blank in blank_lines {
    if follows_blank { file.add(ending) }
    line += 1 + Int(follows_blank)

    var cells: List<Text> = if row == 0 { ["firm", "sales", "region"] } else { ["a", "1", "b"] }
    for column in 0..3 {
      if not odd_cells.has(row * 3 + column) or (column == 1 and not has_break) { continue }
      cells[column] = "\"{column}{odd.replace(`"`, `""`)}\""
      if has_break and first_bad_line is none { first_bad_line = line }
    }

    file.add("{cells.join(",")}{ending}")
  }

  outcome = "{Returns.from_csv(file, "sales").attributes.record_count} records" catch e { "{e}" }
  expected = if first_bad_line is some(bad) {
    "line {bad}: a name or a value has a line break in it"
  } else {
    "3 records"
  }

  expect outcome == expected
}
