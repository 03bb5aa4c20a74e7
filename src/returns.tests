import ./selection { Selection }

test "the amounts are kept apart from the public columns" {
  returns =
    Returns.from_csv("firm,sales,region\r\n\"Ash, Ltd\",10.5,north\r\nBirch,-3,north\r\n", "sales")

  expect returns.attributes.columns == [
    Column { name: "firm", values: ["Ash, Ltd", "Birch"], codes: [0, 1] },
    Column { name: "region", values: ["north"], codes: [0, 0] },
  ]
  expect returns.amounts.total(Selection.of([true, true])).cents == 750
}

test "an amount is never rounded or guessed" {
  cell = each("", "n/a", "1.005", "\"1,000\"", " 1", "92233720368547758.08")
  expect Returns.from_csv("firm,sales\na,1\nb,{cell}\n", "sales") fails InvalidReturns.bad_amount(3)
}

test "a file that isn't a table of returns is rejected" {
  expect Returns.from_csv("firm,sales\n", "sales") fails InvalidReturns.no_records
  expect Returns.from_csv("firm,sales\na,1\n", "tax") fails InvalidReturns.no_such_column("tax")
  expect Returns.from_csv("", "tax") fails InvalidReturns.no_such_column("tax")
  expect Returns.from_csv("firm,sales\na\n", "sales") fails csv.ParseError {
    kind: :wrong_cell_count,
    ..,
  }
}

test "a second column with the amounts' name doesn't become public" {
  expect Returns.from_csv("sales,sales\n1,1\n", "sales") fails csv.ParseError {
    kind: :duplicate_column,
    ..,
  }
}

test "a second column with no name doesn't become public, if the amounts' has none" {
  expect Returns.from_csv("firm,,\na,1,1\n", "") fails InvalidReturns(_)
}
