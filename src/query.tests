import ./returns { Returns }

const firms = """
  firm,region,staff,notes,sales
  Ash,north,5,,10
  "Birch ""B"" Ltd",north,50,late,20
  Cèdre,south,9,,30
  Dale,west,,and,40
  """

fn selected(text: Str) -> List<Size> {
  select(text, Returns.from_csv(firms, "sales").attributes).records
}

fn problem(text: Str) -> Text {
  _ = selected(text) catch InvalidQuery(e) { return "{e.message}" }
  "none"
}

test "values are compared as they're written" {
  expect selected("all") == [0, 1, 2, 3]
  expect selected("region=north") == [0, 1]
  expect selected("region = North") == []
  expect selected("region != north") == [2, 3]
  expect selected("region in (south, west, east)") == [2, 3]
  expect selected("firm = Cèdre") == [2]
  expect selected(`"firm" = "Birch ""B"" Ltd"`) == [1]
  expect selected(`staff = ""`) == [3]
}

test "order is by number, and leaves out blanks" {
  expect selected("staff < 9") == [0]
  expect selected("staff <= 9") == [0, 2]
  expect selected("staff > 9") == [1]
  expect selected("staff>=9") == [1, 2]
  expect selected("staff > -1") == [0, 1, 2]
  expect selected("not staff > 9") == [0, 2, 3]
}

test "not binds tightest, then and, then or" {
  expect selected("region = west or region = north and staff > 9") == [1, 3]
  expect selected("(region = west or region = north) and staff > 9") == [1]
  expect selected("not region = north and staff > 5") == [2]
  expect selected("not (region = north and staff > 5)") == [0, 2, 3]
}

test "a keyword is a whole word, and may be a value" {
  expect selected("notes = late") == [1]
  expect selected("notes = and and all") == [3]
}

test "no query can select by amount" {
  expect problem(each("sales > 15", "sales = 10", "all or sales in (10)", "not all and sales < 1"))
    == "there's no public column called sales"
}

test "a mistake is explained" {
  expect problem("region > 3") == `"region" isn't a column of whole numbers`
  expect problem("").contains("expected a column's name")
  expect problem("region").contains("expected =")
  expect problem("region =").contains("expected a value")
  expect problem("staff < 1.5").contains("expected a whole number")
  expect problem(`firm = "Ash`).contains("expected a closing quote")
  expect problem("(all").contains(")")
  expect problem("all all").contains("column 5")
  expect problem("(".repeat(100_000)) == "the query is nested too deeply"
}

const tokens: List<Text> = [
  "all", "not", "and", "or", "in", "(", ")", ",", "=", "!=", "<", "\"", "staff", "9", "é",
]

test "any text is a mistake, or selects what its opposite doesn't" (picks: List<u8>) {
  text = picks.map(pick => tokens[Int(pick) % tokens.size]).join(" ")
  records = selected(text) catch InvalidQuery(_) { return }
  expect (records + selected("not ({text})")).sorted() == [0, 1, 2, 3]
}
