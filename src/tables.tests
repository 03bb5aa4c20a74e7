import csv
import ./printing
import ./returns { Returns }

const firms = """
  firm,region,legal form,sales
  Ash,north,ltd,1
  Birch,"west, isles",,2
  Cedar,north,sole trader,3
  (all),North,ltd,4
  Elm,north,ltd,5
  """

// Unlike `init`, this accepts line breaks in values, since earlier stores may have them.
fn attributes_of(file: Str) -> Attributes {
  rows = csv.rows(file, ',')
  var columns = List<Column>()
  for at, name in rows[0] {
    if name == "sales" { continue }
    cells = rows[1..].map(row => row[at])
    values = Set.of(cells).keys()
    codes = cells.map(cell => u32(values.find(cell) else panic("every cell has a value")))
    columns.push(Column { name, values, codes })
  }

  Attributes { record_count: rows.size - 1, columns }
}

fn table_of(columns: List<Text>, filter: Text? = none, file: Str = firms) -> Table {
  Table.new(Layout { columns, filter }, attributes_of(file))
}

fn Table.blank_csv(self) -> Text {
  printing.table_csv(self, :preview(List.filled(@lines.size, false)), 1)
}

test "a table has a line for each combination that's found, and for every margin" {
  expect table_of(["region", "legal form"]).blank_csv().lines() == [
    "region,legal form,records,total",
    "North,ltd,1,withheld",
    "North,(all),1,withheld",
    "north,ltd,2,withheld",
    "north,sole trader,1,withheld",
    "north,(all),3,withheld",
    `"west, isles",,1,withheld`,
    `"west, isles",(all),1,withheld`,
    "(all),,1,withheld",
    "(all),ltd,3,withheld",
    "(all),sole trader,1,withheld",
    "(all),(all),5,withheld",
  ]
}

test "a line's query has the filter first, and leaves out its margins" {
  whole = table_of(["region", "legal form"])
  queries = whole.lines.map(line => whole.layout.query_for(line))
  expect queries[3] == `region = north and "legal form" = "sole trader"`
  expect queries[6..8] == [`region = "west, isles"`, `"legal form" = ""`]
  expect queries[10] == "all"

  filtered = table_of(["region"], "firm=Ash or firm=Elm")
  expect filtered.lines.map(line => filtered.layout.query_for(line))
    == ["(firm=Ash or firm=Elm) and region = north", "(firm=Ash or firm=Elm)"]
}

test "values are sorted by code point, and quoted only for a comma, a quote or a line break" {
  fields: List<Text> = [
    "",
    " a ",
    `""""`,
    "10",
    "9",
    "Z",
    "\"a\n\"",
    "\"a\r\"",
    "é",
    "\u{feff}a",
    "\u{1f600}",
  ]
  file = "sales,\"a,b\"\n" + fields.reversed().map(field => "1,{field}\n").join("")
  expect table_of(["a,b"], none, file).blank_csv()
    == "\"a,b\",records,total\n"
      + fields.map(field => "{field},1,withheld\n").join("")
      + "(all),11,withheld\n"
}

test "a column has to be public, and given once" {
  expect table_of(["region", each("sales", "size", "region")]) fails InvalidTable { .. }
  expect table_of([""], none, ",,sales\na,b,1\n") fails InvalidTable { .. }
  expect table_of([""], none, ",sales\na,1\n").lines.size == 2
}

test "a filter has to be valid, and select something" {
  expect table_of(["region"], each("", "sales > 1", "all) or (all")) fails InvalidQuery { .. }
  expect table_of(["region"], "region = south") fails InvalidTable { .. }
}

test "a value of (all) is a mistake only if the table covers it" {
  expect table_of(["region", "firm"]) fails InvalidTable { .. }
  expect table_of(["firm"], "region = north").lines.size == 4
}

test "a value of (rest) is a mistake only if a table with a footer covers it" {
  attributes = Returns.from_csv("a,b,sales\nx,p,1\ny,(rest),2\n", "sales").attributes
  layout = Layout { columns: ["a", "b"], has_footer: true }
  expect Table.new(layout, attributes) fails InvalidTable { .. }
  expect Table.new(Layout { ..layout, has_footer: false }, attributes).lines.size == 7
  expect Table.new(Layout { ..layout, filter: "a = x" }, attributes).lines.size == 4
  expect Table.new(Layout { ..layout, columns: ["a"] }, attributes).lines.size == 3
}

type Pick = Int where 0 <= it < 3

test "each line has the records that its query selects, and each record is in all of its lines" (
  values: [Text; 3],
  rows: [[Pick; 3]; 6],
) {
  names: List<Text> = ["all", "b c", "d"]
  var file = "all,b c,d,sales\n"
  for row in rows {
    csv.add_exact_row(edit file, row.map(pick => values[pick]) + ["1"], ',')
  }

  attributes = attributes_of(file)

  layout = Layout { columns: names[..each(1, 2, 3)] }
  if rows.any(row => row[..layout.columns.size].any(pick => values[pick] == "(all)")) {
    expect Table.new(layout, attributes) fails InvalidTable { .. }
    return
  }

  lines = Table.new(layout, attributes).lines
  expect Set.of(lines.map(line => line.values)).size == lines.size
  for line in lines {
    expect line.selection == query.select(layout.query_for(line), attributes)
    expect not line.selection.records.is_empty()
  }

  for record in 0..6 {
    expect lines.count(line => line.selection.records.has(record)) == 1 << layout.columns.size
  }
}
