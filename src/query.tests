import ./returns { Returns }

const firms = """
  firm,region,staff,notes,sales
  Ash,north,5,,10
  "Birch ""B"" Ltd",north,50,late,20
  Cèdre,south,9,,30
  Dale,west,,and,40
  """

fn selected(text: Str) -> List<Size> {
  select(text, Returns.from_csv(firms, "sales").attributes).records
}

fn problem(text: Str) -> Text {
  _ = selected(text) catch InvalidQuery(e) { return "{e.message}" }
  "none"
}

test "values are compared as they're written" {
  expect selected("all") == [0, 1, 2, 3]
  expect selected("region=north") == [0, 1]
  expect selected("region = North") == []
  expect selected("region != north") == [2, 3]
  expect selected("region in (south, west, east)") == [2, 3]
  expect selected("firm = Cèdre") == [2]
  expect selected(`"firm" = "Birch ""B"" Ltd"`) == [1]
  expect selected(`staff = ""`) == [3]
}

test "order is by number, and leaves out blanks" {
  expect selected("staff < 9") == [0]
  expect selected("staff <= 9") == [0, 2]
  expect selected("staff > 9") == [1]
  expect selected("staff>=9") == [1, 2]
  expect selected("staff > -1") == [0, 1, 2]
  expect selected("not staff > 9") == [0, 2, 3]
}

test "not binds tightest, then and, then or" {
  expect selected("region = west or region = north and staff > 9") == [1, 3]
  expect selected("(region = west or region = north) and staff > 9") == [1]
  expect selected("not region = north and staff > 5") == [2]
  expect selected("not (region = north and staff > 5)") == [0, 2, 3]
}

test "a keyword is a whole word, and may be a value" {
  expect selected("notes = late") == [1]
  expect selected("notes = and and all") == [3]
}

test "no query can select by amount" {
  expect problem(each("sales > 15", "sales = 10", "all or sales in (10)", "not all and sales < 1"))
    == "there's no public column called sales"
}

test "a name that two columns share selects by neither" {
  attributes = Returns.from_csv("firm,,,sales\nAsh,x,y,1\nBirch,y,x,2\n", "sales").attributes
  expect select("firm = Ash", attributes).records == [0]
  expect select(`"" = x`, attributes) fails InvalidQuery { .. }
}

fn has_one(names: [Str], name: Str) -> Bool { names.count(each => each == name) == 1 }

// Row i has a 1 in column i, so a selection shows which column was used.
test "a name is accepted only if exactly one column has it, and then means that one" {
  names = List.filled_by(3, _ => each("", "a", "b"))
  (amount, asked) = (each("", "a"), each("", "a", "b"))
  is_sound = has_one(names, amount) and names.all(name => name == "" or has_one(names, name))

  returns = Returns.from_csv("{names.join(",")}\n1,0,0\n0,1,0\n0,0,1\n", amount) catch _ {
    expect not is_sound
    return
  }

  expect is_sound
  query = "\"{asked}\" = 1"
  if asked != amount and has_one(names, asked) {
    expect select(query, returns.attributes).records.map(record => names[record]) == [asked]
  } else {
    expect select(query, returns.attributes) fails InvalidQuery { .. }
  }
}

test "a mistake is explained" {
  expect problem("region > 3") == `"region" isn't a column of whole numbers`
  expect problem("").contains("expected a column's name")
  expect problem("region").contains("expected =")
  expect problem("region =").contains("expected a value")
  expect problem("staff < 1.5").contains("expected a whole number")
  expect problem(`firm = "Ash`).contains("expected a closing quote")
  expect problem("(all").contains(")")
  expect problem("all all").contains("column 5")
  expect problem("(".repeat(100_000)) == "the query is nested too deeply"
}

const tokens: List<Text> = [
  "all", "not", "and", "or", "in", "(", ")", ",", "=", "!=", "<", "\"", "staff", "9", "é",
]

test "any text is a mistake, or selects what its opposite doesn't" (picks: List<u8>) {
  text = picks.map(pick => tokens[Int(pick) % tokens.size]).join(" ")
  records = selected(text) catch InvalidQuery(_) { return }
  expect (records + selected("not ({text})")).sorted() == [0, 1, 2, 3]
}

expect write_condition("region", "north") == "region = north"
expect write_condition("legal form", `a "b"`) == `"legal form" = "a ""b"""`
expect write_condition("not", "all") == `"not" = all`
expect write_condition("", "") == `"" = ""`

fn reads_as(text: Str, column: Str, value: Str) -> Bool {
  query = parse(text) catch _ { return false }
  query == :condition(column, :one_of(Set.of([value])))
}

fn expect_written_plainly(text: Str) {
  name: Text = if reads_as("{text} = x", text, "x") { text } else { quoted(text) }
  value: Text = if reads_as("x = {text}", "x", text) { text } else { quoted(text) }
  written = write_condition(text, text)
  expect written == "{name} = {value}"
  expect reads_as(written, text, text)
  expect parse("(all) and {written} and {written}")
    == :all_of([parse("all"), parse(written), parse(written)])
}

test "a written condition reads back, and has no quotes that it can do without" (text: Text) {
  expect_written_plainly(text)
}

test "keywords, and symbols at either end of a word, are quoted only if they have to be" {
  for token in tokens { expect_written_plainly(token) }
  for symbol in List.filled_by(128, code => Char(u8(code))) + ['\u{a0}', '\u{feff}'] {
    for text in ["{symbol}", "{symbol}a", "a{symbol}"] { expect_written_plainly(text) }
  }
}

// A plain model of queries, which looks at one row at a time. With so few values, ties are common.
type Value = Int where -2 <= it <= 2
type Field = x | y
type Row { x: Value?, y: Value? }

type Model =
  | all
  | equal(Field, Value?)
  | unequal(Field, Value?)
  | among(Field, Value?, Value?)
  | below(Field, Value)
  | at_most(Field, Value)
  | above(Field, Value)
  | at_least(Field, Value)
  | opposite(Model)
  | both(Model, Model)
  | either(Model, Model)

fn Row.cell(self, field: Field) -> Value? {
  if field is :x { @x } else { @y }
}

fn Model.selects(self, row: Row) -> Bool {
  match self {
    :all => true
    :equal(field, value) => row.cell(field) == value
    :unequal(field, value) => row.cell(field) != value
    :among(field, a, b) => row.cell(field) == a or row.cell(field) == b
    :below(field, bound) => row.cell(field) is some(value) and value < bound
    :at_most(field, bound) => row.cell(field) is some(value) and value <= bound
    :above(field, bound) => row.cell(field) is some(value) and value > bound
    :at_least(field, bound) => row.cell(field) is some(value) and value >= bound
    :opposite(inner) => not inner.selects(row)
    :both(a, b) => a.selects(row) and b.selects(row)
    :either(a, b) => a.selects(row) or b.selects(row)
  }
}

// Returns a value as it's written, both in a query and in CSV.
fn written(value: Value?) -> Text {
  if value is some(number) { "{number}" } else { `""` }
}

// Returns the query's text, with only the parentheses that it needs.
fn Model.query(self) -> Text {
  match self {
    :all => "all"
    :equal(field, value) => "{field.name} = {written(value)}"
    :unequal(field, value) => "{field.name} != {written(value)}"
    :among(field, a, b) => "{field.name} in ({written(a)}, {written(b)})"
    :below(field, bound) => "{field.name} < {bound}"
    :at_most(field, bound) => "{field.name} <= {bound}"
    :above(field, bound) => "{field.name} > {bound}"
    :at_least(field, bound) => "{field.name} >= {bound}"
    :opposite(inner) if inner is :both(_, _) => "not ({inner.query()})"
    :opposite(inner) => "not {inner.operand()}"
    :both(a, b) => "{a.operand()} and {b.operand()}"
    :either(a, b) => "{a.query()} or {b.query()}"
  }
}

fn Model.operand(self) -> Text {
  if self is :either(_, _) { "({@query()})" } else { @query() }
}

test "a query selects the rows that a plain model does" (model: Model, rows: [Row; 8]) {
  var file = "x,sales,y\n"
  for record, row in rows {
    file.add("{written(row.x)},{1 << record},{written(row.y)}\n")
  }

  returns = Returns.from_csv(file, "sales")

  expected = List.filled_by(8, record => Size(record)).filter(record => model.selects(rows[record]))
  selection = select(model.query(), returns.attributes)
  expect selection.records == expected
  expect returns.amounts.total(selection).cents == expected.sum(record => 100 << record)
}
