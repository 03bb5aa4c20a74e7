// The query language, which selects records by their public attributes, as in
//
//     region = north and (sector in (retail, "food service") or not staff < 50)
import scan { Scanner }
import system
import ./returns { Attributes, Column }
import ./selection { Selection }

type Query =
  | all_of(List<Query>)
  | any_of(List<Query>)
  | opposite(Query)
  | condition(column: Text, test: Test)

type Test = one_of(Set<Text>) | compare(order: Order, bound: Int)

// Longer symbols come first, so that <= isn't read as <.
table Order | symbol: Str {
  at_most   | "<="
  at_least  | ">="
  below     | "<"
  above     | ">"
}

pub data InvalidQuery { message: LogLine }

// Returns the records that a query selects.
pub fn select(text: Str, attributes: Attributes) -> Selection fails InvalidQuery {
  query = parse(text) catch e {
    fail match e {
      scan.ParseError(problem) => InvalidQuery { message: system.unquoted_line("{problem}") }
      TooDeep(_) => InvalidQuery { message: "the query is nested too deeply" }
    }
  }

  Selection.of(query.matches(attributes))
}

// Returns the column that a query means by this name.
pub fn find_column(name: Str, attributes: Attributes) -> read Column fails InvalidQuery {
  column = attributes.columns.first_where(column => column.name == name)
    else fail InvalidQuery { message: "there's no public column called {name}" }
  if attributes.columns.count(other => other.name == name) > 1 {
    fail InvalidQuery { message: "more than one column is called {name}" }
  }

  column
}

// Writes the condition that a column has this value, with quotes only where they're needed.
pub fn write_condition(column: Str, value: Str) -> Text {
  name = if column is "all" | "not" { quoted(column) } else { write_text(column) }
  "{name} = {write_text(value)}"
}

fn write_text(text: Str) -> Text {
  var input = scan.new(text)
  is_word = not text.is_empty() and eat_word(edit input) == text
  if is_word { text } else { quoted(text) }
}

// Puts text in double quotes, as both a query and CSV do.
pub fn quoted(text: Str) -> Text { "\"{text.replace(`"`, `""`)}\"" }

fn parse(text: Str) -> Query {
  var input = scan.new(text)
  query = parse_any_of(edit input)
  input.expect_end()
  query
}

fn parse_any_of(edit input: Scanner) -> Query {
  var parts: List<Query> = [parse_all_of(edit input)]
  while eat_keyword(edit input, "or") { parts.push(parse_all_of(edit input)) }
  if parts.size == 1 { parts.remove(0) } else { :any_of(parts) }
}

fn parse_all_of(edit input: Scanner) -> Query {
  var parts: List<Query> = [parse_part(edit input)]
  while eat_keyword(edit input, "and") { parts.push(parse_part(edit input)) }
  if parts.size == 1 { parts.remove(0) } else { :all_of(parts) }
}

fn parse_part(edit input: Scanner) -> Query {
  max_depth 200

  if eat_keyword(edit input, "all") { return :all_of([]) }
  if eat_keyword(edit input, "not") { return :opposite(parse_part(edit input)) }
  if not input.eat_token("(") { return parse_condition(edit input) }

  inner = parse_any_of(edit input)
  input.expect_token(")")
  inner
}

fn parse_condition(edit input: Scanner) -> Query {
  column = parse_text(edit input, "a column's name")
  if input.eat_token("=") { return :condition(column, parse_one_value(edit input)) }
  if input.eat_token("!=") {
    return :opposite(:condition(column, parse_one_value(edit input)))
  }

  if eat_keyword(edit input, "in") { return :condition(column, parse_value_list(edit input)) }

  for order in Order.all {
    if not input.eat_token(order.symbol) { continue }
    _ = input.skip_to_token()
    start = input.offset()
    bound = eat_word(edit input).to_int() else fail input.error_at(start, "expected a whole number")
    return :condition(column, :compare(order, bound))
  }

  fail input.error("expected =, !=, <, <=, >, >= or in")
}

fn parse_one_value(edit input: Scanner) -> Test {
  :one_of(Set.of([parse_text(edit input, "a value")]))
}

fn parse_value_list(edit input: Scanner) -> Test {
  input.expect_token("(")
  var values = Set.of([parse_text(edit input, "a value")])
  while input.eat_token(",") { values.add(parse_text(edit input, "a value")) }
  input.expect_token(")")
  :one_of(values)
}

// Reads a word, or text in double quotes, where "" stands for one quote as it does in CSV.
fn parse_text(edit input: Scanner, expected: Str) -> Text {
  if not input.eat_token("\"") {
    word = eat_word(edit input)
    if word.is_empty() { fail input.error("expected {expected}") }
    return word
  }

  var text = ""
  loop {
    text.add(input.eat_until('"'))
    if not input.eat("\"") { fail input.error("expected a closing quote") }
    if not input.eat("\"") { return text }
    text.push('"')
  }
}

const word_ends = ascii_set(" \t\r\n\"(),=!<>")

fn eat_word(edit input: Scanner) -> Text {
  _ = input.skip_to_token()
  input.eat_until_one_of(word_ends)
}

fn eat_keyword(edit input: Scanner, keyword: Str) -> Bool {
  var ahead = input
  if eat_word(edit ahead) != keyword { return false }
  input = ahead
  true
}

// Returns whether each record is selected.
fn Query.matches(self, attributes: Attributes) -> List<Bool> {
  match self {
    :all_of(parts) => {
      var selected = List.filled(attributes.record_count, true)
      for part in parts {
        for record, is_match in part.matches(attributes) { selected[record] &= is_match }
      }

      selected
    }
    :any_of(parts) => {
      var selected = List.filled(attributes.record_count, false)
      for part in parts {
        for record, is_match in part.matches(attributes) { selected[record] |= is_match }
      }

      selected
    }
    :opposite(inner) => inner.matches(attributes).map(is_match => not is_match)
    :condition(name, test) => {
      column = find_column(name, attributes)
      passes = test.passes(column)
      column.codes.map(code => passes[code])
    }
  }
}

// Returns whether each of the column's distinct values passes. A blank one is neither above nor
// below any number.
fn Test.passes(self, column: Column) -> List<Bool> {
  match self {
    :one_of(values) => column.values.map(value => values.has(value))
    :compare(order, bound) => column.values.map(value => {
      if value.is_empty() { return false }
      number = value.to_int()
        else fail InvalidQuery { message: "{column.name} isn't a column of whole numbers" }
      order.holds(number, bound)
    })
  }
}

fn Order.holds(self, number: Int, bound: Int) -> Bool {
  match self {
    :at_most => number <= bound
    :at_least => number >= bound
    :below => number < bound
    :above => number > bound
  }
}
