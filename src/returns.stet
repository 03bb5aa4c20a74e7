// The business returns: public attributes that queries select by, and one confidential amount each.
import bytes { Bytes }
import csv
import ./amounts { Amount, Amounts }

pub data Returns { attributes: Attributes, amounts: Amounts }
pub Returns is Bytes { is_saved = true }

pub data Attributes { record_count: Size, columns: List<Column> } where record_count > 0

// `values` has each of the column's values once, and `codes` has each record's position in it.
pub data Column { name: Text, values: List<Text>, codes: List<u32> }

// Its message never quotes a cell, which may be an amount.
pub type InvalidReturns =
  | no_such_column(name: Text)
  | shared_name(name: Text)
  | bad_amount(line: Size)
  | line_break(line: Size)
  | no_records

pub InvalidReturns is Shown {
  fn text(self) -> LogLine {
    match self {
      :no_such_column(name) => "there's no column called {name}"
      :shared_name(name) => "more than one column is called {name}"
      :bad_amount(line) => "line {line}: expected an amount such as -1234.50, of at most two decimal places and within 92 quadrillion"
      :line_break(line) => "line {line}: a name or a value has a line break in it"
      :no_records => "there are no records"
    }
  }
}

// Reads CSV with a header row. Every column but `amount_column` is public.
pub fn Returns.from_csv(text: Str, amount_column: Str) -> Returns {
  // No query can name the confidential column.
  claim if succeeds {
    every column in result.attributes.columns { column.name != amount_column }
  }

  var input = csv.named_reader(text, ',')
  reject_line_breaks(input.names, input.line)
  amount_at = input.names.find(amount_column) else fail InvalidReturns.no_such_column(amount_column)

  // The reader rejects a repeated name only if it isn't blank.
  if input.names[amount_at + 1..].has(amount_column) {
    fail InvalidReturns.shared_name(amount_column)
  }

  var amounts = List<Amount>()
  var builders = input.names.map(name => ColumnBuilder { name })
  while input.next() {
    reject_line_breaks(input.row, input.line)
    for at, cell in input.row {
      if at == amount_at {
        amounts.push(Amount.read(cell) else fail InvalidReturns.bad_amount(input.line))
      } else {
        builders[at].add(cell)
      }
    }
  }

  if amounts.is_empty() { fail InvalidReturns.no_records }
  _ = builders.remove(amount_at)
  columns = builders.map(builder => builder.column())
  Returns {
    attributes: Attributes { record_count: amounts.size, columns },
    amounts: Amounts.of(amounts),
  }
}

const line_breaks = ascii_set("\r\n")

// Two stray quotes make one cell of all that's between them, which may include a row's amount.
fn reject_line_breaks(cells: [Text], line: Size) {
  if cells.any(cell => cell.find_in(line_breaks) is not none) {
    fail InvalidReturns.line_break(line)
  }
}

type ColumnBuilder { name: Text, code_of: Map<Text, u32> = Map(), codes: List<u32> = [] }

fn ColumnBuilder.add(edit self, value: Str) {
  unused_code = u32(@code_of.size)
  @codes.push(@code_of.get_or_insert(value, unused_code))
}

fn ColumnBuilder.column(self) -> Column {
  Column { name: @name, values: @code_of.keys(), codes: @codes }
}
