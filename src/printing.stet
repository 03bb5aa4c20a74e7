// Writes a table, or its preview, as CSV.
import ./amounts { Total }
import ./footer { Footer }
import ./query
import ./tables { Reserved, Table }

// What the store answered for each of a table's lines.
pub type Answers = preview(is_shown: List<Bool>) | published(totals: List<Total?>)

pub fn table_csv(wanted: Table, answers: Answers, least: Int) -> Text {
  require answers.is_shown().size == wanted.lines.size

  is_shown = answers.is_shown()
  var text = csv_row(wanted.layout.columns + ["records", "total"])
  for at, line in wanted.lines {
    values: List<Text> = line.values.map(value => value else Reserved.margin.text)
    total = answers.field(is_shown[at], totals => totals[at])
    text.add(table_row(values, line.selection.records.size, total))
  }

  if wanted.layout.has_footer {
    rest = Footer.new(wanted.lines, is_shown, least)
    values = List<Text>.filled(wanted.layout.columns.size, Reserved.footer.text)
    total = answers.field(rest.is_shown, totals => rest.total(wanted.lines, totals))
    text.add(table_row(values, rest.record_count, total))
  }

  text
}

fn Answers.is_shown(self) -> List<Bool> {
  match self {
    :preview(is_shown) => is_shown
    :published(totals) => totals.map(total => total is not none)
  }
}

// Returns what to print for a row's total, or none if that's withheld. `total_from` works it out
// from the lines' totals, which a preview doesn't have.
fn Answers.field(self, is_shown: Bool, total_from: fn([Total?]) -> Total?) -> Text? {
  match self {
    :preview(_) => if is_shown { "shown" } else { none }
    :published(totals) => total_from(totals).map(total => "{total}")
  }
}

fn table_row(take values: List<Text>, record_count: Int, take total: Text?) -> Text {
  csv_row(values + ["{record_count}", total else "withheld"])
}

const needs_quotes = ascii_set(",\"\r\n")

// The csv package would also quote a field that starts with a byte-order mark.
fn csv_row(fields: [Text]) -> Text {
  written = fields.map(field => if field.find_in(needs_quotes) is none {
    field
  } else {
    query.quoted(field)
  })

  "{written.join(",")}\n"
}
