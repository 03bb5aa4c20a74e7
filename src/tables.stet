// A table's lines, and which records each one covers. It's never given an amount.
import system
import ./query { InvalidQuery }
import ./returns { Attributes, Column }
import ./selection { Selection, Supposed }

// The table that was asked for. It covers the records that the query `filter` selects, or all.
pub data Layout { columns: List<Text>, filter: Text? = none, has_footer: Bool = false }

// `lines` are in the printed order.
pub data Table { layout: Layout, lines: List<Line> }

// It has a value for each column, which is none where a margin takes in all of them.
pub data Line { values: List<Text?>, selection: Selection }

pub data InvalidTable { message: LogLine }

// What's printed in place of a value. No record that the table covers may have the same one.
pub table Reserved | text: Str {
  margin           | "(all)"
  footer           | "(rest)"
}

pub fn Line.is_cell(self) -> Bool { @values.all(value => value is not none) }

pub spec fn cells_total(lines: [Line], amounts: Supposed) -> Int {
  lines.sum(line => if line.is_cell() { amounts.total(line.selection) } else { 0 })
}

// Whether the cells add up to the last line, whatever the amounts. So each of its records is in
// just one cell.
pub spec fn cells_add_up(lines: [Line]) -> Bool {
  lines.size > 0 and every amounts: Supposed {
    cells_total(lines, amounts) == amounts.total(lines[lines.size - 1].selection)
  }
}

pub fn Table.new(layout: Layout, attributes: Attributes) -> Table {
  claim if succeeds { cells_add_up(result.lines) }

  var columns = List<read Column>()
  for at, name in layout.columns {
    if layout.columns[..at].has(name) { fail InvalidTable { message: "{name} is given twice" } }
    columns.push(query.find_column(name, attributes) catch InvalidQuery(problem) {
      fail InvalidTable { message: problem.message }
    })
  }

  covered = query.select(layout.filter else "all", attributes)
  if covered.records.is_empty() {
    fail InvalidTable { message: "the query selects no records" }
  }

  if layout.has_footer { reject_reserved(:footer, columns, covered) }
  reject_reserved(:margin, columns, covered)

  var lines: List<Line> = [Line { values: [], selection: covered }]
  for column in columns { lines = break_down(lines, column) }

  Table { layout, lines }
}

fn reject_reserved(reserved: Reserved, columns: [read Column], covered: Selection) {
  for column in columns {
    code = column.values.find(reserved.text) else continue
    if covered.records.any(record => column.codes[record] == code) {
      value = system.unquoted_line(reserved.text)
      fail InvalidTable { message: "a record's {column.name} is {value}" }
    }
  }
}

// Replaces each line by one for each value that its records have in this column, and their margin.
fn break_down(take lines: List<Line>, column: Column) -> List<Line> {
  claim every amounts: Supposed {
    cells_total(result, amounts) == cells_total(old lines, amounts)
  }

  claim result.last()?.selection == (old lines).last()?.selection

  var finer = List<Line>()
  for done, line in take lines {
    invariant every amounts: Supposed {
      cells_total(finer, amounts) == cells_total((old lines)[..done], amounts)
    }

    invariant finer.last()?.selection == (old lines)[..done].last()?.selection

    var parts = line.selection.split(column.codes)
    parts.sort_by(((code, _)) => column.values[code][..])
    spec sorted = parts
    for at, (code, selection) in take parts {
      invariant every amounts: Supposed {
        cells_total(finer, amounts)
          == cells_total((old lines)[..done], amounts)
            + if line.is_cell() { sorted[..at].sum(part => amounts.total(part.1)) } else { 0 }
      }

      finer.push(Line { values: line.values + [column.values[code]], selection })
    }

    finer.push(Line { values: line.values + [none], selection: take line.selection })
  }

  finer
}

// Returns a query that selects a line's records, for the history.
pub fn Layout.query_for(self, line: Line) -> Text {
  var conditions = List<Text>()
  if @filter is some(filter) { conditions.push("({filter})") }
  for at, column in @columns {
    if line.values[at] is some(value) { conditions.push(query.write_condition(column, value)) }
  }

  if conditions.is_empty() { "all" } else { conditions.join(" and ") }
}
