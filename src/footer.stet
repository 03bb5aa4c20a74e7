// A table's footer, which sums up its withheld cells. It isn't recorded, so it mustn't tell anyone
// anything new. That's why it's given no amounts, but only the totals that the table shows.
import ./amounts { Total }
import ./tables { Line }

pub data Footer { record_count: Int, is_shown: Bool }

// `lines` are in the printed order, which ends with the grand total.
pub fn Footer.new(lines: [Line], is_shown: [Bool], least: Int) -> Footer uses nothing {
  require lines.size > 0, is_shown.size == lines.size

  var record_count = 0
  for at, line in lines {
    if line.is_cell() and not is_shown[at] { record_count += line.selection.records.size }
  }

  // All of a small line's cells are withheld, so one with as many records has the very same ones.
  is_small_line =
    record_count < least and lines.any(line => line.selection.records.size == record_count)

  // Adding the shown cells to it would give away a grand total that's withheld.
  Footer { record_count, is_shown: is_shown[lines.size - 1] and not is_small_line }
}

// Returns the grand total less the shown cells, or none if the footer's total is withheld.
pub fn Footer.total(self, lines: [Line], totals: [Total?]) -> Total? uses nothing {
  require lines.size > 0, totals.size == lines.size

  if not @is_shown { return none }

  var rest = totals[lines.size - 1] else panic("a footer is only shown with the grand total")
  for at, line in lines {
    if line.is_cell() and totals[at] is some(total) { rest.cents -= total.cents }
  }

  rest
}
