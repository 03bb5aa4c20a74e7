// A table's footer, which sums up its withheld cells. It isn't recorded, so it mustn't tell anyone
// anything new. That's why it's given no amounts, but only the totals that the table shows.
import ./amounts { Total }
import ./selection { Supposed }
import ./tables { Line, cells_add_up, cells_total }

pub data Footer { record_count: Int, is_shown: Bool }

// `lines` are in the printed order, which ends with the grand total.
pub fn Footer.new(lines: [Line], is_shown: [Bool], least: Int) -> Footer uses nothing {
  require lines.size > 0, is_shown.size == lines.size

  // It counts the records of the withheld cells, and of no other line.
  claim result.record_count == range_list(0, lines.size).sum(at => {
    if is_shown[at] or lines[at].values.has(none) { 0 } else { lines[at].selection.records.size }
  })

  // Its total is withheld if the grand total is, or if a small line has as many records, and only
  // then.
  claim result.is_shown
    == (is_shown[lines.size - 1] and every line in lines {
      line.selection.records.size >= least or line.selection.records.size != result.record_count
    })

  var record_count = 0
  for at, line in lines {
    if line.is_cell() and not is_shown[at] { record_count += line.selection.records.size }
  }

  // All of a small line's cells are withheld, so one with as many records has the very same ones.
  is_small_line =
    record_count < least and lines.any(line => line.selection.records.size == record_count)

  // Adding the shown cells to it would give away a grand total that's withheld.
  Footer { record_count, is_shown: is_shown[lines.size - 1] and not is_small_line }
}

// Whether these amounts would give every total that's shown.
spec fn fit(amounts: Supposed, lines: [Line], totals: [Total?]) -> Bool {
  totals.size == lines.size and every at, line in lines {
    if totals[at] is some(total) { total.cents == amounts.total(line.selection) }
  }
}

// The sum of the withheld cells among the first `end` lines.
spec fn withheld_total(lines: [Line], totals: [Total?], amounts: Supposed, end: Int) -> Int {
  require end <= lines.size, end <= totals.size

  range_list(0, end).sum(at => {
    if totals[at] is not none or lines[at].values.has(none) {
      0
    } else {
      amounts.total(lines[at].selection)
    }
  })
}

// Returns the grand total less the shown cells, or none if the footer's total is withheld.
pub fn Footer.total(self, lines: [Line], totals: [Total?]) -> Total? uses nothing {
  require lines.size > 0, totals.size == lines.size
  claim (result is not none) == @is_shown

  // It's the exact sum of the withheld cells for all amounts that fit the shown totals. So it's
  // right for the real ones, and tells nobody which those are.
  claim every amounts: Supposed {
    if result is some(rest) and cells_add_up(lines) and fit(amounts, lines, totals) {
      rest.cents == withheld_total(lines, totals, amounts, lines.size)
    }
  }

  if not @is_shown { return none }

  var rest = totals[lines.size - 1] else panic("a footer is only shown with the grand total")
  for at, line in lines {
    invariant every amounts: Supposed {
      if cells_add_up(lines) and fit(amounts, lines, totals) {
        rest.cents == withheld_total(lines, totals, amounts, at) + cells_total(lines[at..], amounts)
      }
    }

    if line.is_cell() and totals[at] is some(total) { rest.cents -= total.cents }
  }

  rest
}
