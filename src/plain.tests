// A slow and obvious model of disclosure for a few records. It has no groups, and uses none of the
// program's code.

// A record is revealed if being told its amount would add nothing to what the sums already say.
pub fn reveals_a_record(sums: [List<Bool>], record_count: Size) -> Bool {
  equations = sums.map(sum => sum.map(is_selected => Int(is_selected)))
  any record in 0..record_count {
    rank(equations + [List.filled_by(record_count, at => Int(at == record))]) == rank(equations)
  }
}

// And so is a total, if being told it would add nothing.
pub fn reveals_total(sums: [List<Bool>], total: [Bool]) -> Bool {
  equations = sums.map(sum => sum.map(is_selected => Int(is_selected)))
  rank(equations + [total.map(is_selected => Int(is_selected))]) == rank(equations)
}

fn rank(take rows: List<List<Int>>) -> Int {
  var count = 0
  while rows.pop() is some(top) {
    column = top.find_where(cell => cell != 0) else continue
    count += 1
    for edit row in rows {
      row = List.filled_by(row.size, at => row[at] * top[column] - top[at] * row[column])
      var divisor = 0
      for cell in row { divisor = divisor.gcd(cell) }
      if divisor > 1 { row = row.map(cell => cell / divisor) }
    }
  }

  count
}
