// The records that one query picks out. Records are numbered from 0.

pub type Selection { pub readonly records: List<Size>, pub readonly record_count: Size }
  claim every record in @records { record < @record_count }
  claim is_rising(@records)

pub spec fn is_rising(records: [Size]) -> Bool {
  every j in 0..records.size {
    every i in 0..j { records[i] < records[j] }
  }
}

// Selects record i if `is_selected[i]` is true.
pub fn Selection.of(is_selected: [Bool]) -> Selection {
  claim result.record_count == is_selected.size
  claim every record in 0..is_selected.size { result.records.has(record) == is_selected[record] }

  var records = List<Size>()
  for record in 0..is_selected.size {
    if is_selected[record] { records.push(record) }
  }

  Selection { records, record_count: is_selected.size }
}

// Returns how many records are skipped before each selected one. Those numbers are small, so they
// take less room in a file than the records' own.
pub fn Selection.gaps(self) -> List<Size> {
  List.filled_by(@records.size, at => if at == 0 {
    @records[0]
  } else {
    Size(@records[at] - @records[at - 1] - 1)
  })
}

// Undoes `gaps`. Returns none if they go past the last record.
pub fn Selection.from_gaps(gaps: [Size], record_count: Size) -> Selection? {
  var records = List<Size>(), next: Size = 0
  for gap in gaps {
    if gap >= record_count - next { return none }
    records.push(next + gap)
    next += gap + 1
  }

  Selection { records, record_count }
}

test "a selection's gaps read back" (is_selected: List<Bool>) {
  selection = Selection.of(is_selected)
  expect Selection.from_gaps(selection.gaps(), is_selected.size) == selection
}

expect Selection.from_gaps([0, 1], 2) is none
expect Selection.of([true, false, true]).records == [0, 2]
