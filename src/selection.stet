// The records that one query picks out. Records are numbered from 0.

pub type Selection { pub readonly records: List<Size>, pub readonly record_count: Size }
  claim every record in @records { record < @record_count }
  claim is_rising(@records)

pub spec fn is_rising(records: [Size]) -> Bool {
  every j in 0..records.size {
    every i in 0..j { records[i] < records[j] }
  }
}

// Selects record i if `is_selected[i]` is true.
pub fn Selection.of(is_selected: [Bool]) -> Selection {
  claim result.record_count == is_selected.size
  claim every record in 0..is_selected.size { result.records.has(record) == is_selected[record] }

  var records = List<Size>()
  for record in 0..is_selected.size {
    if is_selected[record] { records.push(record) }
  }

  Selection { records, record_count: is_selected.size }
}

expect Selection.of([true, false, true]).records == [0, 2]
