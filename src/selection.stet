// The records that one query picks out. Records are numbered from 0.

pub type Selection { pub readonly records: List<Size>, pub readonly record_count: Size }
  claim every record in @records { record < @record_count }
  claim is_rising(@records)

pub spec fn is_rising(records: [Size]) -> Bool {
  every j in 0..records.size {
    every i in 0..j { records[i] < records[j] }
  }
}

// Any amounts that the records might have.
pub spec data Supposed { cents: List<Int> }

spec fn Supposed.of(self, record: Int) -> Int { @cents.get(record) else 0 }

pub spec fn Supposed.total(self, selection: Selection) -> Int {
  selection.records.sum(record => @of(record))
}

// Selects record i if `is_selected[i]` is true.
pub fn Selection.of(is_selected: [Bool]) -> Selection {
  claim result.record_count == is_selected.size
  claim every record in 0..is_selected.size { result.records.has(record) == is_selected[record] }

  var records = List<Size>()
  for record in 0..is_selected.size {
    if is_selected[record] { records.push(record) }
  }

  Selection { records, record_count: is_selected.size }
}

// Returns each key that a selected record has, with the selected records that have it.
pub fn Selection.split(self, keys: [u32]) -> List<(u32, Selection)> {
  require keys.size == @record_count
  claim every amounts: Supposed {
    result.sum(part => amounts.total(part.1)) == amounts.total(self)
  }

  groups = @records.group_by(record => keys[record])
  prove every _, records in groups { is_rising(records) }
  proof groups_add_up(self, keys, groups)
  groups.map((key, records) => (key, Selection { records, record_count: @record_count }))
}

proof fn groups_add_up(whole: Selection, keys: [u32], groups: Map<u32, List<Size>>) {
  require keys.size == whole.record_count
  require every record in whole.records { groups.has(keys[record]) }
  require every key, records in groups {
    identical(records, whole.records.filter(record => keys[record] == key))
  }

  claim every amounts: Supposed {
    groups.entry_list().sum(entry => entry.value.sum(record => amounts.of(record)))
      == amounts.total(whole)
  } by {
    sum_by_groups(
      whole.records,
      record => keys.get(record) else 0,
      groups,
      record => amounts.of(record),
    )
  }
}

// Whether `gaps` says how many records are skipped before each of these.
pub spec fn are_gaps_of(gaps: [Size], records: [Size]) -> Bool {
  gaps.size == records.size and every at, record in records {
    record == gaps[at] + if at == 0 { 0 } else { records[at - 1] + 1 }
  }
}

// Returns how many records are skipped before each selected one. Those numbers are small, so they
// take less room in a file than the records' own.
pub fn Selection.gaps(self) -> List<Size> {
  claim are_gaps_of(result, @records)

  List.filled_by(@records.size, at => if at == 0 {
    @records[0]
  } else {
    Size(@records[at] - @records[at - 1] - 1)
  })
}

// Undoes `gaps`. Returns none if they go past the last record.
pub fn Selection.from_gaps(gaps: [Size], record_count: Size) -> Selection? {
  claim if result is some(selection) {
    selection.record_count == record_count and are_gaps_of(gaps, selection.records)
  }

  // The gaps of any selection give back that very selection.
  claim every selection: Selection {
    if selection.record_count == record_count and are_gaps_of(gaps, selection.records) {
      result == selection
    }
  }

  claim never panics

  var records = List<Size>(), next: Size = 0
  for at, gap in gaps {
    invariant next == if at == 0 { 0 } else { records[at - 1] + 1 }
    invariant every selection: Selection {
      if are_gaps_of(gaps, selection.records) { records == selection.records[..at] }
    }

    if gap >= record_count - next { return none }
    records.push(next + gap)
    next += gap + 1
  }

  Selection { records, record_count }
}

test "a selection's gaps read back" (is_selected: List<Bool>) {
  selection = Selection.of(is_selected)
  expect Selection.from_gaps(selection.gaps(), is_selected.size) == selection
}

expect Selection.from_gaps([0, 1], 2) is none
expect Selection.of([true, false, true]).records == [0, 2]
