test "a release splits only the groups that it partly selects" {
  var groups = Groups.new(4)
  groups.add(Selection.of([true, true, false, false]))
  groups.add(Selection.of([true, true, true, false]))

  expect groups.group_of == [1, 1, 2, 0]
  expect groups.all == [
    Group { size: 1, releases: [] },
    Group { size: 2, releases: [0, 1] },
    Group { size: 1, releases: [1] },
  ]
}

test "records share a group exactly when every release treated them alike" (rows: List<[Bool; 6]>) {
  var groups = Groups.new(6)
  for row in rows { groups.add(Selection.of(row)) }

  for a in 0..6 {
    for b in 0..6 {
      expect (groups.group_of[a] == groups.group_of[b]) == rows.all(row => row[a] == row[b])
    }
  }
}

test "a selection that was released is found again" (rows: List<[Bool; 3]>, asked: [Bool; 3]) {
  var groups = Groups.new(3)
  for row in rows { groups.add(Selection.of(row)) }

  expect groups.find_release(Selection.of(asked)) == rows.find(asked)
}

// This takes a moment if the search is linear, and many minutes if it's quadratic.
test "a very long history is searched in time" {
  choices = List.filled_by(16, bits => List.filled_by(4, record => (bits >> record) & 1 == 1))
  var rows = List<List<Bool>>(), groups = Groups.new(4)
  for bits in each([0b0011, 0b1111], [0b1111, 0b0011], [0b0011, 0b0110]) {
    rows.grow_by(500_000, choices[bits])
  }

  for row in rows { groups.add(Selection.of(row)) }

  for asked in choices {
    expect groups.find_release(Selection.of(asked)) == rows.find(asked)
  }
}

test "a selection has parts unless it splits a group" (rows: List<[Bool; 5]>, asked: [Bool; 5]) {
  var groups = Groups.new(5)
  for row in rows.first_items(3) { groups.add(Selection.of(row)) }

  if groups.parts_of(Selection.of(asked)) is some(parts) {
    expect groups.group_of.map(group => parts.count(each => each == group))
      == asked.map(is_selected => Int(is_selected))
  } else {
    expect any a in 0..5 {
      any b in 0..5 {
        groups.group_of[a] == groups.group_of[b] and asked[a] != asked[b]
      }
    }
  }
}
