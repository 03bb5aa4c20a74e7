import ./plain
import ./selection { Selection }

fn is_revealed(
  rows: [List<Bool>],
  record_count: Size,
  largest_change: u32 = u32.max_value(),
) -> Bool {
  var groups = Groups.new(record_count), basis = Basis.new()
  for row in rows { groups.add(Selection.of(row)) }
  basis.catch_up(groups)

  match basis.examine(groups, largest_change) {
    :revealed(attack) => {
      expect attack.works(groups)
      true
    }
    :hidden(shift) => {
      expect shift.hides_every_record(groups)
      false
    }
  }
}

// Each row is a release, with a 1 for each record that it sums.
fn reveals(rows: [Str]) -> Bool {
  is_revealed(rows.map(row => row.bytes.map(digit => digit == '1')), rows[0].size)
}

expect reveals(["010"])
expect reveals(["111", "110"])
expect not reveals(["000"])
expect not reveals(["110", "011"])
expect not reveals(["1100", "0011", "1111"])

test "a ring of pairs reveals its records only if it's odd, and then it takes halves" {
  expect reveals(["110", "011", "101"])
  expect not reveals(["1100", "0110", "0011", "1001"])
  expect reveals(["11000", "01100", "00110", "00011", "10001"])
}

// With small changes, many draws are unlucky.
test "matches plain elimination, however the draws fall" (rows: List<[Bool; 7]>) {
  sums = rows.first_items(9).map(row => copy row[..])
  expect is_revealed(sums, 7, each(8, u32.max_value())) == plain.reveals_a_record(sums, 7)
}

test "numbers that outgrow 64 bits stay exact" {
  var rng = random.new(1), groups = Groups.new(56), basis = Basis.new()
  for _ in 0..55 {
    groups.add(Selection.of(List.filled_by(56, _ => rng.chance(0.5))))
  }

  basis.catch_up(groups)
  expect basis.rows.any(row => row.share.magnitude.bit_length() > 64)
  expect basis.examine(groups) is :hidden(shift) and shift.hides_every_record(groups)

  // With as many independent sums as records, every amount follows.
  groups.add(Selection.of(List.filled(56, true)))
  basis.catch_up(groups)
  expect basis.examine(groups) is :revealed(attack) and attack.works(groups)
}
