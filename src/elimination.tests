import ./plain
import ./rows { groups_after }
import ./selection { Selection }

fn is_revealed(groups: Groups, take basis: Basis = Basis.new()) -> Bool {
  basis.catch_up(groups)

  loop {
    match basis.examine(groups) {
      :revealed(attack) if attack.works(groups) => return true
      :hidden(shift) if shift.hides_every_record(groups) => return false
      else => expect basis.factors.prime < 1000  // Only a small prime is likely to be unlucky.
    }

    basis.start_over(groups)
  }
}

fn reveals(rows: [Str]) -> Bool { is_revealed(groups_after(rows)) }

expect reveals(["010"])
expect reveals(["111", "110"])
expect not reveals(["000"])
expect not reveals(["110", "011"])
expect not reveals(["1100", "0011", "1111"])

test "a ring of pairs reveals its records only if it's odd, and then it takes halves" {
  expect reveals(["110", "011", "101"])
  expect not reveals(["1100", "0110", "0011", "1001"])
  expect reveals(["11000", "01100", "00110", "00011", "10001"])
}

// Small primes are often unlucky, and so are their draws.
test "matches plain elimination, however the draws fall" (rows: List<[Bool; 7]>) {
  sums = rows.first_items(9).map(row => copy row[..])
  var groups = Groups.new(7)
  for sum in sums { groups.add(Selection.of(sum)) }
  expect is_revealed(groups, each(Basis.new(2), Basis.new())) == plain.reveals_a_record(sums, 7)
}

test "numbers that outgrow 64 bits stay exact" {
  var rng = random.new(1), groups = Groups.new(64), basis = Basis.new()
  for _ in 0..63 {
    groups.add(Selection.of(List.filled_by(64, _ => rng.chance(0.5))))
  }

  basis.catch_up(groups)
  expect basis.draw_shift(groups).scale.magnitude.bit_length() > 64
  expect basis.examine(groups) is :hidden(shift) and shift.hides_every_record(groups)

  // With as many independent sums as records, every amount follows.
  groups.add(Selection.of(List.filled(64, true)))
  basis.catch_up(groups)
  expect basis.examine(groups) is :revealed(attack) and attack.works(groups)
}
