import ./rows { groups_after, selected }

fn attack(record: Size, weights: [Int]) -> Attack {
  Attack { record, weights: weights.map(weight => Integer.from_int(weight)) }
}

test "an attack works only if it leaves exactly its record" {
  groups = groups_after(["111", "110"])
  expect attack(2, [1, -1]).works(groups)
  expect attack(2, [-3, 3]).works(groups)
  expect not attack(2, [0, 0]).works(groups)
  expect not attack(2, [1, 0]).works(groups)
  expect not attack(0, [0, 1]).works(groups)
}

// Changes each record's group by the amount that's given for the record.
fn shift(groups: Groups, amounts: [Int], scale: Int = 1) -> Shift {
  var changes = List<Change>.filled(groups.all.size, :scaled(0))
  for record, amount in amounts {
    changes[groups.group_of[record]] = if amount < 0 {
      :exact(Integer.from_int(amount * scale))
    } else {
      :scaled(u32(amount))
    }
  }

  Shift { scale: Integer.from_int(scale), changes }
}

test "a shift has to keep every sum, and move every lone record" {
  groups = groups_after(["110", "011"])
  expect shift(groups, [1, -1, 1]).hides_every_record(groups)
  expect shift(groups, [1, -1, 1], scale: 7).hides_every_record(groups)
  expect not shift(groups, [1, -1, 2]).hides_every_record(groups)
  expect not shift(groups, [0, 0, 0]).hides_every_record(groups)
  expect not shift(groups, [1, -1, 1], scale: 0).hides_every_record(groups)
}

test "records that share a group needn't move" {
  groups = groups_after(["1100", "1111"])
  expect shift(groups, [0, 0, 0, 0]).hides_every_record(groups)
}

fn derivation(weights: [Int], divisor: Int) -> Derivation {
  Derivation {
    weights: weights.map(weight => Integer.from_int(weight)),
    divisor: Integer.from_int(divisor),
  }
}

test "a derivation works only if it leaves exactly its records, all alike" {
  groups = groups_after(["111111", "110000"])
  expect derivation([1, -1], 1).works(groups, selected("001111"))
  expect derivation([-3, 3], -3).works(groups, selected("001111"))
  expect not derivation([1, -1], 2).works(groups, selected("001111"))
  expect not derivation([0, 0], 0).works(groups, selected("001111"))
  expect not derivation([1, 0], 1).works(groups, selected("001111"))
  expect not derivation([1, -1], 1).works(groups, selected("001110"))
  expect not derivation([1, 1], 1).works(groups, selected("111111"))
}

test "a shift hides a total that it changes, or that has only part of a group" {
  groups = groups_after(["11100", "00111"])
  change = shift(groups, [1, 1, -1, 1, 1], scale: 7)
  expect change.keeps_every_sum(groups)
  expect change.hides_total(groups, selected("11011"))
  expect change.hides_total(groups, selected("01100"))
  expect not change.hides_total(groups, selected("11100"))
}
