expect [2, 3, 7, 23, 2_000_000_000].map(prime => next_prime(prime)) == [3, 5, 11, 29, 2_000_000_011]

fn dot(weights: [Term], numbers: [Int], prime: Prime) -> Int {
  weights.sum(term => Int(term.value) * numbers[term.at]).floor_mod(prime)
}

test "the weights make the target, as the matrix grows and shrinks" (
  cells: [[i8; 5]; 5],
  wanted: [i32; 5],
) {
  prime = each(2, 7, 2_147_483_647)
  rows = List.filled_by(5, i => List.filled_by(5, j => Int(cells[i][j]) + Int(i == j)))
  columns = List.filled_by(5, j => rows.map(row => row[j]))

  var factors = Factors.new(prime)
  for last in 0..5 {
    (row, column) =
      (remainders(rows[last][..last], prime), remainders(columns[last][..last], prime))
    excess =
      (rows[last][last] - dot(factors.weigh_rows(row), columns[last], prime)).floor_mod(prime)
    if excess == 0 { return }

    smaller = copy factors
    factors.grow(row, column, excess)
    factors.shrink()
    expect factors == smaller
    factors.grow(row, column, excess)

    target = remainders(wanted[..last + 1].map(number => Int(number)), prime)
    for at, value in spread(target, last + 1) {
      expect dot(factors.weigh_rows(target), columns[at], prime) == value
      expect dot(factors.weigh_columns(target), rows[at], prime) == value
    }
  }
}
