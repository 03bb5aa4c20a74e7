import random
import ./modular { Factors }

// Returns the rows of a random matrix of zeros and ones that has an inverse, and its factors.
fn draw_matrix(seed: u8, size: Size, prime: Prime) -> (List<List<Int>>, Factors) {
  var rng = random.new(seed), rows = List<List<Int>>(), factors = Factors.new(prime)
  while rows.size < size {
    row = List.filled_by(rows.size, _ => Int(rng.chance(0.5)))
    column = List.filled_by(rows.size, _ => Int(rng.chance(0.5)))
    implied = factors.weigh_rows(remainders(row, prime)).sum(term => column[term.at] * term.value)
    corner = Int(implied % prime == 0)
    factors.grow(
      remainders(row, prime),
      remainders(column, prime),
      (corner - implied).floor_mod(prime),
    )
    for at, cell in column { rows[at].push(cell) }
    rows.push(row + [corner])
  }

  (rows, factors)
}

fn checked_solution(seed: u8, target: [Int], prime: Prime) -> Fractions {
  (rows, factors) = draw_matrix(seed, target.size, prime)
  solution = solve(
    target,
    prime,
    unknowns => rows.map(row => List.filled_by(row.size, at => row[at] * unknowns[at]).sum()),
    terms => factors.weigh_columns(terms),
  )

  expect solution.denominator.sign() == 1
  for at, row in rows {
    var sum = Integer.from_int(0)
    for column, cell in row { sum = sum.add(solution.numerators[column].mul_int(cell)) }
    expect sum == solution.denominator.mul_int(target[at])
  }

  solution
}

test "the fractions solve the equations exactly" (seed: u8, target: List<i32>) {
  _ = checked_solution(seed, target.map(number => Int(number)), each(2, 3, 2_147_483_647))
}

test "fractions may outgrow 64 bits" {
  solution = checked_solution(1, List.filled_by(100, at => at - 50), each(2, 2_147_483_647))
  expect not fits(solution.denominator, 128)
}
