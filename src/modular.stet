// Solves a square system of equations modulo a prime, so that no number grows. The system can gain
// a row and a column at a time, and the work depends on how many of its numbers aren't zero.
import bytes { Bytes }

// Two products of numbers below it can be added in an Int.
pub type Prime = Int where 2 <= it < 1 << 31

// A vector is a list of these, in any order. It may leave out its zeros. `at` numbers the matrix's
// rows and its columns alike, since each `grow` adds one of each.
pub data Term { at: u32, value: u32 }

// A matrix, as the product of a lower triangle, a diagonal and an upper triangle. The upper one is
// kept transposed, and the diagonal as its reciprocals.
pub type Factors {
  pub readonly prime: Prime,
  lower: Triangle = Triangle {},
  reciprocals: List<u32> = [],
  upper: Triangle = Triangle {},
}

pub Factors is Bytes

// What's below a diagonal of ones, both by row and by column.
data Triangle { rows: List<List<Term>> = [], columns: List<List<Term>> = [] }

pub fn Factors.new(prime: Prime) -> Factors { Factors { prime } }

// Returns the weights with which the matrix's rows add up to `target`.
pub fn Factors.weigh_rows(self, target: [Term]) -> List<Term> {
  @substitute(@lower.rows, :backward, @reduce(@upper, target))
}

// Returns the weights with which the matrix's columns add up to `target`.
pub fn Factors.weigh_columns(self, target: [Term]) -> List<Term> {
  @substitute(@upper.rows, :backward, @reduce(@lower, target))
}

// Adds a row and a column. `excess` is the number where they meet, less what the weights from
// `weigh_rows(row)` make of the column.
pub fn Factors.grow(edit self, row: [Term], column: [Term], excess: Int) {
  require 0 < excess < @prime

  (left, above) = (@reduce(@upper, row), @reduce(@lower, column))
  @lower.push(left)
  @upper.push(above)
  @reciprocals.push(u32(reciprocal(excess, @prime)))
}

// Undoes the last `grow`.
pub fn Factors.shrink(edit self) {
  @lower.pop()
  @upper.pop()
  _ = @reciprocals.pop()
}

fn Triangle.push(edit self, take row: List<Term>) {
  for term in row {
    @columns[term.at].push(Term { at: u32(@rows.size), value: term.value })
  }

  @rows.push(row)
  @columns.push([])
}

fn Triangle.pop(edit self) {
  row = @rows.pop() else panic("it has grown")
  for term in row { _ = @columns[term.at].pop() }
  _ = @columns.pop()
}

// Divides a vector by one triangle, and then by the diagonal.
fn Factors.reduce(self, triangle: Triangle, target: [Term]) -> List<Term> {
  var terms = @substitute(triangle.columns, :forward, target)
  for edit term in terms {
    term.value = u32(Int(term.value) * @reciprocals[term.at] % @prime)
  }

  terms
}

table Direction | sign: Int {
  forward       | 1
  backward      | -1
}

// Solves a triangle, where `effects[i]` says how unknown i counts toward those that are solved
// later. It only visits the unknowns that the target reaches.
fn Factors.substitute(
  self,
  effects: [List<Term>],
  direction: Direction,
  target: [Term],
) -> List<Term> {
  if target.is_empty() { return [] }

  // A sum is 0 until it's reached, and then from 1 to the prime's square.
  (square, sign) = (@prime * @prime, direction.sign)
  var sums = List<Int>.filled(effects.size, 0), reached = Heap<Int>()
  for term in target {
    if term.value == 0 { continue }
    sums[term.at] = term.value
    reached.push(sign * term.at, (a, b) => a < b)
  }

  var solution = List<Term>()
  while reached.pop((a, b) => a < b) is some(key) {
    at = sign * key
    value = sums[at] % @prime
    if value == 0 { continue }

    solution.push(Term { at: u32(at), value: u32(value) })
    for term in effects[at] {
      if sums[term.at] == 0 { reached.push(sign * term.at, (a, b) => a < b) }
      sum = sums[term.at] - value * term.value
      sums[term.at] = sum + square * Int(sum <= 0)
    }
  }

  solution
}

// By Fermat's little theorem, it's the number to the power of the prime less 2.
fn reciprocal(number: Int, prime: Prime) -> Int {
  var power = 1
  for bit in reverse 0..31 {
    power = power * power % prime
    if ((prime - 2) >> bit) & 1 == 1 { power = power * number % prime }
  }

  power
}

pub fn next_prime(prime: Prime) -> Prime {
  var number = prime + 1
  while any factor in 2..=number.isqrt() { number % factor == 0 } { number += 1 }
  number
}

// Returns a vector's numbers by position, with its zeros.
pub fn spread(terms: [Term], size: Size) -> List<u32> {
  var values = List<u32>.filled(size, 0)
  for term in terms { values[term.at] = term.value }
  values
}

// Returns the vector of these numbers' remainders.
pub fn remainders(numbers: [Int], prime: Prime) -> List<Term> {
  var terms = List<Term>()
  for at, number in numbers {
    if number != 0 {
      terms.push(Term { at: u32(at), value: u32(number.floor_mod(prime)) })
    }
  }

  terms
}
