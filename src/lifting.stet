// Turns solutions modulo a prime into an exact one, by Dixon's method: it finds the unknowns a
// digit at a time, with the prime as the base, until some short fractions have those digits.
import big { Integer }
import ./modular { Prime, Term, remainders, spread }

pub data Fractions { numerators: List<Integer>, denominator: Integer }

// Returns the unknowns that `apply` turns into `target`. `apply` multiplies by a square matrix of
// zeros and ones, and `undo` is its inverse modulo the prime.
pub fn solve(
  take target: List<Int>,
  prime: Prime,
  apply: fn([u32]) -> List<Int>,
  undo: fn([Term]) -> List<Term>,
) -> Fractions {
  // An equation's two sides are less than this many bits longer than the fractions' parts.
  growth = (target.size + target.sum(number => number.abs()) + 1).bit_width()

  var residues = List.filled(target.size, Integer.from_int(0)), modulus = Integer.from_int(1)
  var next_try = 0
  loop {
    digits = undo(remainders(target, prime))
    for digit in digits {
      residues[digit.at] = residues[digit.at].add(modulus.mul_int(digit.value))
    }

    modulus = modulus.mul_int(prime)
    for at, reached in apply(spread(digits, target.size)) {
      if (target[at] - reached) % prime != 0 { panic("the elimination doesn't fit its releases") }
      target[at] = (target[at] - reached) / prime
    }

    // With parts this short, sides that agree modulo `modulus` are too small to differ at all.
    known_bits = modulus.magnitude.bit_length() - 1
    max_bits = min(known_bits - growth, (known_bits - 1) / 2)
    if max_bits <= next_try { continue }
    if find_fractions(residues, modulus, max_bits) is some(fractions) { return fractions }

    // A try at long fractions costs far more than a digit. Waiting until they can be an eighth
    // longer keeps the tries few, and finds at most about an eighth more digits than it needs.
    next_try = max_bits + max_bits / 8
  }
}

// Returns fractions that have these residues, if no part of them needs more than `max_bits`.
fn find_fractions(residues: [Integer], modulus: Integer, max_bits: Int) -> Fractions? {
  var numerators = List<Integer>(), denominator = Integer.from_int(1)
  for residue in residues {
    (numerator, factor) = find_fraction(residue.mul(denominator), modulus, max_bits)
    if factor.to_int() != 1 {
      denominator = denominator.mul(factor)
      if not fits(denominator, max_bits) { return none }
      for edit earlier in numerators { earlier = earlier.mul(factor) }
    }

    numerators.push(numerator)
  }

  if not numerators.all(numerator => fits(numerator, max_bits)) { return none }
  Fractions { numerators, denominator }
}

// Returns a numerator that fits and a positive denominator, by stopping Euclid's algorithm early.
fn find_fraction(residue: Integer, modulus: Integer, max_bits: Int) -> (Integer, Integer) {
  var larger = copy modulus, numerator = divide(residue, modulus).remainder
  var earlier = Integer.from_int(0), denominator = Integer.from_int(1)
  while not fits(numerator, max_bits) {
    big.Division { quotient, remainder } = divide(larger, numerator)
    larger = replace(edit numerator, remainder)
    earlier = replace(edit denominator, earlier.sub(quotient.mul(denominator)))
  }

  if denominator.negative { (numerator.neg(), denominator.neg()) } else { (numerator, denominator) }
}

fn fits(number: Integer, max_bits: Int) -> Bool { number.magnitude.bit_length() <= max_bits }

fn divide(number: Integer, divisor: Integer) -> big.Division {
  number.div_rem_floor(divisor) else panic("no divisor here is 0")
}
