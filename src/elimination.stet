// Exact Gauss-Jordan elimination over the released sums, one release at a time.
//
// A row is kept as the combination of releases that makes it, and not as a number for each group,
// because there are usually far fewer releases than groups.
import big { Integer }
import bytes { Bytes }
import random
import ./evidence { Attack, Change, Derivation, Shift, add_to_each, group_share }
import ./groups { Group, Groups }
import ./selection { Selection }

data Term { release: Size, weight: Integer }

// A combination of releases that counts the group `pivot` `share` times, and that cancels the pivot
// of every other row. Its terms are in order of release, and their weights have no common factor.
data Row { pivot: Size, share: Integer, terms: List<Term> }

// The reduced form of the first `release_count` releases. One that follows from earlier ones adds
// no row.
pub type Basis { rows: List<Row>, pub readonly release_count: Size }
pub Basis is Bytes

pub type Finding = revealed(Attack) | hidden(Shift)

pub fn Basis.new() -> Basis { Basis { rows: [], release_count: 0 } }

// Eliminates each release that hasn't been eliminated yet.
pub fn Basis.catch_up(edit self, groups: Groups) {
  while @release_count < groups.release_count {
    @eliminate(groups, @release_count)
    @release_count += 1
  }
}

fn Basis.eliminate(edit self, groups: Groups, release: Size) {
  weights = @cancel_pivots(groups, release)
  pivot = choose_pivot(groups, weights) else return

  var terms = List<Term>()
  for at, weight in weights {
    if not weight.is_zero() { terms.push(Term { release: at, weight }) }
  }

  added = Row.in_lowest_terms(pivot, group_share(groups.all[pivot], weights), terms)

  var has_pivot = List.filled(groups.release_count, false)
  for at in groups.all[pivot].releases { has_pivot[at] = true }
  for edit row in @rows {
    var overlap = Integer.from_int(0)
    for term in row.terms {
      if has_pivot[term.release] { overlap = overlap.add(term.weight) }
    }

    if not overlap.is_zero() { row = row.without_pivot_of(added, overlap) }
  }

  @rows.push(added)
}

// Returns a weight for each release, which together take every row's pivot out of `release`.
fn Basis.cancel_pivots(self, groups: Groups, release: Size) -> List<Integer> {
  Derivation { weights, divisor } =
    @match_pivots(groups, pivot => groups.all[pivot].releases.has(release))
  var opposite = weights.map(weight => weight.neg())
  opposite[release] = divisor
  opposite
}

// Returns the only formula in the rows that could give a selection's total.
pub fn Basis.derive(self, groups: Groups, selection: Selection) -> Derivation {
  var is_selected = List.filled(groups.all.size, false)
  for record in selection.records { is_selected[groups.group_of[record]] = true }
  @match_pivots(groups, pivot => is_selected[pivot])
}

// Returns the formula that counts each of these pivots once, and cancels the others.
fn Basis.match_pivots(self, groups: Groups, is_counted: fn(Size) -> Bool) -> Derivation {
  divisor = @common_share(row => is_counted(row.pivot))
  var weights = List.filled(groups.release_count, Integer.from_int(0))
  for row in @rows {
    if not is_counted(row.pivot) { continue }
    factor = divide_exactly(divisor, row.share)
    for term in row.terms {
      weights[term.release] = weights[term.release].add(term.weight.mul(factor))
    }
  }

  Derivation { weights, divisor }
}

// Returns a group that these weights don't cancel. One in the fewest releases keeps the rows short.
fn choose_pivot(groups: Groups, weights: [Integer]) -> Size? {
  var best: Size? = none
  for at, group in groups.all {
    if best is some(other) and groups.all[other].releases.size <= group.releases.size { continue }
    if not group_share(group, weights).is_zero() { best = at }
  }

  best
}

// Returns this row less a multiple of `other`, whose pivot it counts `overlap` times.
fn Row.without_pivot_of(self, other: Row, overlap: Integer) -> Row {
  factor = overlap.neg()
  var terms = List<Term>(), next = 0
  for term in @terms {
    while next < other.terms.size and other.terms[next].release < term.release {
      terms.push(other.terms[next].times(factor))
      next += 1
    }

    var merged = term.times(other.share)
    if next < other.terms.size and other.terms[next].release == term.release {
      merged.weight = merged.weight.add(other.terms[next].weight.mul(factor))
      next += 1
    }

    if not merged.weight.is_zero() { terms.push(merged) }
  }

  for term in other.terms[next..] { terms.push(term.times(factor)) }
  Row.in_lowest_terms(@pivot, @share.mul(other.share), terms)
}

fn Term.times(self, factor: Integer) -> Term {
  Term { release: @release, weight: @weight.mul(factor) }
}

// Without this, the numbers would double in length at each release.
fn Row.in_lowest_terms(pivot: Size, take share: Integer, take terms: List<Term>) -> Row {
  var divisor = copy share
  for term in terms {
    divisor = gcd(divisor, term.weight)
    if divisor.to_int() == 1 { return Row { pivot, share, terms } }
  }

  for edit term in terms { term.weight = divide_exactly(term.weight, divisor) }
  Row { pivot, share: divide_exactly(share, divisor), terms }
}

// Finds out whether the releases reveal a record.
//
// It changes the totals of the groups that aren't pivots at random, and the pivots' to make up for
// that. A lone record that then stays put is either fixed by its row, or unlucky in the draw. The
// draws only affect how long this takes.
pub fn Basis.examine(self, groups: Groups, largest_change: u32 = u32.max_value()) -> Finding {
  require @release_count == groups.release_count

  var rng = random.new(groups.release_count)
  loop {
    shift = @draw_shift(groups, edit rng, largest_change)
    row = @rows.first_where(row => groups.all[row.pivot].size == 1 and not shift.moves(row.pivot))
      else return :hidden(shift)

    attack = row.attack(groups)
    if attack.works(groups) { return :revealed(attack) }
  }
}

// Returns a shift that keeps every sum, with random changes to the groups that aren't pivots.
pub fn Basis.draw_shift(self, groups: Groups, edit rng: random.Rng, largest_change: u32) -> Shift {
  draws = List.filled_by(groups.all.size, _ => u32(1 + rng.below(largest_change)))
  var drifts = List<Int>.filled(groups.release_count, 0)
  for at, group in groups.all { add_to_each(edit drifts, group.releases, draws[at]) }

  scale = @common_share(_ => true)
  var changes = draws.map(draw => Change.scaled(draw))
  for row in @rows {
    var wanted = row.share.mul_int(draws[row.pivot])
    for term in row.terms {
      wanted = wanted.sub(term.weight.mul_int(drifts[term.release]))
    }

    changes[row.pivot] = :exact(wanted.mul(divide_exactly(scale, row.share)))
  }

  Shift { scale, changes }
}

fn Row.attack(self, groups: Groups) -> Attack {
  var weights = List.filled(groups.release_count, Integer.from_int(0))
  for term in @terms { weights[term.release] = term.weight }
  Attack { record: groups.group_of.find(@pivot) else panic("no group is empty"), weights }
}

// Returns the least common multiple of some rows' shares.
fn Basis.common_share(self, is_included: fn(Row) -> Bool) -> Integer {
  var multiple = Integer.from_int(1)
  for row in @rows {
    if is_included(row) {
      multiple = multiple.mul(divide_exactly(row.share.abs(), gcd(multiple, row.share)))
    }
  }

  multiple
}

fn gcd(a: Integer, b: Integer) -> Integer { a.magnitude.gcd(b.magnitude).to_integer() }

fn divide_exactly(number: Integer, divisor: Integer) -> Integer {
  division = number.div_rem_truncated(divisor) else panic("no share or common factor is 0")
  if not division.remainder.is_zero() { panic("a factor divides its multiple") }
  take division.quotient
}
