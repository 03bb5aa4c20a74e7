// Elimination over the released sums, one release at a time.
//
// It works modulo a prime, and only finds exact numbers for the evidence. Rarely, the prime or a
// random draw is unlucky. Then the evidence fails its check, and it's time for `start_over`.
import big { Integer }
import bytes { Bytes }
import random
import ./evidence { Attack, Change, Derivation, Shift, add_to_each }
import ./groups { Group, Groups }
import ./lifting
import ./modular { Factors, Prime, Term }
import ./selection { Selection }

// A square part of the first `release_count` releases, from which the rest follow. It has a row
// for each release that doesn't follow from earlier ones, and a column for a record, its pivot.
// A pivot's column has the same number as its row, so here a Term's `at` is always a row.
pub type Basis {
  factors: Factors,
  pivots: Set<Size> = Set(),
  row_of: List<u32?> = [],
  pub readonly release_count: Size = 0,
}

pub Basis is Bytes

pub type Finding = revealed(Attack) | hidden(Shift)

pub fn Basis.new(prime: Prime = 2_000_000_011) -> Basis { Basis { factors: Factors.new(prime) } }

pub fn Basis.prime(self) -> Prime { @factors.prime }

// Eliminates every release again, with another prime and so with other draws.
pub fn Basis.start_over(edit self, groups: Groups) {
  self = Basis.new(modular.next_prime(@prime()))
  @catch_up(groups)
}

// Eliminates each release that hasn't been eliminated yet.
pub fn Basis.catch_up(edit self, groups: Groups) {
  if @release_count == groups.release_count { return }

  var records_in = List<List<Size>>.filled(groups.all.size, [])
  for record, group in groups.group_of { records_in[group].push(record) }

  var groups_in = List<List<u32>>.filled(groups.release_count - @release_count, [])
  for at, group in groups.all {
    for release in group.releases {
      if release >= @release_count { groups_in[release - @release_count].push(u32(at)) }
    }
  }

  for parts in groups_in {
    @eliminate(groups, parts.flat_map(group => records_in[group]))
  }
}

// Eliminates the next release, which is the sum of these records. `groups` needn't have it yet.
pub fn Basis.eliminate(edit self, groups: Groups, records: [Size]) {
  row = @pivots_among(records)
  weights = @by_release(modular.spread(@factors.weigh_rows(row), @pivots.size), 0)
  pivot = choose_pivot(groups, records, group => weigh(group, weights) % @prime())
    else return @pass_over()

  var column = List<Term>()
  for release in groups.all[groups.group_of[pivot.record]].releases {
    if release < @release_count and @row_of[release] is some(earlier_row) {
      column.push(Term { at: earlier_row, value: 1 })
    }
  }

  @factors.grow(row, column, pivot.excess.floor_mod(@prime()))
  @row_of.push(u32(@pivots.size))
  @pivots.add(pivot.record)
  @release_count += 1
}

// Takes note of a release that follows from the earlier ones.
fn Basis.pass_over(edit self) {
  @row_of.push(none)
  @release_count += 1
}

// Undoes the elimination of the last release.
pub fn Basis.take_back(edit self) {
  if @row_of.remove(@release_count - 1) is some(row) {
    @factors.shrink()
    @pivots.swap_remove(@pivot_of(row))
  }

  @release_count -= 1
}

// A record that a new sum counts more or less than the earlier rows imply, and by how much.
data Pivot { record: Size, excess: Int }

// `share` is how many times the earlier rows imply that the sum of `records` counts each of a
// group's records. Returns none if they're right about every record, so that the sum follows.
//
// Both searches prefer the fewest releases, and then the oldest group. Pivots that are alike keep
// the factors sparse and the evidence short.
fn choose_pivot(groups: Groups, records: [Size], share: fn(Group) -> Int) -> Pivot? {
  var counts = List<u32>.filled(groups.all.size, 0), one_per_group = List<Size>()
  for record in records {
    at = groups.group_of[record]
    counts[at] += 1
    if counts[at] == 1 { one_per_group.push(record) }
  }

  pivot_inside(groups, one_per_group, share) else pivot_outside(groups, records, counts, share)
}

// Searches these records, which the sum counts once.
fn pivot_inside(groups: Groups, records: [Size], share: fn(Group) -> Int) -> Pivot? {
  var best: Pivot? = none, lowest = (Int.max_value(), 0)
  for record in records {
    at = groups.group_of[record]
    cost = (Int(groups.all[at].releases.size), Int(at))
    if cost > lowest { continue }

    excess = 1 - share(groups.all[at])
    if excess != 0 { (best, lowest) = (Pivot { record, excess }, cost) }
  }

  best
}

// Searches the records that the sum leaves out. `counts` is how many of each group's it has.
fn pivot_outside(
  groups: Groups,
  records: [Size],
  counts: [u32],
  share: fn(Group) -> Int,
) -> Pivot? {
  var best: Size? = none, fewest = Int.max_value()
  for at, group in groups.all {
    if counts[at] < group.size and group.releases.size < fewest and share(group) != 0 {
      (best, fewest) = (at, group.releases.size)
    }
  }

  group = try best
  inside = Set.of(records.filter(record => groups.group_of[record] == group))
  var others = List<Size>()
  for record, at in groups.group_of {
    if at == group and not inside.has(record) { others.push(record) }
  }

  // One from either end would be in the very next line of a table over sorted returns.
  Pivot { record: others[others.size / 2], excess: -share(groups.all[group]) }
}

// Adds up the weights of a group's releases. Those that come after the last weight have none.
fn weigh(group: Group, weights: [u32]) -> Int {
  group.releases.sum(release => if release < weights.size { Int(weights[release]) } else { 0 })
}

fn Basis.pivot_of(self, row: Size) -> Size { @pivots.key_at(row) }

// Returns a 1 for each row whose pivot is one of these records.
fn Basis.pivots_among(self, records: [Size]) -> List<Term> {
  records.filter_map(record => @pivots.position(record).map(row => Term { at: u32(row), value: 1 }))
}

fn Basis.by_release<T: Copy>(self, by_row: [T], zero: T) -> List<T> {
  @row_of.map(row => if row is some(at) { by_row[at] } else { zero })
}

// Guesses whether the releases reveal a record, by whether a random shift moves every lone one.
pub fn Basis.examine(self, groups: Groups) -> Finding {
  require @release_count == groups.release_count

  shift = @draw_shift(groups)
  for record in @pivots {
    group = groups.group_of[record]
    if groups.all[group].size == 1 and not shift.moves(group) {
      return :revealed(@attack(groups, record))
    }
  }

  :hidden(shift)
}

// Returns an exact change to each group's total that keeps every sum. It changes the groups that
// have no pivot at random, and the others to make up for that.
pub fn Basis.draw_shift(self, groups: Groups) -> Shift {
  var rng = random.new(@prime() + @release_count)
  var draws = List.filled_by(groups.all.size, _ => u32(1 + rng.below(@prime())))
  for record in @pivots { draws[groups.group_of[record]] = 0 }

  amends = lifting.solve(
    @shortfalls(groups, draws),
    @prime(),
    amounts => @sum_pivots(groups, amounts),
    target => @factors.weigh_columns(target),
  )

  var changes = draws.map(draw => Change.scaled(draw))
  for row, amount in take amends.numerators {
    if not amount.is_zero() { changes[groups.group_of[@pivot_of(row)]] = :exact(amount) }
  }

  Shift { scale: take amends.denominator, changes }
}

// Returns what would bring back each row's sum, after these changes to the groups' totals.
fn Basis.shortfalls(self, groups: Groups, changes: [u32]) -> List<Int> {
  var drifts = List<Int>.filled(groups.release_count, 0)
  for at, group in groups.all { add_to_each(edit drifts, group.releases, changes[at]) }
  @by_row(drifts).map(drift => -drift)
}

// Returns each row's sum, if the pivots had these amounts and the other records had none.
fn Basis.sum_pivots(self, groups: Groups, amounts: [u32]) -> List<Int> {
  var sums = List<Int>.filled(groups.release_count, 0)
  for row, amount in amounts {
    add_to_each(edit sums, groups.all[groups.group_of[@pivot_of(row)]].releases, amount)
  }

  @by_row(sums)
}

fn Basis.by_row(self, by_release: [Int]) -> List<Int> {
  var kept = List<Int>()
  for release, row in @row_of {
    if row is not none { kept.push(by_release[release]) }
  }

  kept
}

// Returns the only formula in the rows that could give the total of these records.
pub fn Basis.derive(self, groups: Groups, records: [Size]) -> Derivation {
  formula = lifting.solve(
    modular.spread(@pivots_among(records), @pivots.size).map(times => Int(times)),
    @prime(),
    by_row => {
      weights = @by_release(by_row, 0)
      @pivots.map(record => weigh(groups.all[groups.group_of[record]], weights))
    },
    target => @factors.weigh_rows(target),
  )

  Derivation {
    weights: @by_release(formula.numerators, Integer.from_int(0)),
    divisor: formula.denominator,
  }
}

pub fn Basis.attack(self, groups: Groups, record: Size) -> Attack {
  Attack { record, weights: @derive(groups, [record]).weights }
}

// Returns a nudge for each record, which is a random change to its amount. Together they keep every
// sum, but only modulo the prime, so they're good for a guess and not as evidence.
pub fn Basis.draw_nudges(self, groups: Groups) -> List<u32> {
  var rng = random.new(@prime() + @release_count)
  var nudges = List.filled_by(groups.group_of.size, _ => u32(1 + rng.below(@prime() - 1)))
  for record in @pivots { nudges[record] = 0 }

  var by_group = List<Int>.filled(groups.all.size, 0)
  for record, group in groups.group_of { by_group[group] += nudges[record] }

  shortfalls = @shortfalls(groups, by_group.map(nudge => u32(nudge % @prime())))
  for term in @factors.weigh_columns(modular.remainders(shortfalls, @prime())) {
    nudges[@pivot_of(term.at)] = term.value
  }

  nudges
}

// How much to take off a record's nudge, so that the nudges keep one more sum.
pub data Correction { record: u32, amount: u32 }

// Eliminates the next release, which the nudges change by `drift`, and returns the corrections that
// undo that and keep the other sums. With no drift, it's taken to follow from the earlier ones.
pub fn Basis.eliminate_nudged(
  edit self,
  groups: Groups,
  records: [Size],
  drift: Int,
) -> List<Correction> {
  if drift == 0 {
    @pass_over()
    return []
  }

  @eliminate(groups, records)
  last_row = @pivots.size - 1
  @factors.weigh_columns([Term { at: u32(last_row), value: u32(drift) }])
    .map(term => Correction { record: u32(@pivot_of(term.at)), amount: term.value })
}
