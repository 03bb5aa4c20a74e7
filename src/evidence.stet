// What it means for the released sums to reveal a record or a total, and the evidence that settles
// whether they do. Elimination finds the evidence, and the checks here decide, so a mistake in the
// elimination can't release or refuse anything.
import big { Integer }
import ./groups { Group, Groups }
import ./selection { Selection }

part proofs/evidence

// A weight of any size for each release. Fractions would add nothing, since multiplying by their
// common denominator makes them whole.
pub spec data Combination { weights: List<Int> }

// How many times a record's amount is counted when each release is multiplied by its weight, and
// the results are added.
pub spec fn share(groups: Groups, weights: [Int], record: Int) -> Int {
  require 0 <= record < groups.group_of.size, weights.size == groups.release_count

  range_list(0, groups.release_count)
    .sum(release => weights[release] * groups.coefficient(release, record))
}

// Whether these weights cancel every amount but this record's.
pub spec fn isolates(groups: Groups, weights: [Int], record: Int) -> Bool {
  0 <= record < groups.group_of.size
    and weights.size == groups.release_count
    and share(groups, weights, record) != 0
    and every other in 0..groups.group_of.size {
      other == record or share(groups, weights, other) == 0
    }
}

// Whether some combination of the releases can be solved for one record's amount.
pub spec fn reveals_a_record(groups: Groups) -> Bool {
  any combination: Combination {
    any record in 0..groups.group_of.size { isolates(groups, combination.weights, record) }
  }
}

// Weights for the releases, and a number to divide by once they've been added.
pub spec data Formula { weights: List<Int>, divisor: Int }

// Whether this formula counts each selected record once, and cancels every other.
pub spec fn gives_total(groups: Groups, formula: Formula, selection: Selection) -> Bool {
  formula.weights.size == groups.release_count
    and formula.divisor != 0
    and every record in 0..groups.group_of.size {
      share(groups, formula.weights, record)
        == if selection.records.has(record) { formula.divisor } else { 0 }
    }
}

// Whether the total of these records can be worked out by adding, subtracting and scaling releases.
pub spec fn reveals_total(groups: Groups, selection: Selection) -> Bool {
  any formula: Formula { gives_total(groups, formula, selection) }
}

// Evidence that a record is revealed: the weight to give each release in order to isolate it.
pub data Attack { record: Size, weights: List<Integer> }

pub fn Attack.works(self, groups: Groups) -> Bool {
  require @record < groups.group_of.size, @weights.size == groups.release_count
  claim if result { reveals_a_record(groups) }

  target = groups.group_of[@record]
  if groups.all[target].size > 1 { return false }
  if any at, group in groups.all { group_share(group, @weights).is_zero() == (at == target) } {
    return false
  }

  proof lone_share_isolates(groups, values(@weights), @record)
  true
}

// Evidence that a total is revealed: the formula for it.
pub data Derivation { weights: List<Integer>, divisor: Integer }

pub fn Derivation.works(self, groups: Groups, selection: Selection) -> Bool {
  require @weights.size == groups.release_count, selection.record_count == groups.group_of.size
  claim if result { reveals_total(groups, selection) }

  parts = groups.parts_of(selection) else return false
  if @divisor.is_zero() { return false }

  var times = List<Int>.filled(groups.all.size, 0)
  add_to_each(edit times, parts, 1)
  if any at, group in groups.all {
    group_share(group, @weights).compare(@divisor.mul_int(times[at])) != 0
  } {
    return false
  }

  proof parts_give_total(
    groups,
    Formula { weights: values(@weights), divisor: @divisor.value() },
    parts,
    selection,
  )
  true
}

// Returns the share that these weights give to each record of a group.
fn group_share(group: Group, weights: [Integer]) -> Integer {
  claim result.value() == weighted(group.releases, values(weights))

  var total = Integer.from_int(0)
  for release in group.releases {
    if not weights[release].is_zero() { total = total.add(weights[release]) }
  }

  total
}

// Evidence that no record is revealed: a change to each group's total that leaves every released
// sum as it was, and yet moves each record that's alone in its group. Records that share a group
// need no change, since they can trade amounts with each other.
pub data Shift { scale: Integer, changes: List<Change> }

// Most changes are small multiples of the shift's scale, which add up without big arithmetic.
pub type Change = scaled(u32) | exact(Integer)

pub fn Shift.hides_every_record(self, groups: Groups) -> Bool {
  require @changes.size == groups.all.size
  claim if result { not reveals_a_record(groups) and @changes_no_sum(groups) }

  if any at, group in groups.all { group.size == 1 and not @moves(at) } { return false }
  if not @keeps_every_sum(groups) { return false }

  proof shift_hides(groups, @amounts())
  true
}

// A shift that keeps every sum is also evidence that a total isn't revealed, if it changes that
// total. One that has only part of a group needs no change, since it can trade with the other part.
pub fn Shift.hides_total(self, groups: Groups, selection: Selection) -> Bool {
  require @changes.size == groups.all.size, selection.record_count == groups.group_of.size
  proved require @changes_no_sum(groups)
  claim if result { not reveals_total(groups, selection) }

  parts = groups.parts_of(selection) else {
    proof split_total_is_hidden(groups, selection)
    return true
  }

  var scaled = 0, exact = Integer.from_int(0)
  for at, group in parts {
    invariant @scale.value() * scaled + exact.value() == weighted(parts[..at], @amounts())

    match @changes[group] {
      :scaled(factor) => scaled += factor
      :exact(amount) => exact = exact.add(amount)
    }
  }

  if @scale.mul_int(scaled).add(exact).is_zero() { return false }

  proof changed_total_is_hidden(groups, @amounts(), parts, selection)
  true
}

pub fn Shift.moves(self, group: Size) -> Bool {
  require group < @changes.size
  claim result == (@amounts()[group] != 0)

  match @changes[group] {
    :scaled(factor) => factor != 0 and not @scale.is_zero()
    :exact(amount) => not amount.is_zero()
  }
}

pub spec fn Shift.changes_no_sum(self, groups: Groups) -> Bool { is_unnoticed(groups, @amounts()) }

pub fn Shift.keeps_every_sum(self, groups: Groups) -> Bool {
  require @changes.size == groups.all.size
  claim if result { @changes_no_sum(groups) }

  var scaled = List<Int>.filled(groups.release_count, 0)
  var exact = List.filled(groups.release_count, Integer.from_int(0))
  for at, group in groups.all {
    invariant every release in 0..groups.release_count {
      @scale.value() * scaled[release] + exact[release].value()
        == drift(groups.all, @amounts(), release, at)
    }

    match @changes[at] {
      :scaled(factor) => add_to_each(edit scaled, group.releases, factor)
      :exact(amount) => add_exact_to_each(edit exact, group.releases, amount)
    }
  }

  every release, factor in scaled { @scale.mul_int(factor).add(exact[release]).is_zero() }
}

// Adds `amount` to the total of each of these releases.
pub fn add_to_each(edit totals: [Int], releases: [Int], amount: u32) {
  claim every release, total in totals {
    total == (old totals)[release] + amount * releases.count_of(release)
  }

  if amount == 0 { return }
  for release in releases { totals[release] += amount }
}

fn add_exact_to_each(edit totals: [Integer], releases: [Int], amount: Integer) {
  claim every release, total in totals {
    total.value() == (old totals)[release].value() + amount.value() * releases.count_of(release)
  }

  for at, release in releases {
    invariant every each, total in totals {
      total.value() == (old totals)[each].value() + amount.value() * releases[..at].count_of(each)
    }

    totals[release] = totals[release].add(amount)
  }
}
