// Why evidence about groups settles a question about records.
part of evidence

spec fn values(numbers: [Integer]) -> [Int] { numbers.map(number => number.value()) }

spec fn weighted(releases: [Int], weights: [Int]) -> Int {
  releases.sum(release => if 0 <= release < weights.size { weights[release] } else { 0 })
}

// How much a shift changes each group's total.
spec fn Shift.amounts(self) -> [Int] {
  @changes.map(change => match change {
    :scaled(factor) => @scale.value() * factor
    :exact(amount) => amount.value()
  })
}

// How much a release's sum changes when the totals of the first `end` groups change by `amounts`.
spec fn drift(groups: [Group], amounts: [Int], release: Int, end: Int) -> Int {
  require end <= groups.size, end <= amounts.size

  range_list(0, end).sum(at => amounts[at] * groups[at].releases.count_of(release))
}

spec fn weighted_by_release(releases: [Int], weights: [Int]) -> Int {
  range_list(0, weights.size).sum(release => weights[release] * releases.count_of(release))
}

proof fn weighting_agrees(releases: [Int], weights: [Int]) {
  require every release in releases { 0 <= release < weights.size }
  claim weighted(releases, weights) == weighted_by_release(releases, weights)
  decreases releases.size

  if releases.last() is some(last) {
    rest = releases[..releases.size - 1]
    weighting_agrees(rest, weights)

    sum_differs_at(
      range_list(0, weights.size),
      last,
      release => weights[release] * releases.count_of(release),
      release => weights[release] * rest.count_of(release),
    )
  }
}

proof fn records_have_their_groups_share(groups: Groups, weights: [Int]) {
  require weights.size == groups.release_count
  claim every record, at in groups.group_of {
    share(groups, weights, record) == weighted(groups.all[at].releases, weights)
  } by {
    weighting_agrees(groups.all[at].releases, weights)
  }
}

// Weights that cancel every group but a lone record's isolate that record.
proof fn lone_share_isolates(groups: Groups, weights: [Int], record: Int) {
  require 0 <= record < groups.group_of.size, weights.size == groups.release_count
  require groups.all[groups.group_of[record]].size == 1
  require every at, group in groups.all {
    (weighted(group.releases, weights) != 0) == (at == groups.group_of[record])
  }

  claim reveals_a_record(groups)

  records_have_their_groups_share(groups, weights)
  prove every other, at in groups.group_of { other == record or at != groups.group_of[record] }
}

// The converse: an isolated record is alone in its group, and every other group is canceled.
proof fn isolated_record_is_alone(groups: Groups, weights: [Int], record: Int) {
  require isolates(groups, weights, record)
  claim groups.all[groups.group_of[record]].size == 1
  claim every at, group in groups.all {
    (weighted_by_release(group.releases, weights) != 0) == (at == groups.group_of[record])
  }

  // No group is empty, so each has a record that gives away its share.
  prove every at in 0..groups.all.size { groups.group_of.has(at) }

  prove every other, at in groups.group_of {
    share(groups, weights, other) == weighted_by_release(groups.all[at].releases, weights)
  }

  appears_once(groups.group_of, record)
}

proof fn appears_once(group_of: [Size], record: Int) {
  require 0 <= record < group_of.size
  require every other, at in group_of { other == record or at != group_of[record] }
  claim group_of.count_of(group_of[record]) == 1
}

// The change in a combination of releases can be added up release by release, or group by group.
proof fn drift_of_combination(groups: [Group], amounts: [Int], weights: [Int], end: Int) {
  require 0 <= end <= groups.size, amounts.size == groups.size
  claim range_list(0, weights.size)
      .sum(release => weights[release] * drift(groups, amounts, release, end))
    == range_list(0, end).sum(at => amounts[at] * weighted_by_release(groups[at].releases, weights))
  decreases end

  if end > 0 {
    last = end - 1
    drift_of_combination(groups, amounts, weights, last)
    one_more_group(groups, amounts, weights, last, weights.size)
  }
}

proof fn one_more_group(groups: [Group], amounts: [Int], weights: [Int], at: Int, end: Int) {
  require 0 <= at < groups.size, amounts.size == groups.size, 0 <= end <= weights.size
  claim range_list(0, end)
      .sum(release => weights[release] * drift(groups, amounts, release, at + 1))
    == range_list(0, end).sum(release => weights[release] * drift(groups, amounts, release, at))
      + amounts[at] * range_list(0, end)
        .sum(release => weights[release] * groups[at].releases.count_of(release))
  decreases end

  if end > 0 {
    last = end - 1
    one_more_group(groups, amounts, weights, at, last)
    prove drift(groups, amounts, last, at + 1)
      == drift(groups, amounts, last, at) + amounts[at] * groups[at].releases.count_of(last)
  }
}

// If no release changes, no combination of them does. But one that isolated a record would change
// along with that record.
proof fn shift_defeats(groups: Groups, amounts: [Int], weights: [Int], record: Int) {
  require is_hiding(groups, amounts)
  claim not isolates(groups, weights, record)

  if isolates(groups, weights, record) {
    isolated_record_is_alone(groups, weights, record)
    drift_of_combination(groups.all, amounts, weights, groups.all.size)
    prove range_list(0, weights.size)
        .sum(release => weights[release] * drift(groups.all, amounts, release, groups.all.size))
      == 0
    sum_differs_at(
      range_list(0, groups.all.size),
      groups.group_of[record],
      at => amounts[at] * weighted_by_release(groups.all[at].releases, weights),
      _ => 0,
    )
  }
}

spec fn is_unnoticed(groups: Groups, amounts: [Int]) -> Bool {
  amounts.size == groups.all.size and every release in 0..groups.release_count {
    drift(groups.all, amounts, release, groups.all.size) == 0
  }
}

spec fn is_hiding(groups: Groups, amounts: [Int]) -> Bool {
  is_unnoticed(groups, amounts)
    and every at, group in groups.all { group.size > 1 or amounts[at] != 0 }
}

proof fn shift_hides(groups: Groups, amounts: [Int]) {
  require is_hiding(groups, amounts)
  claim not reveals_a_record(groups)

  prove every combination: Combination {
    every record in 0..groups.group_of.size { not isolates(groups, combination.weights, record) }
  } by {
    shift_defeats(groups, amounts, combination.weights, record)
  }
}

// A formula that counts each of a selection's groups once, and cancels the others, gives its total.
proof fn parts_give_total(groups: Groups, formula: Formula, parts: [Int], selection: Selection) {
  require formula.weights.size == groups.release_count, formula.divisor != 0
  require groups.are_parts_of(parts, selection)
  require every at, group in groups.all {
    weighted(group.releases, formula.weights) == formula.divisor * parts.count_of(at)
  }

  claim reveals_total(groups, selection)

  records_have_their_groups_share(groups, formula.weights)
}

pub proof fn release_is_revealed(groups: Groups, release: Size, selection: Selection) {
  require groups.is_sum_of(release, selection)
  claim reveals_total(groups, selection)

  weights = range_list(0, groups.release_count).map(each => Int(each == release))
  prove every record in 0..groups.group_of.size {
    share(groups, weights, record) == groups.coefficient(release, record)
  } by {
    sum_differs_at(
      range_list(0, groups.release_count),
      release,
      each => weights[each] * groups.coefficient(each, record),
      _ => 0,
    )
  }

  prove gives_total(groups, Formula { weights, divisor: 1 }, selection)
}

// Every formula counts the records of one group alike.
proof fn split_total_is_hidden(groups: Groups, selection: Selection) {
  require groups.is_split_by(selection)
  claim not reveals_total(groups, selection)

  prove every formula: Formula { not gives_total(groups, formula, selection) } by {
    if formula.weights.size == groups.release_count {
      records_have_their_groups_share(groups, formula.weights)
    }
  }
}

// If no release changes, no formula's result does. But one that gave a total would change with it.
proof fn changed_total_is_hidden(
  groups: Groups,
  amounts: [Int],
  parts: [Int],
  selection: Selection,
) {
  require is_unnoticed(groups, amounts), groups.are_parts_of(parts, selection)
  require weighted(parts, amounts) != 0
  claim not reveals_total(groups, selection)

  prove every formula: Formula { not gives_total(groups, formula, selection) } by {
    if gives_total(groups, formula, selection) {
      formula_counts_parts(groups, formula, parts, selection)
      drift_of_combination(groups.all, amounts, formula.weights, groups.all.size)
      prove range_list(0, formula.weights.size).sum(
        release => formula.weights[release] * drift(groups.all, amounts, release, groups.all.size)
      ) == 0
      drift_of_parts(groups.all, amounts, formula, parts, groups.all.size)
      weighting_agrees(parts, amounts)
    }
  }
}

proof fn formula_counts_parts(
  groups: Groups,
  formula: Formula,
  parts: [Int],
  selection: Selection,
) {
  require gives_total(groups, formula, selection), groups.are_parts_of(parts, selection)
  claim every at, group in groups.all {
    weighted_by_release(group.releases, formula.weights) == formula.divisor * parts.count_of(at)
  }

  prove every at in 0..groups.all.size { groups.group_of.has(at) }
  prove every record, at in groups.group_of {
    share(groups, formula.weights, record)
      == weighted_by_release(groups.all[at].releases, formula.weights)
  }
}

proof fn drift_of_parts(groups: [Group], amounts: [Int], formula: Formula, parts: [Int], end: Int) {
  require 0 <= end <= groups.size, amounts.size == groups.size
  require every at, group in groups {
    weighted_by_release(group.releases, formula.weights) == formula.divisor * parts.count_of(at)
  }

  claim range_list(0, end)
      .sum(at => amounts[at] * weighted_by_release(groups[at].releases, formula.weights))
    == formula.divisor * range_list(0, end).sum(at => amounts[at] * parts.count_of(at))
  decreases end

  if end > 0 { drift_of_parts(groups, amounts, formula, parts, end - 1) }
}

pub proof fn same_sums_reveal_alike(a: Groups, b: Groups) {
  require a.has_same_sums(b)
  claim if reveals_a_record(a) { reveals_a_record(b) }

  prove every combination: Combination {
    every record in 0..a.group_of.size {
      if combination.weights.size == a.release_count {
        share(a, combination.weights, record) == share(b, combination.weights, record)
      }
    }
  }
}

// The same weights, with 0 for each later release.
spec fn padded(weights: [Int], size: Int) -> [Int] {
  range_list(0, size).map(release => weights.get(release) else 0)
}

proof fn padding_keeps_share(fewer: Groups, more: Groups, weights: [Int], record: Int, end: Int) {
  require more.starts_with(fewer), weights.size == fewer.release_count
  require 0 <= record < fewer.group_of.size, 0 <= end <= more.release_count
  claim range_list(0, end).sum(
    release => padded(weights, more.release_count)[release] * more.coefficient(release, record)
  )
    == range_list(0, min(end, weights.size))
      .sum(release => weights[release] * fewer.coefficient(release, record))
  decreases end

  if end > 0 { padding_keeps_share(fewer, more, weights, record, end - 1) }
}

proof fn padding_keeps_shares(fewer: Groups, more: Groups, weights: [Int]) {
  require more.starts_with(fewer), weights.size == fewer.release_count
  claim every record in 0..fewer.group_of.size {
    share(more, padded(weights, more.release_count), record) == share(fewer, weights, record)
  } by {
    padding_keeps_share(fewer, more, weights, record, more.release_count)
  }
}

pub proof fn record_stays_revealed(fewer: Groups, more: Groups) {
  require more.starts_with(fewer)
  claim if reveals_a_record(fewer) { reveals_a_record(more) }

  prove every combination: Combination {
    every record in 0..fewer.group_of.size {
      if isolates(fewer, combination.weights, record) { reveals_a_record(more) }
    }
  } by {
    padding_keeps_shares(fewer, more, combination.weights)
  }
}

pub proof fn total_stays_revealed(fewer: Groups, more: Groups, selection: Selection) {
  require more.starts_with(fewer)
  claim if reveals_total(fewer, selection) { reveals_total(more, selection) }

  prove every formula: Formula {
    if gives_total(fewer, formula, selection) { reveals_total(more, selection) }
  } by {
    padding_keeps_shares(fewer, more, formula.weights)
    prove gives_total(
      more,
      Formula { ..formula, weights: padded(formula.weights, more.release_count) },
      selection,
    )
  }
}
