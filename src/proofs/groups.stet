// The terms and the lemmas that show that splitting groups keeps every equation.
part of groups

// How many of these records are in the group.
spec fn members(group_of: [Size], records: [Size], group: Int) -> Int {
  records.count(record => record < group_of.size and group_of[record] == group)
}

// Among the records before `end`, a group has all of its selected ones, and `other` besides if
// that's an unselected record of the group.
proof fn members_fit(group_of: [Size], records: [Size], group: Size, end: Int, other: Int) {
  require 0 <= end <= group_of.size, is_rising(records), every record in records { record < end }
  claim members(group_of, records, group) + Int(
    0 <= other < end and group_of[other] == group and every record in records { record != other }
  ) <= group_of[..end].count_of(group)
  decreases end

  if end > 0 {
    if records.size > 0 and records[records.size - 1] == end - 1 {
      members_fit(group_of, records[..records.size - 1], group, end - 1, other)
    } else {
      members_fit(group_of, records, group, end - 1, other)
    }
  }
}

// Whether a release treated this group as a selection of `count` of its records does.
spec fn Group.matches(self, release: Int, count: Size) -> Bool {
  times = @releases.count_of(release)
  (count == 0 and times == 0) or (count == @size and times == 1)
}

// A release's tally, after `advance` has met it this many times.
spec fn advanced(tally: Int, times: Int, expected: Size) -> Int {
  if times == 0 { return tally }
  if times == 1 and tally == expected { expected + 1 } else { ruled_out }
}

// The records of a release are whole groups.
proof fn sum_splits_no_group(groups: Groups, release: Size, selection: Selection, at: Size) {
  require at < groups.all.size, selection.record_count == groups.group_of.size
  require groups.is_sum_of(release, selection)

  spec count = members(groups.group_of, selection.records, at)
  spec times = groups.all[at].releases.count_of(release)
  claim (count == 0 and times == 0) or (count == groups.all[at].size and times == 1)

  if times == 1 {
    members_fill(groups.group_of, selection.records, at, groups.group_of.size)
  }
}

proof fn part_splits_group(groups: Groups, selection: Selection, at: Size) {
  require at < groups.all.size, selection.record_count == groups.group_of.size
  claim if 0 < members(groups.group_of, selection.records, at) < groups.all[at].size {
    groups.is_split_by(selection)
  }

  if every record, group in groups.group_of { group != at or selection.records.has(record) } {
    members_fill(groups.group_of, selection.records, at, groups.group_of.size)
  }
}

// If all of a group's records before `end` are selected, then all of them are counted.
proof fn members_fill(group_of: [Size], records: [Size], group: Size, end: Int) {
  require 0 <= end <= group_of.size, is_rising(records), every record in records { record < end }
  require every record in 0..end { group_of[record] != group or records.has(record) }
  claim members(group_of, records, group) == group_of[..end].count_of(group)
  decreases end

  if end > 0 {
    if records.size > 0 and records[records.size - 1] == end - 1 {
      members_fill(group_of, records[..records.size - 1], group, end - 1)
    } else {
      members_fill(group_of, records, group, end - 1)
    }
  }
}

// Whether each group's selected records either stay where they are, or get a new group to
// themselves.
spec fn are_separate(homes: [Size]) -> Bool {
  every j in 0..homes.size {
    (homes[j] == j or homes[j] >= homes.size) and every i in 0..j { homes[i] != homes[j] }
  }
}

// Whether `count` records of the group `was` have been given the release and a place in `home`,
// and the rest are left at `at`.
spec fn is_split(
  groups: [Group],
  at: Int,
  home: Int,
  was: Group,
  count: Int,
  release: Size,
) -> Bool {
  0 <= at < groups.size
    and 0 <= home < groups.size
    and (home == at) == (count == 0 or count == was.size)
    and (count == 0
      or (groups[home].size == count and groups[home].releases == was.releases + [release]))
    and (count == was.size
      or (groups[at].size == was.size - count and groups[at].releases == was.releases))
}

// Whether `group` has shrunk by its members among these records, and `home` has just those.
spec fn has_moved(was: [Size], now: [Size], records: [Size], group: Size, home: Size) -> Bool {
  if home == group { return now.count_of(group) == was.count_of(group) }
  moved = members(was, records, group)
  now.count_of(group) == was.count_of(group) - moved and now.count_of(home) == moved
}
