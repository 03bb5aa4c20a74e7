// The released sums, as equations over the records. Records that every release has treated alike
// share a group, so the algebra needs one unknown for each group and not for each record.
import ./selection { Selection, is_rising }

part proofs/groups

// `releases` lists the releases that include this group's records. They're numbered from 0.
pub data Group { size: Size, releases: List<Int> }

pub type Groups {
  pub readonly all: List<Group>,
  pub readonly group_of: List<Size>,
  pub readonly release_count: Size,
}
  claim every group in @group_of { group < @all.size }
  claim every at, group in @all { group.size > 0 and group.size == @group_of.count_of(at) }
  claim every group in @all {
    every release in group.releases { 0 <= release < @release_count }
  }

// How many times a release counts a record's amount.
pub spec fn Groups.coefficient(self, release: Int, record: Int) -> Int {
  require 0 <= record < @group_of.size

  @all[@group_of[record]].releases.count_of(release)
}

// Whether a release counts each selected record once, and no other record.
pub spec fn Groups.is_sum_of(self, release: Size, selection: Selection) -> Bool {
  release < @release_count and every record in 0..@group_of.size {
    @coefficient(release, record) == if selection.records.has(record) { 1 } else { 0 }
  }
}

pub spec fn Groups.has_sum_of(self, selection: Selection) -> Bool {
  any release in 0..@release_count { @is_sum_of(release, selection) }
}

// Whether these are the equations of `earlier`, followed by any number of others.
pub spec fn Groups.starts_with(self, earlier: Groups) -> Bool {
  @group_of.size == earlier.group_of.size
    and @release_count >= earlier.release_count
    and every release in 0..earlier.release_count {
      every record in 0..@group_of.size {
        @coefficient(release, record) == earlier.coefficient(release, record)
      }
    }
}

// Whether these are the equations of `earlier`, followed by one for the sum of `selection`.
pub spec fn Groups.follows(self, earlier: Groups, selection: Selection) -> Bool {
  @starts_with(earlier)
    and @release_count == earlier.release_count + 1
    and @is_sum_of(earlier.release_count, selection)
}

// Whether both have the same equations, however their groups are numbered.
pub spec fn Groups.has_same_sums(self, other: Groups) -> Bool {
  @starts_with(other) and @release_count == other.release_count
}

// Whether these groups have each selected record once, and no other record.
pub spec fn Groups.are_parts_of(self, parts: [Int], selection: Selection) -> Bool {
  (every group in parts { 0 <= group < @all.size }) and every record, group in @group_of {
    parts.count_of(group) == if selection.records.has(record) { 1 } else { 0 }
  }
}

// Whether a selected record shares its group with one that isn't selected.
pub spec fn Groups.is_split_by(self, selection: Selection) -> Bool {
  any inside in 0..@group_of.size {
    any outside in 0..@group_of.size {
      @group_of[inside] == @group_of[outside]
        and selection.records.has(inside)
        and not selection.records.has(outside)
    }
  }
}

pub fn Groups.new(record_count: Size) -> Groups {
  require record_count > 0
  claim result.group_of.size == record_count and result.release_count == 0

  Groups {
    all: [Group { size: record_count, releases: [] }],
    group_of: List<Size>.filled(record_count, 0),
    release_count: 0,
  }
}

// Adds the equation for the sum of `selection`, and splits each group that it only partly selects.
pub fn Groups.add(edit self, selection: Selection) {
  require selection.record_count == @group_of.size
  claim @follows(old self, selection)

  counts = @count_selected(selection)
  homes = split(edit @all, counts, @release_count)
  move_records(edit @group_of, selection.records, homes)
  @release_count += 1
}

// Returns the release that summed exactly these records, if there is one.
pub fn Groups.find_release(self, selection: Selection) -> Size? {
  require selection.record_count == @group_of.size
  claim if result is some(release) { @is_sum_of(release, selection) }
  claim if result is none { not @has_sum_of(selection) }

  counts = @count_selected(selection)
  prove every release in 0..@release_count {
    every at, group in @all {
      if @is_sum_of(release, selection) { group.matches(release, counts[at]) }
    }
  } by {
    sum_splits_no_group(self, release, selection, at)
  }

  // A release is still a candidate while its tally is the number of selected groups so far.
  var tallies = List<Int>.filled(@release_count, 0), selected_groups = 0
  for at, group in @all {
    invariant every release, tally in tallies {
      tally <= selected_groups
        and (tally == selected_groups)
          == (every earlier in 0..at { @all[earlier].matches(release, counts[earlier]) })
    }

    if counts[at] == 0 {
      rule_out(edit tallies, group.releases)
    } else if counts[at] == group.size {
      advance(edit tallies, group.releases, selected_groups)
      selected_groups += 1
    } else {
      return none
    }
  }

  tallies.find(selected_groups)
}

const ruled_out = -1

fn rule_out(edit tallies: [Int], releases: [Int]) {
  claim every release, tally in tallies {
    tally == if releases.count_of(release) == 0 { (old tallies)[release] } else { ruled_out }
  }

  for release in releases { tallies[release] = ruled_out }
}

// Adds 1 to each of these releases' tallies if it's `expected`, and otherwise rules it out.
fn advance(edit tallies: [Int], releases: [Int], expected: Size) {
  claim every release, tally in tallies {
    tally == advanced((old tallies)[release], releases.count_of(release), expected)
  }

  for at, release in releases {
    invariant every each, tally in tallies {
      tally == advanced((old tallies)[each], releases[..at].count_of(each), expected)
    }

    tallies[release] = if tallies[release] == expected { expected + 1 } else { ruled_out }
  }
}

// Returns the groups that make up a selection, or none if it has only part of one. The time that it
// takes doesn't depend on how many other groups there are.
pub fn Groups.parts_of(self, selection: Selection) -> List<Int>? {
  require selection.record_count == @group_of.size
  claim if result is some(parts) {
    @are_parts_of(parts, selection)
  } else {
    @is_split_by(selection)
  }

  var counts = Map<Int, Int>()
  for at, record in selection.records {
    invariant every group, count in counts { 0 <= group < @all.size and count > 0 }
    invariant every group in 0..@all.size {
      (counts.get(group) else 0) == members(@group_of, selection.records[..at], group)
    }

    counts.increment(@group_of[record])
  }

  prove every record, group in @group_of {
    selection.records.has(record) or members(@group_of, selection.records, group) < @all[group].size
  } by {
    members_fit(@group_of, selection.records, group, @group_of.size, record)
  }

  prove every group, count in counts { count >= @all[group].size or @is_split_by(selection) } by {
    part_splits_group(self, selection, group)
  }

  if counts.any((group, count) => count < @all[group].size) { none } else { counts.keys() }
}

// Returns how many of each group's records are selected.
fn Groups.count_selected(self, selection: Selection) -> List<Size> {
  require selection.record_count == @group_of.size
  claim result.size == @all.size
  claim every group, count in result { count == members(@group_of, selection.records, group) }
  claim every group, count in result { count <= @all[group].size }
  claim every record, group in @group_of {
    if selection.records.has(record) { result[group] > 0 } else { result[group] < @all[group].size }
  }

  var counts = List<Size>.filled(@all.size, 0)
  for at, record in selection.records {
    invariant every group, count in counts {
      count == members(@group_of, selection.records[..at], group)
    }

    counts[@group_of[record]] += 1
  }

  prove every group, count in counts { count <= @all[group].size } by {
    members_fit(@group_of, selection.records, group, @group_of.size, -1)
  }

  prove every record, group in @group_of {
    selection.records.has(record) or counts[group] < @all[group].size
  } by {
    members_fit(@group_of, selection.records, group, @group_of.size, record)
  }

  counts
}

// Gives `release` to `counts[i]` records of each group i, and returns the group that those records
// now belong in. That's a new one, unless they're all of group i.
fn split(edit groups: List<Group>, counts: [Size], release: Size) -> List<Size> {
  proved require counts.size == groups.size
  proved require every at, count in counts { count <= groups[at].size }
  claim result.size == counts.size and groups.size >= counts.size and are_separate(result)
  claim every at, home in result {
    is_split(groups, at, home, (old groups)[at], counts[at], release)
  }

  claim every added in counts.size..groups.size { result.has(added) }

  var homes = List<Size>()
  for at, count in counts {
    invariant homes.size == at and groups.size >= counts.size
    invariant every j in at..counts.size { groups[j] == (old groups)[j] }
    invariant every j, home in homes { home < groups.size and (home == j or home >= counts.size) }

    if count == 0 {
      homes.push(at)
    } else if count == groups[at].size {
      homes.push(at)
      groups[at].releases.push(release)
    } else {
      homes.push(groups.size)
      groups[at].size -= count
      groups.push(Group { size: count, releases: groups[at].releases + [release] })
    }
  }

  homes
}

// Moves each of these records from its group i to `homes[i]`.
fn move_records(edit group_of: List<Size>, records: [Size], homes: [Size]) {
  proved require is_rising(records), every record in records { record < group_of.size }
  proved require are_separate(homes), every group in group_of { group < homes.size }
  claim group_of.size == old group_of.size
  claim every record, group in old group_of {
    group_of[record] == if records.has(record) { homes[group] } else { group }
  }

  claim every group, home in homes { has_moved(old group_of, group_of, records, group, home) }

  for at, record in records {
    invariant every other, group in old group_of {
      group_of[other] == if records[..at].has(other) { homes[group] } else { group }
    }

    invariant every group, home in homes {
      has_moved(old group_of, group_of, records[..at], group, home)
    }

    group_of[record] = homes[group_of[record]]
  }
}
