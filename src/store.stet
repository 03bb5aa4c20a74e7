// The storage engine. A store is a folder that holds the returns, which never change, a journal of
// the sums that have been released, and a checkpoint that saves work when the store is opened.
import file_trees
import io
import system
import ./amounts { Amounts, Total }
import ./checkpoint { Checkpoint }
import ./evidence { reveals_a_record }
import ./gate { Gate }
import ./groups { Groups }
import ./journal { Damaged, Journal, Turn }
import ./plan { Plan, exposes_small_line }
import ./query
import ./releases {
  Release, are_entries_for, are_sums_of, decode_release, encode_lines, encode_release, selection_in,
}
import ./returns { Returns }
import ./sealed
import ./tables { Table }

part proofs/store

pub type Store { returns: Returns, journal: Journal, gate: Gate, checkpointed_releases: Size }
  // The gate knows of every release that this run has read or written, and of no other.
  claim @gate.groups.group_of.size == @returns.attributes.record_count
  claim are_sums_of(@gate.groups, @journal.entries)

pub type Answer = total(Total) | refused

pub fn Store.open(take folder: io.Folder) -> Store {
  claim if succeeds { result.journal.folder.name == old folder.name }

  var (returns, log) = open_files(folder)
  checkpoint = Checkpoint.load(log.folder)

  var gate = Gate.new(returns.attributes.record_count), checkpoint_fits = false
  log.read_on((entry, mark) => {
    replay(edit gate, entry)
    if checkpoint?.mark == mark { checkpoint_fits = true }
  })

  if checkpoint_fits and take checkpoint is some(saved) { gate.resume(saved.basis) }
  checkpointed_releases = gate.basis.release_count
  Store { returns, journal: log, gate, checkpointed_releases }
}

// Returns a store's returns, and its journal with nothing read yet.
fn open_files(take folder: io.Folder) -> (Returns, Journal) {
  contents = folder.read("returns")
  seed = sealed.checksum(contents) else fail Damaged { file: "returns" }
  returns = sealed.decode<Returns>(contents) else fail Damaged { file: "returns" }
  (returns, Journal.new(folder, seed))
}

fn replay(edit gate: Gate, entry: [u8]) {
  // The gate gains the sum that the entry names, and loses none. No entry is passed over.
  claim if selection_in(entry, old gate.groups.group_of.size) is some(selection) {
    succeeds and gate.groups.follows(old gate.groups, selection)
  } else {
    fails and gate.groups == old gate.groups
  }

  selection = selection_in(entry, gate.groups.group_of.size) else fail Damaged { file: "log" }
  gate.recall(selection)
}

// Waits for this run's turn, and brings the gate up to date with what other runs have released.
fn Store.take_turn(edit self) -> Turn {
  claim (old @journal.entries).is_prefix_of(@journal.entries) and @returns == old @returns
  claim @journal.folder.name == old @journal.folder.name
  claim Journal.take_turn.calls.size <= 1
  claim if succeeds {
    Journal.take_turn returned _ and journal.has_read_head(@journal.folder, @journal.end)
  }

  turn = @journal.take_turn((entry, _) => replay(edit @gate, entry))
  @gate.catch_up()
  turn
}

// Returns the total of the records that a query selects, or refuses to.
pub fn Store.ask(edit self, text: Str) -> Answer {
  // The gate only decides while this run has its turn, and so has read every earlier release.
  claim before Gate.decide(_, _) {
    Journal.take_turn returned _ and Journal.end_turn never called
  }

  claim if succeeds { Journal.end_turn called }

  // It only writes or refuses from the head that it read in that turn, so the head never goes back.
  claim before Journal.append(log, _, _) { journal.has_read_head(log.folder, log.end) }
  claim before Journal.confirm(log, _) { journal.has_read_head(log.folder, log.end) }
  claim if succeeds and result is :refused { journal.has_read_head(@journal.folder, @journal.end) }

  // Amounts are only added up once the gate has passed that very selection, and the journal has
  // reached the disk.
  claim before Amounts.total(_, summed) {
    (Gate.decide(_, summed) returned :allowed(_) and Journal.append returned _)
      or (Gate.decide(_, summed) returned :repeat(_) and Journal.confirm returned _)
  }

  // What's recorded is the selection that the gate allowed.
  claim before Journal.append(_, _, entries) {
    any Gate.decide(_, decided) returned :allowed(_) { entries == [encode_release(text, decided)] }
  }

  // The answer is a refusal exactly when the gate's is, and then no amount has been added up.
  claim if succeeds { (result is :refused) == (Gate.decide returned :refused(_)) }
  claim if succeeds and result is :refused { Amounts.total never called }

  // No release is forgotten and no return changes, even if this fails.
  claim (old @journal.entries).is_prefix_of(@journal.entries) and @returns == old @returns
  claim @journal.folder.name == old @journal.folder.name

  // A total is of the records that the query selects. The gate knows of that sum from now on, and
  // the head that's on disk covers it.
  claim if succeeds and result is :total(total) {
    selected = query.select(text, @returns.attributes)
    total == @returns.amounts.total(selected)
      and @gate.groups.has_sum_of(selected)
      and journal.has_saved_head(@journal.folder, @journal.end)
  }

  // After a new release, the whole history reveals no record.
  claim if succeeds and Journal.append called { not reveals_a_record(@gate.groups) }

  // A query is refused only if its sum would reveal a record along with that history, and then
  // nothing is added to the log.
  claim if succeeds and result is :refused {
    selected = query.select(text, @returns.attributes)
    Journal.append never called and any groups: Groups {
      groups.follows(@gate.groups, selected) and reveals_a_record(groups)
    }
  }

  selection = query.select(text, @returns.attributes)
  var turn = @take_turn()
  match @gate.decide(selection) {
    :refused(_) => {
      @journal.end_turn(turn)
      return :refused
    }
    :repeat(_) => @journal.confirm(turn)
    :allowed(next) => {
      @journal.append(edit turn, [encode_release(text, selection)])
      @gate = next
    }
  }

  @journal.end_turn(turn)
  :total(@returns.amounts.total(selection))
}

pub fn Store.lay_out(self, layout: tables.Layout) -> Table {
  Table.new(layout, @returns.attributes)
}

// Releases a table's lines in one turn. Returns each one's total, or none if it's withheld.
pub fn Store.publish(edit self, wanted: Table, least: Int) -> List<Total?> {
  // The lines are decided and recorded in one turn, so nobody else's query comes between them.
  claim Journal.take_turn.calls.size <= 1 and Plan.new.calls.size <= 1
  claim before Plan.new(_, _, _) {
    Journal.take_turn returned _ and Journal.end_turn never called
  }

  claim before Journal.append(log, _, _) {
    Journal.end_turn never called and journal.has_read_head(log.folder, log.end)
  }

  claim before Journal.confirm(log, _) { journal.has_read_head(log.folder, log.end) }

  // What's recorded is the lines that the plan releases, all in one write.
  claim Journal.append.calls.size <= 1
  claim before Journal.append(_, _, entries) {
    any Plan.new(_, _, _) returned planned { are_entries_for(entries, wanted, planned.releases) }
  }

  // No release is forgotten and no return changes, even if this fails.
  claim (old @journal.entries).is_prefix_of(@journal.entries) and @returns == old @returns

  // However few of those reach the disk, it has given away no record and no more small lines.
  claim before Journal.append(_, _, _) {
    any Plan.new(start, _, _) returned planned {
      every written: Groups {
        if planned.gate.groups.starts_with(written) {
          not reveals_a_record(written)
            and not exposes_small_line(start.groups, written, wanted.lines, least)
        }
      }
    }
  }

  claim if Journal.append called { not reveals_a_record(@gate.groups) }
  claim every Plan.new(start, _, _) returned _ {
    not exposes_small_line(start.groups, @gate.groups, wanted.lines, least)
  }

  // It shows the lines that the plan does. Each has its exact total, and its sum is in the history.
  claim if succeeds {
    any Plan.new(_, lines, chosen) returned planned {
      lines == wanted.lines
        and chosen == least
        and planned.is_shown == result.map(total => total is not none)
    }
  }

  claim if succeeds {
    every at, line in wanted.lines {
      if result[at] is some(total) {
        total == @returns.amounts.total(line.selection) and @gate.groups.has_sum_of(line.selection)
      }
    }
  }

  // Amounts are only added up for sums that the plan has passed, once the writing is over.
  claim before Amounts.total(_, summed) {
    Journal.end_turn called
      and (Journal.append returned _ or Journal.confirm returned _)
      and any Plan.new(_, _, _) returned planned { planned.gate.groups.has_sum_of(summed) }
  }

  // It only returns once the head that's on disk covers all of that history.
  claim if succeeds { journal.has_saved_head(@journal.folder, @journal.end) }

  var turn = @take_turn()
  spec start = @gate.groups
  planned = Plan.new(@gate, wanted.lines, least)
  if planned.releases.is_empty() {
    @journal.confirm(turn)
  } else {
    prove every written: Groups {
      if planned.gate.groups.starts_with(written) {
        not reveals_a_record(written)
          and not exposes_small_line(start, written, wanted.lines, least)
      }
    } by {
      plan.fewer_sums_are_safer(start, written, planned.gate.groups, wanted.lines, least)
    }

    added = encode_lines(wanted, planned.releases)
    proof plan_is_recorded(start, @journal.entries, planned, wanted, added)
    @journal.append(edit turn, added)
  }

  @gate = take planned.gate
  @journal.end_turn(turn)
  List.filled_by(wanted.lines.size, at => if planned.is_shown[at] {
    @returns.amounts.total(wanted.lines[at].selection)
  } else {
    none
  })
}

// Returns whether `publish` would now show each of a table's lines.
pub fn Store.preview(edit self, wanted: Table, least: Int) -> List<Bool> {
  // It makes the plan that `publish` does, from the history that it read in its turn.
  claim if succeeds {
    journal.has_read_head(@journal.folder, @journal.end)
      and Journal.take_turn returned _
      and result == Plan.new(@gate, wanted.lines, least).is_shown
  }

  turn = @take_turn()
  @journal.end_turn(turn)
  Plan.new(@gate, wanted.lines, least).is_shown
}

// Saves this run's elimination, if it got further than the checkpoint that it started from.
pub fn Store.save_checkpoint(edit self) {
  // It writes no other file.
  claim before io.Folder.save(folder, name, _, _, _) {
    folder.name == old @journal.folder.name and name == "checkpoint"
  }

  claim never uses files except [io.Folder.save]

  if @gate.basis.release_count == @checkpointed_releases { return }

  Checkpoint { mark: @journal.end, basis: @gate.basis }.save(@journal.folder)
  @checkpointed_releases = @gate.basis.release_count
}

// Visits each release, oldest first.
pub fn each_release<E>(take folder: io.Folder, visit: fn(Release) fails E) {
  (_, log) = open_files(folder)
  log.list_rest(entry => visit(decode_release(entry)))
}

// Makes the folder, whole or not at all.
pub fn create(folder: Path, returns: Returns) {
  // It only writes by a call that fails if the folder exists, so a history is never replaced.
  claim before file_trees.save_tree_with(_, chosen, _) { not chosen.replace_target }
  claim never uses files except [file_trees.save_tree_with, file_trees.TreeWriter.add_file]

  contents = sealed.encode(returns)
  seed = sealed.checksum(contents) else panic("a sealed value ends with its checksum")
  files = journal.first_files(seed) + [("returns", contents)]

  options = system.TreeOptions { max_total_bytes: system.no_limit }
  file_trees.save_tree_with(folder, options, (edit tree) => {
    for (name, data) in files { tree.add_file(name, add => add(data)) }
  })
}
