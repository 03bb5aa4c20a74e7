// A crash-safe log, in two files. `log` has the entries, and `head` says how far it was synced.
//
// Anything wrong before the head is damage, while a torn entry beyond it was left by a crash and
// can be cut off. A log alone couldn't tell those apart, and to forget a release is to risk a
// disclosure. A whole entry always counts, even beyond the head, which may itself be out of date.
import bytes { Bytes }
import crc
import io
import ./sealed

part proofs/journal

// A place between entries. The checksum covers all of the entries before it.
pub data Mark { offset: Size, checksum: u64 }
pub Mark is Bytes { is_saved = true }

pub data Damaged { file: Text }

// `end` is how far this run has read or written, and `entries` are all of those before it. The
// folder stays open, since its path may come to mean another one.
pub type Journal {
  pub readonly folder: io.Folder,
  seed: u64,
  pub readonly end: Mark,
  pub readonly entries: ProofOnly<List<List<u8>>> = proof_only([]),
  bookmark: io.Bookmark? = none,  // The log as this run's last turn left it.
}
  claim @end.offset == size_in_log(@entries)

// The right to write. Other runs wait for theirs until it's dropped. The lock is the folder's,
// because the log's own would be lost when the log is replaced.
pub unique type Turn { log: io.Appender, lock: io.Lock }

// In the file, an entry comes after its size and before its mark's checksum, of 8 bytes each.
const frame_bytes = 16

pub spec fn size_in_log(entries: [List<u8>]) -> Int {
  claim result >= 0

  entries.sum(entry => entry.size + frame_bytes)
}

spec fn has_entry_at(log: [u8], offset: Int, entry: [u8]) -> Bool {
  0 <= offset <= log.size - entry.size - frame_bytes
    and little_endian(log[offset..offset + 8]) == entry.size
    and log[offset + 8..offset + 8 + entry.size] == entry
}

// Whether a file's bytes begin with these entries. It leaves out their checksums.
pub spec fn begins_with(log: [u8], entries: [List<u8>]) -> Bool {
  claim if result { size_in_log(entries) <= log.size }

  last = entries.last() else return true
  earlier = entries[..entries.size - 1]
  begins_with(log, earlier) and has_entry_at(log, size_in_log(earlier), last)
}

// A log can be read in only one way. So a run that has read as far as another wrote has every one
// of its entries.
pub proof fn no_entry_is_missed(log: [u8], written: [List<u8>], found: [List<u8>]) {
  require begins_with(log, written), begins_with(log, found)
  require size_in_log(written) <= size_in_log(found)
  claim written.is_prefix_of(found)

  entries_agree(log, written, found)
}

// Returns the names and contents of an empty journal's files. It can only be read with the same
// `seed`, which ties it to the data that it's about.
pub fn first_files(seed: u64) -> List<(Text, List<u8>)> {
  [("log", []), ("head", sealed.encode(Mark { offset: 0, checksum: seed }))]
}

pub fn Journal.new(take folder: io.Folder, seed: u64) -> Journal {
  Journal { folder, seed, end: Mark { offset: 0, checksum: seed } }
}

// Visits each entry that this run hasn't seen, with the mark after it. It needs no turn, since
// nothing before the head ever changes. If it fails, don't rely on the entries that it visited.
pub fn Journal.read_on<E>(edit self, visit: fn([u8], Mark) fails E) {
  claim @folder.name == old @folder.name and (old @entries).is_prefix_of(@entries)

  // It reads right up to the saved head, and its entries are those that the file has.
  claim if succeeds { has_read_head(@folder, @end) }
  claim every log: List<u8> {
    if io.holds(@folder.name_of("log"), log) and begins_with(log, old @entries) {
      begins_with(log, @entries)
    }
  }

  claim never uses files except [files.read]

  head = read_head(@folder)
  file = @folder.open("log")
  if file.size() < head.offset { fail Damaged { file: "log" } }

  while @end.offset < head.offset {
    invariant @end.offset == size_in_log(@entries)
    invariant every log: List<u8> {
      if io.holds(file.name, log) and begins_with(log, old @entries) { begins_with(log, @entries) }
    }

    (entry, end) = read_entry(file, @end, head.offset) else fail Damaged { file: "log" }
    visit(entry, end)
    @end = end
    @entries = proof_only(@entries + [entry])
  }

  if @end != head { fail Damaged { file: "log" } }
}

// Visits every entry that this run hasn't seen, even beyond the head, and changes no file. Another
// run may still be syncing the last one, so this is only good for a listing.
pub fn Journal.list_rest<E>(take self, visit: fn([u8]) fails E) {
  @read_on((entry, _) => visit(entry))
  _ = read_whole_entries(@folder, @end, visit)
}

fn read_head(folder: io.Folder) -> Mark {
  sealed.decode<Mark>(folder.read("head")) else fail Damaged { file: "head" }
}

// Visits the entries from `start` until one is torn or the file ends, and returns where they end.
fn read_whole_entries<E>(folder: io.Folder, start: Mark, visit: fn([u8]) fails E) -> Mark {
  file = folder.open("log")
  size = file.size()
  var end = start
  while read_entry(file, end, size) is some((entry, next)) {
    visit(entry)
    end = next
  }

  end
}

// Returns the entry at `start` and the mark after it, or none unless it's sound and ends by
// `limit`.
fn read_entry(file: io.File, start: Mark, limit: Size) -> (List<u8>, Mark)? {
  claim if succeeds and result is some((entry, end)) {
    end.offset == start.offset + entry.size + frame_bytes and every log: List<u8> {
      if io.holds(file.name, log) { has_entry_at(log, start.offset, entry) }
    }
  }

  size = try (try file.read_exact(start.offset, 8)).le64(0)
  if i128(size) > limit - start.offset - frame_bytes { return none }

  var entry = try file.read_exact(start.offset + 8, Int(size) + 8)
  checksum = entry.split_off(Int(size)).le64(0)
  end = start.after(entry)
  if checksum == end.checksum { (entry, end) } else { none }
}

fn Mark.after(self, entry: [u8]) -> Mark {
  with_size = crc.crc64(@checksum, u64(entry.size).le_bytes())
  Mark { offset: @offset + entry.size + frame_bytes, checksum: crc.crc64(with_size, entry) }
}

// Waits until no other run is writing, and then reads on to the last entry.
pub fn Journal.take_turn<E>(edit self, visit: fn([u8], Mark) fails E) -> Turn {
  // The head is read while no other run can move it, and the turn is at this journal's own log.
  claim before io.Folder.read(_, _, _) { io.Folder.lock returned _ }
  claim before io.Folder.lock(folder, _, is_shared) {
    folder.name == old @folder.name and not is_shared
  }

  claim io.Folder.lock.calls.size <= 1
  claim if succeeds { Journal.read_on returned _ and has_read_head(@folder, @end) }
  claim if succeeds { result.log.file.name == @folder.name_of("log") }
  claim never uses files except [
    files.read,
    io.Folder.lock,
    io.Folder.open_appender,
    Journal.advance_head,
  ]

  // An older head is brought up to date before the entries are read.
  claim before Journal.read_on(_, _) { Journal.advance_head returned _ }

  lock = @folder.lock()
  @advance_head(lock)
  turn = Turn { log: @folder.open_appender("log", @bookmark.take()), lock }
  if turn.log.change is :other { @check_from_start(turn.log.file) }
  @read_on(visit)
  turn
}

// Moves the head over any whole entries that follow it. The log is first replaced by a copy, since
// bytes whose sync once failed still read back, and no later sync or write in place saves them.
fn Journal.advance_head(self, lock: io.Lock) {
  claim before io.Folder.copy_file(folder, from, to, durable) {
    folder.name == @folder.name and from == "log" and to == from and durable
  }

  claim before io.Folder.save(_, _, _, _, _) { io.Folder.copy_file returned _ }
  claim never uses files except [files.read, io.Folder.copy_file, io.Folder.save]

  head = read_head(@folder)
  if read_whole_entries(@folder, head, _ => {}) == head { return }

  // Such bytes may also vanish at any moment, so only what reached the copy counts.
  @folder.copy_file("log", "log")
  @save_head(lock, read_whole_entries(@folder, head, _ => {}))
}

// Fails if an entry has been damaged since this run read it.
fn Journal.check_from_start(self, log: io.File) {
  var mark = Mark { offset: 0, checksum: @seed }
  while read_entry(log, mark, @end.offset) is some((_, next)) { mark = next }
  if mark != @end { fail Damaged { file: "log" } }
}

// Lets other runs in. Dropping the turn does too, but the next one then has to check the whole log.
pub fn Journal.end_turn(edit self, take turn: Turn) {
  claim never uses files except [io.Appender.into_bookmark]

  @bookmark = (take turn.log).into_bookmark()
}

// Whether a save with these arguments makes `mark` the head, through a power cut too.
spec fn is_head(mark: Mark, name: Str, contents: [u8], durable: Bool) -> Bool {
  name == "head" and sealed.spells(contents, mark) and durable
}

pub spec fn has_read_head(folder: io.Folder, mark: Mark) -> Bool {
  any io.Folder.read(used, name, _) returned contents {
    used.name == folder.name and name == "head" and every saved: Mark {
      if sealed.spells(contents, saved) { saved == mark }
    }
  }
}

pub spec fn has_saved_head(folder: io.Folder, mark: Mark) -> Bool {
  any io.Folder.save(used, name, contents, _, durable) returned _ {
    used.name == folder.name and is_head(mark, name, contents, durable)
  }
}

// Adds these entries, and waits for the disk no more often than it would for one. If it's cut
// short, the log may keep the first few.
pub fn Journal.append(edit self, edit turn: Turn, added: [List<u8>]) {
  // The head only moves once the log is synced, and this only returns once both are on disk.
  claim before io.Folder.save(_, _, _, _, _) { io.Appender.sync returned _ }
  claim before io.Appender.add(_, _) { not io.Appender.sync called }
  claim if succeeds { io.Appender.add returned _ and has_saved_head(@folder, @end) }
  claim io.Appender.sync.calls.size <= 1 and io.Folder.save.calls.size <= 1

  // The head moves to just after these entries, which is where the synced log ends, and nowhere
  // else.
  claim before io.Folder.save(folder, name, contents, _, durable) {
    folder.name == old @folder.name and is_head(frame(old @end, added).1, name, contents, durable)
  }

  claim @end == if succeeds { frame(old @end, added).1 } else { old @end }
  claim if succeeds { turn.log.synced_size == @end.offset }

  // The file then has the earlier entries and these.
  claim @folder.name == old @folder.name
  claim @entries == if succeeds { old @entries + added } else { old @entries }
  claim every found: List<u8> {
    was = (old turn.log).contents(found)
    if succeeds and was.size == old turn.log.size and begins_with(was, old @entries) {
      begins_with(turn.log.contents(found), @entries)
    }
  } by {
    entries_are_added(
      (old turn.log).contents(found),
      turn.log.contents(found),
      old @entries,
      added,
      frame(old @end, added).0,
    )
  }

  // No earlier entry is cut off, and files are changed in no other way.
  claim before io.Appender.cut_to(_, size) {
    size == old @end.offset and not io.Appender.add called
  }

  claim never uses files except [
    io.Appender.cut_to,
    io.Appender.add,
    io.Appender.sync,
    io.Folder.save,
  ]

  (frames, end) = frame(@end, added)
  turn.log.cut_to(@end.offset)
  turn.log.add(frames)
  turn.log.sync()
  @save_head(turn.lock, end)
  @end = end
  @entries = proof_only(@entries + added)
}

// Returns these entries as they're written at `start`, and the mark after them.
fn frame(start: Mark, entries: [List<u8>]) -> (List<u8>, Mark) {
  claim begins_with(result.0, entries) and result.0.size == size_in_log(entries)
  claim result.1.offset == start.offset + size_in_log(entries)

  var frames = List<u8>(), end = start
  for at, entry in entries {
    invariant begins_with(frames, entries[..at]) and frames.size == size_in_log(entries[..at])

    spec earlier = frames
    end = end.after(entry)
    frames.extend(concat([u64(entry.size).le_bytes(), entry, end.checksum.le_bytes()]))
    proof entry_is_added(earlier, frames, entries[..at], entry, end.checksum)
  }

  (frames, end)
}

// Makes sure that the entries which this run has read will survive a power cut. Their writer may
// have been killed after it replaced the head, and before that was durable.
pub fn Journal.confirm(self, turn: Turn) {
  claim before io.Folder.save(folder, name, contents, _, durable) {
    folder.name == @folder.name and is_head(@end, name, contents, durable)
  }

  claim if succeeds { has_saved_head(@folder, @end) }
  claim never uses files except [io.Folder.save]

  @save_head(turn.lock, @end)
}

// It asks for the lock so that no caller can have let go of it.
fn Journal.save_head(self, _lock: io.Lock, end: Mark) { @folder.save("head", sealed.encode(end)) }
