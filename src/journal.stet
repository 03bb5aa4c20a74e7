// A crash-safe log, in two files. `log` has the entries, and `head` says where they end.
//
// An entry counts once the head has moved past it, which only happens after the entry is synced.
// So whatever lies beyond the head was left by a crash and can be cut off, and anything wrong
// before it is damage. A log alone couldn't tell a torn last entry from a lost one, and to forget
// a release is to risk a disclosure.
import bytes { Bytes }
import crc
import io
import ./sealed

// A place between entries. The checksum covers all of the entries before it.
pub data Mark { offset: Size, checksum: u64 }
pub Mark is Bytes { is_saved = true }

pub data Damaged { file: Text }

// `end` is how far this run has read or written.
pub type Journal { folder: Path, pub readonly end: Mark }

// The right to write. Other runs wait for theirs until it's dropped.
pub unique type Turn { log: io.Appender }

// In the file, an entry comes after its size and before its mark's checksum, of 8 bytes each.
const frame_bytes = 16

// Returns the names and contents of an empty journal's files. It can only be read with the same
// `seed`, which ties it to the data that it's about.
pub fn first_files(seed: u64) -> List<(Text, List<u8>)> {
  [("log", []), ("head", sealed.encode(Mark { offset: 0, checksum: seed }))]
}

fn head_path(folder: Path) -> Path { "{folder}/head" }
fn log_path(folder: Path) -> Path { "{folder}/log" }

pub fn Journal.new(take folder: Path, seed: u64) -> Journal {
  Journal { folder, end: Mark { offset: 0, checksum: seed } }
}

// Visits each entry that this run hasn't seen, with the mark after it. It needs no turn, since
// nothing before the head ever changes. If it fails, don't rely on the entries that it visited.
pub fn Journal.read_on<E>(edit self, visit: fn([u8], Mark) fails E) {
  head = sealed.decode<Mark>(io.read(head_path(@folder))) else fail Damaged { file: "head" }
  log = io.open(log_path(@folder))
  if log.size() < head.offset { fail Damaged { file: "log" } }

  while @end.offset < head.offset {
    (entry, end) = read_entry(log, @end, head.offset) else fail Damaged { file: "log" }
    visit(entry, end)
    @end = end
  }

  if @end != head { fail Damaged { file: "log" } }
}

// Returns the entry at `start` and the mark after it, or none unless it's sound and ends by
// `limit`.
fn read_entry(log: io.File, start: Mark, limit: Size) -> (List<u8>, Mark)? {
  size = try (try log.read_exact(start.offset, 8)).le64(0)
  if i128(size) > limit - start.offset - frame_bytes { return none }

  var entry = try log.read_exact(start.offset + 8, Int(size) + 8)
  checksum = entry.split_off(Int(size)).le64(0)
  end = start.after(entry)
  if checksum == end.checksum { (entry, end) } else { none }
}

fn Mark.after(self, entry: [u8]) -> Mark {
  with_size = crc.crc64(@checksum, u64(entry.size).le_bytes())
  Mark { offset: @offset + entry.size + frame_bytes, checksum: crc.crc64(with_size, entry) }
}

// Waits until no other run is writing, and then reads on to the last entry.
pub fn Journal.take_turn<E>(edit self, visit: fn([u8], Mark) fails E) -> Turn {
  turn = Turn { log: io.open_appender(log_path(@folder)) }
  @read_on(visit)
  turn
}

// Whether a call of `io.save` with these arguments makes `mark` the head, through a power cut too.
spec fn is_head(folder: Path, mark: Mark, path: Path, contents: [u8], durable: Bool) -> Bool {
  path == head_path(folder) and sealed.spells(contents, mark) and durable
}

pub spec fn has_saved_head(folder: Path, mark: Mark) -> Bool {
  any io.save(path, contents, durable) returned _ { is_head(folder, mark, path, contents, durable) }
}

pub fn Journal.append(edit self, edit turn: Turn, entry: [u8]) {
  // The head only moves once the log is synced, and this only returns once both are on disk.
  claim before io.save(_, _, _) { io.Appender.sync returned _ }
  claim before io.Appender.add(_, _) { not io.Appender.sync called }
  claim if succeeds { io.Appender.add returned _ and has_saved_head(@folder, @end) }

  // The head moves to just after this entry, which is where the synced log ends, and nowhere else.
  claim before io.save(path, contents, durable) {
    is_head(old @folder, (old @end).after(entry), path, contents, durable)
  }

  claim @end == if succeeds { (old @end).after(entry) } else { old @end }
  claim if succeeds { turn.log.synced_size == @end.offset }

  // No earlier entry is cut off, and files are changed in no other way.
  claim before io.Appender.cut_to(_, size) {
    size == old @end.offset and not io.Appender.add called
  }

  claim never uses files except [io.Appender.cut_to, io.Appender.add, io.Appender.sync, io.save]

  end = @end.after(entry)
  turn.log.cut_to(@end.offset)
  turn.log.add(concat([u64(entry.size).le_bytes(), entry, end.checksum.le_bytes()]))
  turn.log.sync()
  @save_head(end)
  @end = end
}

// Makes sure that the entries which this run has read will survive a power cut. Their writer may
// have been killed after it replaced the head, and before that was durable.
pub fn Journal.confirm(self, _turn: Turn) {
  claim before io.save(path, contents, durable) { is_head(@folder, @end, path, contents, durable) }
  claim if succeeds { has_saved_head(@folder, @end) }
  claim never uses files except [io.save]

  @save_head(@end)
}

fn Journal.save_head(self, end: Mark) { io.save(head_path(@folder), sealed.encode(end)) }
