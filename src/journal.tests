import system { FakeDisk }

with Fs, Disk, FileInfo, FileControl = FakeDisk.new()

const seed: u64 = 7

fn create(entries: [Str]) {
  io.make_folders("j")
  for (name, contents) in first_files(seed) { io.save("j/{name}", contents) }
  for entry in entries { add(entry) }
}

fn open(with_seed: u64 = seed) -> Journal { Journal.new(io.Folder.open_to_edit("j"), with_seed) }

fn add(entry: Str) { add_all([entry]) }

fn add_all(added: [Str]) {
  var journal = open()
  var turn = journal.take_turn((_, _) => {})
  journal.append(edit turn, added.map(entry => copy entry.bytes))
}

fn unseen(edit journal: Journal) -> List<Text> {
  var found = List<Text>()
  journal.read_on((entry, _) => found.push(entry.utf8_lossy()))
  found
}

fn entries(with_seed: u64 = seed) -> List<Text> {
  var journal = open(with_seed)
  unseen(edit journal)
}

test "a run reads each entry once, in order" {
  create(["one", ""])
  var journal = open()
  expect unseen(edit journal) == ["one", ""]
  add("three")
  expect unseen(edit journal) == ["three"]
  expect unseen(edit journal) == []
}

test "what a crash left beyond the head is cut off" {
  create(["one"])
  io.open_to_write("j/log").add("a torn entry that's longer than the next")
  expect entries() == ["one"]
  add("two")
  expect entries() == ["one", "two"]
}

test "a whole entry whose sync failed is on the disk before the head passes it" {
  create(["one"])
  (log, head) = (io.read("j/log"), io.read("j/head"))
  entry = "two".repeat(each(1, 5000))
  add(entry)
  second = copy io.read("j/log")[log.size..]
  io.save("j/log", log)
  io.save("j/head", head)

  // Its writer is killed before it can cut the entry off again.
  file = io.open_to_write("j/log")
  file.add(second)
  Fs.failing_changes = [0]
  expect file.sync() fails io.Error { .. }

  var journal = open()
  _ = journal.take_turn((_, _) => {})
  Disk.restart(each(0..10))
  expect entries() == ["one", entry]
}

test "a power cut loses no entry that was acknowledged" {
  create(["one"])
  Disk.power_loss_after = each(0..12)
  var is_acknowledged = true
  add("two") catch io.Error(_) { is_acknowledged = false }
  Disk.restart(each(0..10))

  add("three")
  expect entries() == ["one", "two", "three"]
    or (not is_acknowledged and entries() == ["one", "three"])
}

test "a power cut leaves the first few of the entries that were added together" {
  create(["one"])
  added: List<Text> = ["two".repeat(2000), "three".repeat(2000), "four"]
  Disk.power_loss_after = each(0..12)
  var is_acknowledged = true
  add_all(added.map(entry => entry[..])) catch io.Error(_) { is_acknowledged = false }
  Disk.restart(each(0..10))

  add("five")
  found = entries()
  expect found == ["one"] + added[..found.size - 2] + ["five"]
  if is_acknowledged { expect found.size == 5 }
}

test "any changed or lost byte is noticed" {
  create(["one", "two"])
  file = each("log", "head")
  sound = io.read("j/{file}")
  for at in 0..sound.size {
    io.save("j/{file}", sound[..at])
    expect entries() fails Damaged { .. }

    var changed = copy sound
    changed[at] ^= 1 << (at % 8)
    io.save("j/{file}", changed)
    expect entries() fails Damaged { .. }
  }
}

test "a journal about other data is noticed, even if it's empty" {
  create(["one"].first_items(each(0, 1)))
  expect entries(with_seed: 8) fails Damaged { .. }
}

test "a run notices if the head goes back" {
  create(["one"])
  earlier = io.read("j/head")
  add("two")
  var journal = open()
  _ = unseen(edit journal)
  io.save("j/head", earlier)
  expect unseen(edit journal) fails Damaged { .. }
}
