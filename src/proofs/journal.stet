// Why a log's entries outlast a write after them, and can be read in only one way.
part of journal

// Only the bytes up to the end of the last entry matter.
proof fn entries_are_kept(was: [u8], now: [u8], entries: [List<u8>], end: Int) {
  require begins_with(was, entries), size_in_log(entries) <= end <= min(was.size, now.size)
  require was[..end] == now[..end]
  claim begins_with(now, entries)
  decreases entries.size

  if entries.size > 0 { entries_are_kept(was, now, entries[..entries.size - 1], end) }
}

proof fn entry_is_added(was: [u8], now: [u8], entries: [List<u8>], entry: [u8], checksum: u64) {
  require begins_with(was, entries), entry.size <= u64.max_value()
  require now
    == was[..size_in_log(entries)] + u64(entry.size).le_bytes() + entry + checksum.le_bytes()
  claim begins_with(now, entries + [entry])

  end = size_in_log(entries)
  entries_are_kept(was, now, entries, end)
  prove now[end..end + 8] == u64(entry.size).le_bytes()
}

proof fn entries_are_added(
  was: [u8],
  now: [u8],
  entries: [List<u8>],
  added: [List<u8>],
  frames: [u8],
) {
  require begins_with(was, entries), begins_with(frames, added)
  require now == was[..size_in_log(entries)] + frames
  claim begins_with(now, entries + added)
  decreases added.size

  if added.is_empty() {
    entries_are_kept(was, now, entries, size_in_log(entries))
  } else {
    entries_are_added(was, now, entries, added[..added.size - 1], frames)
  }
}

proof fn entries_agree(log: [u8], a: [List<u8>], b: [List<u8>]) {
  require begins_with(log, a), begins_with(log, b)
  claim if a.size <= b.size { a.is_prefix_of(b) } else { b.is_prefix_of(a) }
  decreases a.size + b.size

  if a.size > b.size {
    entries_agree(log, a[..a.size - 1], b)
  } else if a.size < b.size {
    entries_agree(log, a, b[..b.size - 1])
  } else if a.size > 0 {
    entries_agree(log, a[..a.size - 1], b[..b.size - 1])
  }
}
