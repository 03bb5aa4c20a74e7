// How a release is written as an entry in the journal, and read back.
import bytes { Bytes }
import ./groups { Groups }
import ./journal { Damaged }
import ./selection { Selection }
import ./tables { Table }

// A journal's entry. It names the records as well as the query, so that a later change to the
// query language can't change what's remembered.
pub data Release { query: Text, gaps: List<Size> }
Release is Bytes { is_saved = true }

// Whether each entry has one equation, which is the sum of the records that it names.
pub spec fn are_sums_of(groups: Groups, entries: [List<u8>]) -> Bool {
  groups.release_count == entries.size and every release, entry in entries {
    entry.size <= Size.max_items()
      and selection_in(entry, groups.group_of.size) is some(selection)
      and groups.is_sum_of(release, selection)
  }
}

pub fn encode_release(text: Str, selection: Selection) -> List<u8> {
  // An entry gives back exactly the records that were summed.
  claim selection_in(result, selection.record_count) == selection

  bytes.encode(Release { query: text, gaps: selection.gaps() })
}

pub fn decode_release(entry: [u8]) -> Release {
  bytes.try_decode<Release>(entry) else fail Damaged { file: "log" }
}

// Returns the records that an entry names, or none if it's damaged.
pub fn selection_in(entry: [u8], record_count: Size) -> Selection? {
  release = try bytes.try_decode<Release>(entry)
  Selection.from_gaps(release.gaps, record_count)
}

// Whether each entry gives back the records of the line at one of these places, in order.
pub spec fn are_entries_for(entries: [List<u8>], wanted: Table, places: [Size]) -> Bool {
  entries.size == places.size and every at, entry in entries {
    entry.size <= Size.max_items()
      and wanted.lines.get(places[at]) is some(line)
      and selection_in(entry, line.selection.record_count) == line.selection
  }
}

pub fn encode_lines(wanted: Table, places: [Size]) -> List<List<u8>> {
  claim are_entries_for(result, wanted, places)

  places.map(at => {
    line = wanted.lines[at]
    encode_release(wanted.layout.query_for(line), line.selection)
  })
}
