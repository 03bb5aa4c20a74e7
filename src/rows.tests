// Tests write a sum as a row such as "110", with a 1 for each record that it selects.
import ./groups { Groups }
import ./selection { Selection }

pub fn selected(row: Str) -> Selection { Selection.of(row.bytes.map(digit => digit == '1')) }

// Returns the groups once each of these rows has been released.
pub fn groups_after(rows: [Str]) -> Groups {
  var groups = Groups.new(rows[0].size)
  for row in rows { groups.add(selected(row)) }
  groups
}
