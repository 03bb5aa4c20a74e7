// Why the gate still matches the journal once a table's lines have been recorded.
part of store

proof fn plan_is_recorded(
  start: Groups,
  earlier: [List<u8>],
  planned: Plan,
  wanted: Table,
  added: [List<u8>],
) {
  require are_sums_of(start, earlier), planned.adds_to(start, wanted.lines)
  require are_entries_for(added, wanted, planned.releases)
  claim are_sums_of(planned.gate.groups, earlier + added)
}
