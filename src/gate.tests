import ./plain
import ./rows { selected }

// Decides, and goes on as if an allowed sum had been released.
fn Gate.admits(edit self, selection: Selection) -> Bool {
  match @decide(selection) {
    :repeat(_) => {}
    :allowed(next) => self = next
    :refused(_) => return false
  }

  true
}

fn admitted(queries: [Str]) -> List<Bool> {
  var gate = Gate.new(queries[0].size)
  queries.map(query => gate.admits(selected(query)))
}

test "one record is refused, and none is allowed" {
  expect admitted(["1", "0"]) == [false, true]
  expect admitted(["0100", "0000", "0000"]) == [false, true, true]
}

test "of two totals that differ by one record, the second is refused" {
  expect admitted(["1111", "1110"]) == [true, false]
  expect admitted(["1110", "1111"]) == [true, false]
}

test "a tracker, which pads its target with other records, is refused" {
  expect admitted(["111111", "111000", "100111"]) == [true, true, false]
}

test "a sum that seems to add nothing, modulo the prime, is still refused" {
  var gate = Gate.new(3)
  gate.resume(Basis.new(2))
  gate.recall(selected("110"))
  gate.recall(selected("011"))
  expect not gate.admits(selected("101"))
}

test "a refusal and a repeat leave the gate as it was" {
  var gate = Gate.new(3)
  expect gate.admits(selected("110"))
  earlier = copy gate
  expect not gate.admits(selected("111"))
  expect gate.admits(selected("110"))
  expect gate == earlier
}

test "matches a plain model over a run of queries" (queries: List<[Bool; 8]>) {
  record_count = each(3, 5, 8)
  var gate = Gate.new(record_count), released = List<List<Bool>>()
  gate.resume(each(Basis.new(2), Basis.new()))
  for query in queries.first_items(16) {
    sum = copy query[..record_count]
    is_safe = not plain.reveals_a_record(released + [sum], record_count)
    expect gate.admits(Selection.of(sum)) == is_safe
    if is_safe { released.push(sum) }
  }
}

// Small primes are often unlucky, and so are their draws.
test "knows which totals can be worked out, however the draws fall" (rows: List<[Bool; 6]>) {
  sums = rows.first_items(6).map(row => copy row[..])
  var gate = Gate.new(6)
  for sum in sums { gate.recall(Selection.of(sum)) }
  gate.resume(each(Basis.new(2), Basis.new()))
  gate.catch_up()

  totals = List.filled_by(64, bits => List.filled_by(6, record => (bits >> record) & 1 == 1))
  expect gate.reveals_totals(totals.map(total => Selection.of(total)))
    == totals.map(total => plain.reveals_total(sums, total))
}
