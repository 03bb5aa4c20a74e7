import ./elimination { Basis }
import ./plain

type Flags = [Bool; 8]

// The lines needn't form a table: any records will do, with any number of margins.
fn lines_of(drawn: [(Flags, [Bool; 2])]) -> List<Line> {
  drawn.first_items(10).filter(((flags, _)) => flags.has(true)).map(((flags, are_margins)) => Line {
    values: are_margins[..].map(is_margin => if is_margin { none } else { "value" }),
    selection: Selection.of(flags),
  })
}

fn Line.flags(self) -> List<Bool> { List.filled_by(8, record => @selection.records.has(record)) }

// Returns the first few of these that `sum` would release.
fn history_of(queries: [Flags]) -> List<List<Bool>> {
  var sums = List<List<Bool>>()
  for query in queries.first_items(3) {
    if not plain.reveals_a_record(sums + [copy query[..]], 8) { sums.push(copy query[..]) }
  }

  sums
}

fn gate_after(sums: [List<Bool>]) -> Gate {
  var gate = Gate.new(8)
  for sum in sums { gate.recall(Selection.of(sum)) }
  gate.catch_up()
  gate
}

// Returns the small lines, and those of them whose totals don't follow from the earlier sums.
fn small_and_secret(
  lines: [Line],
  least: Int,
  earlier: [List<Bool>],
) -> (List<List<Bool>>, List<List<Bool>>) {
  small = lines.map(line => line.flags()).filter(flags => flags.count(flag => flag) < least)
  (small, small.filter(flags => not plain.reveals_total(earlier, flags)))
}

fn gives_away(sums: [List<Bool>], secrets: [List<Bool>]) -> Bool {
  plain.reveals_a_record(sums, 8) or secrets.any(secret => plain.reveals_total(sums, secret))
}

test "a plan gives nothing away, and would if it showed any other line that isn't small" (
  queries: List<Flags>,
  drawn: List<(Flags, [Bool; 2])>,
) {
  (earlier, lines, least) = (history_of(queries), lines_of(drawn), each(1, 3, 4, 5))
  plan = Plan.new(gate_after(earlier), lines, least)
  later = earlier + plan.releases.map(at => lines[at].flags())
  (small, secrets) = small_and_secret(lines, least, earlier)

  expect not gives_away(later, secrets)
  for at, line in lines {
    expect plan.is_shown[at]
      == (not small.has(line.flags()) and not gives_away(later + [line.flags()], secrets))
    if plan.is_shown[at] { expect later.has(line.flags()) }
  }
}

// Small primes are often unlucky. This history may reveal a record, as no real one does.
test "luck changes no plan, whatever the history" (
  queries: List<Flags>,
  drawn: List<(Flags, [Bool; 2])>,
) {
  earlier = queries.first_items(3).map(query => copy query[..])
  (lines, least) = (lines_of(drawn), each(1, 3, 4))
  var gate = gate_after(earlier)
  gate.resume(each(Basis.new(2), Basis.new(11), Basis.new()))
  gate.catch_up()

  (small, secrets) = small_and_secret(lines, least, earlier)
  var sums = copy earlier, releases = List<Size>()
  for at in deciding_order(lines) {
    sum = lines[at].flags()
    if small.has(sum) or sums.has(sum) or gives_away(sums + [sum], secrets) { continue }
    sums.push(sum)
    releases.push(at)
  }

  expect Plan.new(gate, lines, least).releases == releases
}

test "a plan that's made again, after any number of its releases, finishes the same table" (
  queries: List<Flags>,
  drawn: List<(Flags, [Bool; 2])>,
) {
  (earlier, lines, least) = (history_of(queries), lines_of(drawn), each(1, 3, 4, 5))
  plan = Plan.new(gate_after(earlier), lines, least)
  for count in 0..=plan.releases.size {
    recorded = plan.releases[..count].map(at => lines[at].flags())
    again = Plan.new(gate_after(earlier + recorded), lines, least)
    expect again.is_shown == plan.is_shown and again.releases == plan.releases[count..]
  }
}
