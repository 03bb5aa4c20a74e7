// Decides which of a table's lines to show. It's never given an amount, and releases nothing.
import ./gate { Gate }
import ./selection { Selection }
import ./tables { Line }

// Lines are named by their place in the printed order.
pub data Plan {
  is_shown: List<Bool>,
  releases: List<Size>,  // The shown lines that aren't repeats, in the order they were decided.
  gate: Gate,            // The gate to use once those have been recorded.
}

// A line with fewer than `least` records is small.
pub fn Plan.new(gate: Gate, lines: [Line], least: Int) -> Plan uses nothing {
  secrets = find_secrets(gate, lines, least)
  var plan = Plan { is_shown: List.filled(lines.size, false), releases: [], gate }
  for at in deciding_order(lines) {
    selection = lines[at].selection

    // The gate would refuse a lone record too, but a table may have millions of those.
    if selection.records.size < least or selection.records.size == 1 { continue }

    match plan.gate.decide(selection) {
      :refused(_) => continue
      :repeat(_) => {}
      :allowed(next) => {
        if next.reveals_totals(secrets).has(true) { continue }
        plan.gate = next
        plan.releases.push(at)
      }
    }

    plan.is_shown[at] = true
  }

  plan
}

// Returns the records of each small line whose total can't be worked out yet.
fn find_secrets(gate: Gate, lines: [Line], least: Int) -> List<Selection> {
  small = lines.filter(line => line.selection.records.size < least).map(line => line.selection)
  are_revealed = gate.reveals_totals(small)
  var secrets = List<Selection>()
  for at, selection in take small {
    if not are_revealed[at] { secrets.push(selection) }
  }

  secrets
}

// The widest margins come first, then the most records, and then the printed order.
fn deciding_order(lines: [Line]) -> List<Size> {
  List
    .filled_by(lines.size, at => Size(at))
    .sorted_by(
      at => (-lines[at].values.count(value => value is none), -lines[at].selection.records.size)
    )
}
