// Decides which of a table's lines to show. It's never given an amount, and releases nothing.
import ./gate { Gate }
import ./tables { Line }

// Lines are named by their place in the printed order.
pub data Plan {
  is_shown: List<Bool>,
  releases: List<Size>,  // The shown lines that aren't repeats, in the order they were decided.
  gate: Gate,            // The gate to use once those have been recorded.
}

pub fn Plan.new(gate: Gate, lines: [Line]) -> Plan uses nothing {
  var plan = Plan { is_shown: List.filled(lines.size, false), releases: [], gate }
  for at in deciding_order(lines) {
    selection = lines[at].selection

    // The gate would refuse it too, but a table may have millions of these.
    if selection.records.size == 1 { continue }

    match plan.gate.decide(selection) {
      :refused(_) => continue
      :repeat(_) => {}
      :allowed(next) => {
        plan.gate = next
        plan.releases.push(at)
      }
    }

    plan.is_shown[at] = true
  }

  plan
}

// The widest margins come first, then the most records, and then the printed order.
fn deciding_order(lines: [Line]) -> List<Size> {
  List
    .filled_by(lines.size, at => Size(at))
    .sorted_by(
      at => (-lines[at].values.count(value => value is none), -lines[at].selection.records.size)
    )
}
