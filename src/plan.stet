// Decides which of a table's lines to show. It's never given an amount, and releases nothing.
import ./evidence { reveals_a_record, reveals_total }
import ./forecast { Forecast }
import ./gate { Gate }
import ./groups { Groups }
import ./selection { Selection }
import ./tables { Line }

// Lines are named by their place in the printed order.
pub data Plan {
  is_shown: List<Bool>,
  releases: List<Size>,  // The shown lines that aren't repeats, in the order they were decided.
  gate: Gate,            // The gate to use once those have been recorded.
}

// Whether `later` gives the total of a small line that `start` doesn't.
pub spec fn exposes_small_line(start: Groups, later: Groups, lines: [Line], least: Int) -> Bool {
  any line in lines {
    line.selection.records.size < least
      and reveals_total(later, line.selection)
      and not reveals_total(start, line.selection)
  }
}

// Whether this sum would have revealed a record or a small line, at some point from `start` to
// `end`.
spec fn was_harmful(sum: Selection, start: Groups, end: Groups, lines: [Line], least: Int) -> Bool {
  any then: Groups {
    then.starts_with(start) and end.starts_with(then) and any next: Groups {
      next.follows(then, sum)
        and (reveals_a_record(next) or exposes_small_line(start, next, lines, least))
    }
  }
}

// A shown line isn't small, and is in the history by the end.
spec fn may_show(line: Line, end: Groups, least: Int) -> Bool {
  line.selection.records.size >= least and end.has_sum_of(line.selection)
}

// A line is withheld only if it's small, is one record, or would have given something away.
spec fn may_withhold(line: Line, start: Groups, end: Groups, lines: [Line], least: Int) -> Bool {
  line.selection.records.size < max(least, 2)
    or was_harmful(line.selection, start, end, lines, least)
}

// Whether the plan only releases lines that it shows, and may show or withhold each line as it
// does.
spec fn Plan.is_justified(self, start: Groups, lines: [Line], least: Int) -> Bool {
  @is_shown.size == lines.size
    and (every at in @releases { at < lines.size and @is_shown[at] })
    and every at, line in lines {
      if @is_shown[at] {
        may_show(line, @gate.groups, least)
      } else {
        may_withhold(line, start, @gate.groups, lines, least)
      }
    }
}

// Whether the plan's gate has the equations of `start`, and then just those of its releases.
pub spec fn Plan.adds_to(self, start: Groups, lines: [Line]) -> Bool {
  @gate.groups.starts_with(start)
    and @gate.groups.release_count == start.release_count + @releases.size
    and every earlier, at in @releases {
      at < lines.size
        and lines[at].selection.record_count == start.group_of.size
        and @gate.groups.is_sum_of(start.release_count + earlier, lines[at].selection)
    }
}

// A line with fewer than `least` records is small.
pub fn Plan.new(gate: Gate, lines: [Line], least: Int) -> Plan uses nothing {
  claim result.adds_to(gate.groups, lines) and result.is_justified(gate.groups, lines, least)

  // Its releases, with all the earlier ones, give away no record and no more small lines.
  claim result.releases.is_empty() or not reveals_a_record(result.gate.groups)
  claim not exposes_small_line(gate.groups, result.gate.groups, lines, least)

  var start = copy gate
  secrets = find_secrets(edit start, lines, least)
  loop {
    // If all of the releases together give nothing away, then none did when it was decided.
    plan = Plan.draft(start, lines, least, secrets)
    if plan.releases.is_empty() or plan.gate.hides_all(secrets) { return plan }
    start.start_over()
  }
}

// Shows each line unless there's evidence against it. With bad luck, it may show too many.
fn Plan.draft(gate: Gate, lines: [Line], least: Int, secrets: [Selection]) -> Plan {
  proved require are_secrets(secrets, gate.groups, lines, least)
  claim result.adds_to(gate.groups, lines) and result.is_justified(gate.groups, lines, least)
  claim if result.releases.is_empty() { result.gate.groups == gate.groups }

  var plan = Plan { is_shown: List.filled(lines.size, false), releases: [], gate }
  var forecast = Forecast.new(gate.groups, gate.basis, secrets)
  order = deciding_order(lines)
  for done, at in order {
    invariant plan.is_shown.size == lines.size and plan.adds_to(gate.groups, lines)
    invariant every each, line in lines {
      if plan.is_shown[each] { may_show(line, plan.gate.groups, least) }
    }

    invariant every each in order[..done] {
      plan.is_shown[each] or may_withhold(lines[each], gate.groups, plan.gate.groups, lines, least)
    }

    selection = lines[at].selection

    // The gate would refuse a lone record too, but a table may have millions of those.
    if selection.records.size < least or selection.records.size == 1 { continue }

    if plan.gate.groups.find_release(selection) is none {
      if plan.gate.try_release(edit forecast, selection, secrets) is :harmful(_) { continue }
      plan.releases.push(at)
    }

    plan.is_shown[at] = true
  }

  plan
}

// Whether each of these is a small line's records, whose total can't be worked out yet.
spec fn are_secrets(secrets: [Selection], groups: Groups, lines: [Line], least: Int) -> Bool {
  every secret in secrets {
    secret.records.size < least
      and not reveals_total(groups, secret)
      and any line in lines { line.selection == secret }
  }
}

fn find_secrets(edit gate: Gate, lines: [Line], least: Int) -> List<Selection> {
  claim gate.groups == old gate.groups and are_secrets(result, gate.groups, lines, least)
  claim every line in lines {
    line.selection.records.size >= least
      or reveals_total(gate.groups, line.selection)
      or result.has(line.selection)
  }

  small = lines.filter(line => line.selection.records.size < least).map(line => line.selection)
  are_revealed = gate.reveals_totals(small)
  var secrets = List<Selection>()
  for at, selection in take small {
    if not are_revealed[at] { secrets.push(selection) }
  }

  secrets
}

// The widest margins come first, then the most records, and then the printed order.
fn deciding_order(lines: [Line]) -> List<Size> {
  claim every at in result { at < lines.size }
  claim every at in 0..lines.size { result.has(at) }

  List
    .filled_by(lines.size, at => Size(at))
    .sorted_by(
      at => (-lines[at].values.count(value => value is none), -lines[at].selection.records.size)
    )
}

// So it's safe to stop after any of a plan's releases.
pub proof fn fewer_sums_are_safer(
  start: Groups,
  fewer: Groups,
  more: Groups,
  lines: [Line],
  least: Int,
) {
  require more.starts_with(fewer)
  claim if reveals_a_record(fewer) { reveals_a_record(more) }
  claim if exposes_small_line(start, fewer, lines, least) {
    exposes_small_line(start, more, lines, least)
  }

  evidence.record_stays_revealed(fewer, more)
  prove every line in lines {
    if reveals_total(fewer, line.selection) { reveals_total(more, line.selection) }
  } by {
    evidence.total_stays_revealed(fewer, more, line.selection)
  }
}
