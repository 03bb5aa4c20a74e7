// One command at a time, through kills, power cuts and failing disks.
import server/scenarios {
  CommandResult, check_all_or_nothing, power_loss, run_command, set_disk_fault, start_command,
}
import /src/main {
  answer, ask, put_head_back_after, recorded_queries, refusal, with_store, without_totals,
}
import ./publishing { margins }

with scenarios

test "a total isn't shown if its release can't be recorded" {
  fault = each(scenarios.DiskFault.full, :error)
  with_store(() => {
    set_disk_fault(fault)
    reply = ask("all")
    expect reply.exit_code == 3 and reply.stdout == ""

    set_disk_fault(:ok)
    expect ask("firm != Elm") == answer("3124.25")
  })
}

test "a table isn't shown if its releases can't be recorded" {
  fault = each(scenarios.DiskFault.full, :error)
  with_store(() => {
    set_disk_fault(fault)
    reply = run_command("table s region")
    expect reply.exit_code == 3 and reply.stdout == ""
  })
}

test "a total that nobody read still counts as released" {
  with_store(() => {
    process = start_command("sum s all")
    process.close_output()
    expect process.wait_for_exit(1m) == 3
    expect ask("firm != Elm") == refusal
  })
}

test "whatever fails, a release is recorded whole or not at all" {
  with_store(() => {
    expect ask("region = south") == answer("3.50")
    check_all_or_nothing("sum s all", reads: ["history s"])
  })
}

// The second run may find the release of a first that died before it was durable.
test "whatever fails, a total that was shown is never forgotten" {
  runs = each(1, 2)
  with_store(() => {
    replies = simulate(() => List.filled_by(runs, _ => ask("all")))
    power_loss()

    if replies.any(reply => reply.stdout != "") { expect ask("firm != Elm") == refusal }
    expect ask("sector = retail and region = north") == answer("120.25")
  })
}

test "whatever fails while an older head is brought up to date, no release is lost" {
  with_store(() => {
    put_head_back_after(() => {
      expect ask("region = south") == answer("3.50")
      expect ask("all") == answer("3123.75")
    })

    _ = simulate(() => ask("sector = mining"))
    power_loss()

    expect ask("sector = mining") == answer("2999.50")
    expect recorded_queries() == ["region = south", "all", "sector = mining"]
  })
}

test "whatever fails, a batch's replies are right and its totals are never forgotten" {
  set_time_limit(120s)
  input = "all\nfirm != Elm\nregion = south\nall\nfirm in (Ash, Birch)\n"
  replies = "3123.75\nrefused\n3.50\n3123.75\nrefused\n"
  with_store(() => {
    reply = simulate(() => run_command("batch s", input))
    power_loss()

    expect replies.starts_with(reply.stdout)
    if reply.exit_code == 0 { expect reply.stdout == replies }
    if reply.stdout.contains("3123.75") { expect recorded_queries().has("all") }
    if reply.stdout.contains("3.50") { expect recorded_queries().has("region = south") }

    expect run_command("batch s", input) == CommandResult { stdout: replies }
    expect recorded_queries() == ["all", "region = south"]
  })
}

test "whatever fails, a table is recorded before it's printed, and asking again finishes it" {
  set_time_limit(120s)
  (least, whole) = each((1, margins), (3, copy margins[..1]))
  runs = each(1, 2)
  option = each("", "--rest")
  command = "table s region sector --least {least} {option}"
  with_store(() => {
    preview = run_command("{command} --preview")
    replies = simulate(() => List.filled_by(runs, _ => run_command(command)))
    power_loss()

    recorded = recorded_queries()
    expect recorded == whole.first_items(recorded.size)
    if replies.any(reply => reply.stdout != "") { expect recorded == whole }

    again = run_command(command)
    expect without_totals(again) == preview and recorded_queries() == whole
    for reply in replies {
      expect again.stdout.starts_with(reply.stdout)
      if reply.exit_code == 0 { expect reply.stdout == again.stdout }
    }
  })
}
