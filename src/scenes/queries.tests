// `sum`, `batch` and `history`, one at a time on a sound store.
import server/scenarios { CommandResult, read_file_bytes, run_command }
import /src/main { answer, ask, refusal, with_store }

with scenarios

test "each run remembers what earlier runs released" {
  with_store(() => {
    expect ask("region = north") == answer("3120.25")
    expect ask("region = north and sector = retail") == refusal
    expect ask("all") == answer("3123.75")
    expect ask("firm != Elm") == refusal
    expect ask("firm = Ash") == refusal
    expect ask("region = east") == answer("0.00")
  })
}

test "a repeat, a refusal and a mistake add nothing to the log" {
  with_store(() => {
    expect ask("region = north") == answer("3120.25")
    log = read_file_bytes("s/log")
    expect ask("region != south") == answer("3120.25")
    expect ask("firm = Ash") == refusal
    expect ask("sales > 50") == CommandResult {
      exit_code: 2,
      stderr: "totals: invalid query: there's no public column called sales\n",
    }

    expect read_file_bytes("s/log") == log
  })
}

test "a batch gets one line for each query, and goes on after a mistake" {
  with_store(() => {
    expect run_command("batch s", input: "all\nfirm != Elm\r\nregion = south")
      == CommandResult { stdout: "3123.75\nrefused\n3.50\n" }

    reply = run_command("batch s", input: concat(["\n", [0xff], "\nall\n"]))
    expect reply.exit_code == 2
    expect reply.stdout.lines() == [
      "invalid query: expected a column's name, on line 1, column 1",
      "invalid query: it isn't UTF-8",
      "3123.75",
    ]
  })
}

test "the history has one line for each release" {
  with_store(() => {
    expect run_command("history s") == CommandResult {}
    for query in ["all", "firm = Ash", "region =\nsouth", "all"] { _ = ask(query) }
    expect run_command("history s")
      == CommandResult { stdout: "1. 5 records: all\n2. 2 records: region =\u{fffd}south\n" }
  })
}
