// Making a store.
import server/scenarios { CommandResult, check_all_or_nothing, run_command, write_file }
import /src/main { answer, ask, expect_mistake, refusal, with_store, with_tool }

with scenarios

test "a second init doesn't erase the history" {
  with_store(() => {
    expect ask("all") == answer("3123.75")
    expect run_command("init s firms.csv --amount sales").exit_code == 3
    expect ask("firm != Elm") == refusal
  })
}

test "bad returns make no store" {
  with_tool(() => {
    expect run_command("init s firms.csv --amount tax")
      == CommandResult { exit_code: 2, stderr: "totals: firms.csv: there's no column called tax\n" }
    expect run_command("init s missing.csv --amount sales").exit_code == 2
    expect ask("all").exit_code == 3
  })
}

test "two ditto marks make no store" {
  rows = ["firm,region,turnover", "Ash,north,10", `Birch,",777.77`, `Cedar,",30`, "Dale,south,40"]
  with_tool(() => {
    write_file("ditto.csv", rows.join("\n"))
    expect run_command("init s ditto.csv --amount turnover") == CommandResult {
      exit_code: 2,
      stderr: "totals: ditto.csv: line 3: a name or a value has a line break in it\n",
    }

    expect run_command("init s firms.csv --amount sales").exit_code == 0
  })
}

test "a column's name can't send commands to the terminal, or add a line" {
  with_tool(() => {
    write_file("odd.csv", "\"firm\u{1b}[8m\n\",profit,sales\nAsh,1,2\n")
    expect_mistake("init s odd.csv --amount sales", "line 1")

    write_file("odd.csv", "\"firm\u{1b}[8m\u{b}\",profit,sales\nAsh,1,2\n")
    expect run_command("init s odd.csv --amount sales").stdout
      == "stored 1 record\npublic columns: firm\u{fffd}[8m\u{fffd}, profit\n"
  })
}

test "whatever fails, a store is made whole or not at all" {
  with_tool(() => check_all_or_nothing("init s firms.csv --amount sales", reads: ["history s"]))
}
