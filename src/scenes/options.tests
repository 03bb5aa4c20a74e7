// Options that are given twice.
import server/scenarios { read_file_bytes, run_command, write_file }
import /src/main { answer, expect_mistake, recorded_queries, with_store, with_tool, without_totals }

with scenarios

const returns_with_quotes = [
  "firm,region,staff,turnover",
  `"Ash ""Senior"", Ltd",north,12,10.25`,
  "Birch,north,4,777.77",
  "Cedar,north,60,30",
  `Dale,"south, coast",9,40`,
  `Elm,"south, coast",58,50.50`,
  `Fern,"""",3,5`,
  `Gorse,"""",71,6`,
  `Hazel,"""",2,7`,
  `Ivy,"""",8,8`,
  "",
].join("\r\n")

test "an option's second value is a mistake, and a second flag is harmless" {
  with_tool(() => {
    write_file("returns.csv", returns_with_quotes)
    expect_mistake("init s returns.csv --amount turnover --amount staff", "--amount")
    expect run_command("init s returns.csv --amount turnover")
      == answer("stored 9 records\npublic columns: firm, region, staff")

    expect_mistake("table s region --least 3 --least 1", "--least")
    expect_mistake("table s region --where 'staff < 60' --where 'staff >= 4'", "--where")
    expect_mistake("table s --least=3 region --least 3 --preview", "--least")
    expect recorded_queries() == []

    preview = run_command("table s region --preview --rest --least 3 --preview")
    expect recorded_queries() == []
    reply = run_command("table s region --rest --least 3 --rest")
    expect reply.exit_code == 0 and preview == without_totals(reply)
    expect reply.stdout.lines() == [
      "region,records,total",
      `"""",4,26.00`,
      "north,3,withheld",
      `"south, coast",2,withheld`,
      "(all),9,934.52",
      "(rest),5,908.52",
    ]
  })
}

// Returns the options that a command's help shows with a value, as in `--least N`.
fn options_with_values(command: Str) -> List<Text> {
  run_command("{command} --help").stdout.lines().filter_map(line => {
    [name, value, ..] = line.words().list() else return none
    if name.starts_with("--") and value == value.upper_ascii() { "{name}" } else { none }
  })
}

// It takes the options from the help, so it covers any that's added later.
test "no option takes a second value, however it's spelled" {
  commands = ["init t firms.csv", "sum s all", "batch s", "table s region", "history s"]
  (first, second) = (each(" 2", "=2"), each(" 2", "=2", " 3", "=3"))
  with_store(() => {
    var tried = Set<Text>()
    for command in commands {
      for option in options_with_values(command) {
        expect_mistake("{command} {option}{first} {option}{second}", "{option} was given twice")
        tried.add(option)
      }
    }

    expect ["--amount", "--where", "--least"].all(option => tried.has(option))
    expect recorded_queries() == [] and read_file_bytes("t/returns") is none
  })
}
