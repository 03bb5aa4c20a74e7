// What the tests in scenes/ share. They run the real main on a simulated machine.
import server/scenarios {
  CommandResult, HostProcess, read_file_bytes, run_command, wait_for, write_file,
}
import ./amounts { Amount }

const firms = """
  firm,region,sector,sales
  Ash,north,retail,100.25
  Birch,north,retail,20
  Cedar,north,mining,3000
  Dale,south,retail,4
  Elm,south,mining,-0.50
  """

pub fn with_tool(scene: fn()) {
  scenarios.run(main, autostart: false, files: [("firms.csv", firms)], scene)
}

// Runs a scene on a machine that has a new store in the folder s.
pub fn with_store(scene: fn()) {
  with_tool(() => {
    expect run_command("init s firms.csv --amount sales")
      == CommandResult { stdout: "stored 5 records\npublic columns: firm, region, sector\n" }
    scene()
  })
}

// Makes a store in the folder s, whose records have these amounts and the ids 0, 1, 2 and so on.
// The column `half` says whether the id is odd.
pub fn init_with(cents: [Int]) -> CommandResult {
  var file = "id,half,amount\n"
  for id, units in cents { file.add("{id},{id % 2},{Amount.units(units)}\n") }
  write_file("drawn.csv", file)
  run_command("init s drawn.csv --amount amount")
}

pub fn query_for(is_selected: [Bool]) -> Text {
  ids = List.filled_by(is_selected.size, id => id).filter(id => is_selected[id])
  "id in (nobody{ids.map(id => ", {id}").join("")})"
}

pub fn ask(query: Str) -> CommandResult { run_command("sum s '{query}'") }

// Returns an open batch's reply to one more query, or none if it has ended.
pub fn ask_in(session: HostProcess, query: Str) -> Text? {
  earlier = session.stdout().lines().size
  session.type_text("{query}\n")
  wait_for(1h, () => session.stdout().lines().size > earlier or session.exit_code() is not none)
  session.stdout().lines().get(earlier)
}

pub fn answer(total: Str) -> CommandResult { CommandResult { stdout: "{total}\n" } }

pub const refusal = CommandResult {
  exit_code: 1,
  stderr: "totals: refused: that total would reveal a single record's amount\n",
}

pub fn expect_mistake(arguments: Str, named: Str) {
  reply = run_command(arguments)
  expect reply.exit_code == 2 and reply.stdout == "" and reply.stderr.contains(named)
}

// Returns a command's result with "shown" in place of each total, as a preview has it. A total is a
// whole row, or in a table, the last field of one.
pub fn without_totals(reply: CommandResult) -> CommandResult {
  is_table = reply.stdout.contains(",records,total\n")
  rows = reply.stdout.split('\n').map(row => {
    field = if is_table { row.cut_last(',').1 else row } else { row }
    is_total = field.contains(".") and field.trim_chars(ascii_set("-.0123456789")).is_empty()
    if is_total { "{row.trim_suffix(field)}shown" } else { "{row}" }
  })

  CommandResult { ..reply, stdout: rows.join("\n") }
}

// Returns the queries in the history, oldest first.
pub fn recorded_queries() -> List<Text> {
  reply = run_command("history s")
  expect reply.exit_code == 0
  reply.stdout.lines().map(line => copy line.cut_text(": ").1 else panic("each line has a query"))
}

// Leaves the store with an older head, which doesn't cover what these steps release.
pub fn put_head_back_after(steps: fn()) {
  head = read_file_bytes("s/head") else panic("init made it")
  steps()
  write_file("s/head", head)
}
