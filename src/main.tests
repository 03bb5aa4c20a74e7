// These tests run the real main on a simulated machine.
import file_details
import sim
import server/scenarios {
  CommandResult, HostProcess, main_host, read_file_bytes, run_command, set_disk_fault,
  start_command, wait_for, write_file,
}
import ./amounts { Amount }
import ./plain
import ./scenes/damage { Damage }

const firms = """
  firm,region,sector,sales
  Ash,north,retail,100.25
  Birch,north,retail,20
  Cedar,north,mining,3000
  Dale,south,retail,4
  Elm,south,mining,-0.50
  """

pub fn with_tool(scene: fn()) {
  scenarios.run(main, autostart: false, files: [("firms.csv", firms)], scene)
}

// Runs a scene on a machine that has a new store in the folder s.
pub fn with_store(scene: fn()) {
  with_tool(() => {
    expect run_command("init s firms.csv --amount sales")
      == CommandResult { stdout: "stored 5 records\npublic columns: firm, region, sector\n" }
    scene()
  })
}

// Makes a store in the folder s, whose records have these amounts and the ids 0, 1, 2 and so on.
// The column `half` says whether the id is odd.
pub fn init_with(cents: [Int]) -> CommandResult {
  var file = "id,half,amount\n"
  for id, units in cents { file.add("{id},{id % 2},{Amount.units(units)}\n") }
  write_file("drawn.csv", file)
  run_command("init s drawn.csv --amount amount")
}

pub fn query_for(is_selected: [Bool]) -> Text {
  ids = List.filled_by(is_selected.size, id => id).filter(id => is_selected[id])
  "id in (nobody{ids.map(id => ", {id}").join("")})"
}

pub fn ask(query: Str) -> CommandResult { run_command("sum s '{query}'") }

// Returns an open batch's reply to one more query, or none if it has ended.
pub fn ask_in(session: HostProcess, query: Str) -> Text? {
  earlier = session.stdout().lines().size
  session.type_text("{query}\n")
  wait_for(1h, () => session.stdout().lines().size > earlier or session.exit_code() is not none)
  session.stdout().lines().get(earlier)
}

pub fn answer(total: Str) -> CommandResult { CommandResult { stdout: "{total}\n" } }

pub const refusal = CommandResult {
  exit_code: 1,
  stderr: "totals: refused: that total would reveal a single record's amount\n",
}

pub fn expect_mistake(arguments: Str, named: Str) {
  reply = run_command(arguments)
  expect reply.exit_code == 2 and reply.stdout == "" and reply.stderr.contains(named)
}

// Returns a command's result with "shown" in place of each total, as a preview has it. A total is a
// whole row, or in a table, the last field of one.
pub fn without_totals(reply: CommandResult) -> CommandResult {
  is_table = reply.stdout.contains(",records,total\n")
  rows = reply.stdout.split('\n').map(row => {
    field = if is_table { row.cut_last(',').1 else row } else { row }
    is_total = field.contains(".") and field.trim_chars(ascii_set("-.0123456789")).is_empty()
    if is_total { "{row.trim_suffix(field)}shown" } else { "{row}" }
  })

  CommandResult { ..reply, stdout: rows.join("\n") }
}

// Returns the queries in the history, oldest first.
pub fn recorded_queries() -> List<Text> {
  reply = run_command("history s")
  expect reply.exit_code == 0
  reply.stdout.lines().map(line => copy line.cut_text(": ").1 else panic("each line has a query"))
}

// Leaves the store with an older head, which doesn't cover what these steps release.
pub fn put_head_back_after(steps: fn()) {
  head = read_file_bytes("s/head") else panic("init made it")
  steps()
  write_file("s/head", head)
}

// The model's refusals never look at the amounts.
test "matches a plain model, whatever the amounts" (cents: [i32; 5], queries: List<[Bool; 5]>)
    with scenarios {
  with_tool(() => {
    expect init_with(cents.map(units => Int(units))).exit_code == 0

    var released = List<List<Bool>>()
    for query in queries.first_items(8) {
      ids = List.filled_by(5, id => id).filter(id => query[id])
      reply = ask(query_for(query))
      if plain.reveals_a_record(released + [copy query[..]], 5) {
        expect reply == refusal
      } else {
        expect reply == answer("{Amount.units(ids.sum(id => cents[id]))}")
        released.push(copy query[..])
      }
    }
  })
}

type Asker = first_batch | second_batch | lone_sum

test "two open batches and lone sums keep the history that a plain model does" (
  queries: List<(Asker, [Bool; 5])>,
) with scenarios {
  // No two selections of these have the same total.
  cents = [1, 2, 4, 8, 16]
  with_tool(() => {
    expect init_with(cents).exit_code == 0
    (first, second) = (start_command("batch s"), start_command("batch s"))

    var released = List<List<Bool>>()
    for (asker, is_selected) in queries.first_items(10) {
      query = query_for(is_selected)
      reply: Text? = match asker {
        :first_batch => ask_in(first, query)
        :second_batch => ask_in(second, query)
        :lone_sum => {
          shown = ask(query)
          if shown == refusal { "refused" } else { shown.stdout.strip_suffix("\n") }
        }
      }

      sum = copy is_selected[..]
      if plain.reveals_a_record(released + [sum], 5) {
        expect reply == "refused"
      } else {
        total = List.filled_by(5, id => cents[id] * Int(sum[id])).sum()
        expect reply == "{Amount.units(total)}"
        _ = released.push_unique(sum)
      }
    }

    expect recorded_queries() == released.map(sum => query_for(sum))
  })
}

// What a researcher may send: a choice of records, or a mistake, which may be a try at the amounts.
type Request = records([Bool; 5]) | mistake(Mistake)

table Mistake     | query: Str {
  by_amount       | "amount > 0"
  by_exact_amount | "id = 0 or amount = 0.00"
  unfinished      | "id in (0, 1"
}

fn Request.query(self) -> Text {
  match self {
    :records(is_selected) => query_for(is_selected)
    :mistake(mistake) => mistake.query
  }
}

type StoreFile = returns | log | head | checkpoint

type Step =
  | sum(Request)
  | batch(Request, Request, Request)
  | sum_on_full_disk(Request)
  | table(Request, least: SmallCount, is_preview: Bool, has_footer: Bool)

type SmallCount = Int where 0 <= it <= 6

type Steps = List<Step> where it.size <= 6

// Returns the step's result, without the totals that it's meant to show.
fn Step.run(self) -> CommandResult {
  match self {
    :sum(request) => without_totals(ask(request.query()))
    :batch(a, b, c) =>
      without_totals(run_command("batch s", input: "{a.query()}\n{b.query()}\n{c.query()}\n"))
    :sum_on_full_disk(request) => {
      set_disk_fault(:full, optional: true)
      reply = ask(request.query())
      set_disk_fault(:ok)
      without_totals(reply)
    }
    :table(request, least, is_preview, has_footer) => {
      var command = "table s half --where '{request.query()}' --least {least}"
      if has_footer { command.add(" --rest") }
      if is_preview {
        run_command("{command} --preview")
      } else {
        without_totals(run_command(command))
      }
    }
  }
}

// Returns all that anyone is shown in a store's life, apart from the totals themselves.
fn transcript(
  cents: [Int],
  steps: [Step],
  damaged: StoreFile,
  damage: Damage,
) -> List<CommandResult> {
  var replies = List<CommandResult>()
  with_tool(() => {
    replies.push(init_with(cents))
    for step in steps {
      replies.push(step.run())
      replies.push(run_command("history s"))
    }

    path = "s/{damaged.name}"
    if read_file_bytes(path) is some([_, ..]) { damage.apply(path) }
    replies.push(without_totals(ask("all")))
    replies.push(run_command("history s"))
  })

  replies
}

test "two stores that differ only in their amounts differ only in their totals" (
  first: [Int; 5],
  second: [Int; 5],
  steps: Steps,
  damaged: StoreFile,
  damage: Damage,
) with scenarios {
  expect transcript(first, steps, damaged, damage) == transcript(second, steps, damaged, damage)
}

test "zeros, ties, one dominant firm and huge amounts show only in the totals" with scenarios {
  odd: [Int; 5] = each(
    [0; 5],
    [7; 5],
    [5, -5, 5, -5, 0],
    [1_000_000_000, 1, 0, 0, 1],
    [Int.max_value(); 5],
    [Int.min_value(); 5],
  )
  pair = Request.records([true, true, false, false, false])
  three = Request.records([true, true, true, false, false])
  everyone = Request.records([true; 5])
  steps: List<Step> = [
    :sum(:records([true, false, false, false, false])),
    :sum_on_full_disk(pair),
    :sum(pair),
    :sum(three),
    :sum(:mistake(:by_amount)),
    :batch(everyone, three, pair),
    :batch(:mistake(:by_exact_amount), :records([false; 5]), everyone),
    :table(everyone, 3, true, false),
    :table(everyone, 3, true, true),
    :table(everyone, 3, false, false),
    :table(everyone, 3, false, true),
    :table(everyone, 1, false, false),
    :table(everyone, 1, false, true),
  ]

  shown = transcript(odd, steps, :returns, :changed)
  expect shown == transcript([100, 2025, 350, 4, 999], steps, :returns, :changed)
  expect shown.has(refusal) and shown.has(CommandResult { stdout: "shown\nrefused\nshown\n" })
}

fn rename(from: Path, to: Path) { main_host().run_function(() => io.rename(from, to)) }

test "a table that's printed again doesn't harm a store that takes its store's name"
    with scenarios {
  operation = each(1..=100)
  with_store(() => {
    expect run_command("table s region").exit_code == 0
    expect run_command("init other firms.csv --amount sales").exit_code == 0
    (_, moved) = sim.pause_at_file_operation(
      operation,
      1m,
      () => run_command("table s region"),
      _ => {
        rename("s", "old")
        rename("other", "s")
      },
    )

    if operation == 100 { expect moved is none }  // So no operation was left out.
    expect ask("all") == answer("3123.75")
  })
}

// Ways for the store `other` to take the name `current`, from the one that's then called `s`.
type Takeover = link | rename | removal

fn Takeover.prepare(self) {
  if self is :link {
    main_host().run_function(() => file_details.make_symlink("s", "current"))
  } else {
    rename("s", "current")
  }
}

fn Takeover.apply(self) {
  main_host().run_function(() => {
    match self {
      :link => io.remove("current")
      :rename => io.rename("current", "s")
      :removal => io.remove_tree("current")
    }

    file_details.make_symlink("other", "current")
  })
}

fn files_in(folder: Path) -> List<(Text, List<u8>)> {
  main_host()
    .run_function(() => io.list_names(folder).map(name => (name, io.read("{folder}/{name}"))))
}

table Busy | arguments: Str  | input: Str = "" {
  new_sum  | "sum current region=south"
  repeat   | "sum current all"
  batch    | "batch current" | "all\nregion = south\n"
  table    | "table current region"
  preview  | "table current region --preview"
  history  | "history current"
}

fn Busy.run(self, store: Str = "current") -> CommandResult {
  run_command(@arguments.replace("current", store), @input)
}

test "whenever a store is replaced, a command keeps to the one that it opened" with scenarios {
  set_time_limit(300s)
  (command, takeover, operation) = (each(Busy.all), each(Takeover.all), each(1..=150))
  with_store(() => {
    // With an older head, each command has more to write.
    put_head_back_after(() => { expect ask("all") == answer("3123.75") })
    for (name, contents) in files_in("s") {
      for folder in ["other", "twin"] { write_file("{folder}/{name}", contents) }
    }

    (untouched, expected) = (files_in("s"), command.run("twin"))
    takeover.prepare()
    (reply, moved) =
      sim.pause_at_file_operation(operation, 1m, () => command.run(), _ => takeover.apply())
    if operation == 150 { expect moved is none }  // So no operation was left out.
    if moved is none { return }

    // The first operation is the one that opens the store.
    (opened, spared) = if operation == 1 { ("other", "s") } else { ("s", "other") }
    if takeover is not :removal or spared != "s" { expect files_in("./{spared}") == untouched }
    if takeover is :removal and opened == "s" {
      expect expected.stdout.starts_with(reply.stdout)
      expect reply.exit_code == if reply.stdout == expected.stdout { 0 } else { 3 }
    } else {
      expect reply == expected and Busy.history.run(opened) == Busy.history.run("twin")
    }
  })
}
