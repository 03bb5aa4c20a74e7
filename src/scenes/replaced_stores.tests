// A store that's moved, removed or replaced while a command is using it.
import file_details
import io
import sim
import server/scenarios { CommandResult, main_host, run_command, write_file }
import /src/main { answer, ask, put_head_back_after, with_store }

with scenarios

fn rename(from: Path, to: Path) { main_host().run_function(() => io.rename(from, to)) }

test "a table that's printed again doesn't harm a store that takes its store's name" {
  operation = each(1..=100)
  with_store(() => {
    expect run_command("table s region").exit_code == 0
    expect run_command("init other firms.csv --amount sales").exit_code == 0
    (_, moved) = sim.pause_at_file_operation(
      operation,
      1m,
      () => run_command("table s region"),
      _ => {
        rename("s", "old")
        rename("other", "s")
      },
    )

    if operation == 100 { expect moved is none }  // So no operation was left out.
    expect ask("all") == answer("3123.75")
  })
}

// Ways for the store `other` to take the name `current`, from the one that's then called `s`.
type Takeover = link | rename | removal

fn Takeover.prepare(self) {
  if self is :link {
    main_host().run_function(() => file_details.make_symlink("s", "current"))
  } else {
    rename("s", "current")
  }
}

fn Takeover.apply(self) {
  main_host().run_function(() => {
    match self {
      :link => io.remove("current")
      :rename => io.rename("current", "s")
      :removal => io.remove_tree("current")
    }

    file_details.make_symlink("other", "current")
  })
}

fn files_in(folder: Path) -> List<(Text, List<u8>)> {
  main_host()
    .run_function(() => io.list_names(folder).map(name => (name, io.read("{folder}/{name}"))))
}

table Busy | arguments: Str  | input: Str = "" {
  new_sum  | "sum current region=south"
  repeat   | "sum current all"
  batch    | "batch current" | "all\nregion = south\n"
  table    | "table current region"
  preview  | "table current region --preview"
  history  | "history current"
}

fn Busy.run(self, store: Str = "current") -> CommandResult {
  run_command(@arguments.replace("current", store), @input)
}

test "whenever a store is replaced, a command keeps to the one that it opened" {
  set_time_limit(300s)
  (command, takeover, operation) = (each(Busy.all), each(Takeover.all), each(1..=150))
  with_store(() => {
    // With an older head, each command has more to write.
    put_head_back_after(() => { expect ask("all") == answer("3123.75") })
    for (name, contents) in files_in("s") {
      for folder in ["other", "twin"] { write_file("{folder}/{name}", contents) }
    }

    (untouched, expected) = (files_in("s"), command.run("twin"))
    takeover.prepare()
    (reply, moved) =
      sim.pause_at_file_operation(operation, 1m, () => command.run(), _ => takeover.apply())
    if operation == 150 { expect moved is none }  // So no operation was left out.
    if moved is none { return }

    // The first operation is the one that opens the store.
    (opened, spared) = if operation == 1 { ("other", "s") } else { ("s", "other") }
    if takeover is not :removal or spared != "s" { expect files_in("./{spared}") == untouched }
    if takeover is :removal and opened == "s" {
      expect expected.stdout.starts_with(reply.stdout)
      expect reply.exit_code == if reply.stdout == expected.stdout { 0 } else { 3 }
    } else {
      expect reply == expected and Busy.history.run(opened) == Busy.history.run("twin")
    }
  })
}
