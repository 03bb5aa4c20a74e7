// Several commands that use one store at once.
import tasks
import server/scenarios { check_concurrent, power_loss, run_command, start_command, wait_for }
import /src/main { answer, ask, ask_in, recorded_queries, with_store }
import ./publishing { by_region_and_sector }

with scenarios

test "an open batch lets other runs in, and learns what they release" {
  with_store(() => {
    session = start_command("batch s")
    session.type_text("region = south\n")
    wait_for(1s, () => session.stdout() == "3.50\n")

    expect ask("all") == answer("3123.75")
    session.type_text("firm in (Ash, Birch)\n")
    session.close_input()
    expect session.wait_for_exit(1s) == 0
    expect session.stdout() == "3.50\nrefused\n"
  })
}

// The other run may die at any point of its release, while the batch's gate is from before it.
test "whatever fails, an open batch agrees with the history that another run leaves" {
  set_time_limit(120s)
  (query, total) = each(("all", "3123.75"), ("firm != Ash", "3023.50"))
  with_store(() => {
    session = start_command("batch s")
    expect ask_in(session, "region = south") == "3.50"
    (other, reply) = simulate(() => (ask("all"), ask_in(session, query)))
    power_loss()

    recorded = recorded_queries()
    if reply is some(line) {
      expect line == if recorded.has("all") and query != "all" { "refused" } else { total }
    }

    expect recorded is ["region = south"] | ["region = south", _]
    if other.stdout != "" { expect recorded.has("all") }
    if reply == total { expect recorded.has(query) }
  })
}

test "an entry whose sync failed may vanish just after another run has seen it" {
  faults = [
    "error(Disk.sync_yielding, 1, failed(other))",
    "error(Disk.truncate_and_reopen, 1, failed(other))",
    "cache_dropped(lost_bytes, 3)",
  ]
  with_store(() => {
    session = start_command("batch s")
    expect ask_in(session, "region = south") == "3.50"
    (other, reply) = simulate(replay: faults.join(", "), () => (ask("all"), ask_in(session, "all")))
    power_loss()

    expect other.exit_code == 3 and reply == "3123.75"
    expect recorded_queries() == ["region = south", "all"]
  })
}

// A batch takes a turn for each query, so only one with a single query is a single step.
table Concurrent       | arguments: Str             | input: Str {
  everyone             | "sum s all"                | ""
  all_but_one          | "sum s firm!=Elm"          | ""
  batch_of_everyone    | "batch s"                  | "all\n"
  batch_of_all_but_one | "batch s"                  | "firm != Elm\n"
  history              | "history s"                | ""
  by_region            | "table s region"           | ""
  by_sector            | "table s sector --least 3" | ""
  preview              | "table s region --preview" | ""
}

test "two commands at once act as if one ran after the other" (
  first: Concurrent,
  second: Concurrent,
) {
  // A listing doesn't wait for a table to finish. The next test covers that pair.
  if (first, second) is (:by_region | :by_sector, :history) { return }

  set_time_limit(300s)
  with_store(
    () => check_concurrent(
      first.arguments,
      second.arguments,
      reads: ["history s"],
      first_input: first.input,
      second_input: second.input,
    )
  )
}

test "during a table, the history lists the lines that have been recorded so far" {
  set_time_limit(120s)
  commands = ["table s region sector", "history s"]
  with_store(() => {
    replies = simulate(() => tasks.map_index(2, at => run_command(commands[at])))
    expect run_command(commands[0]) == answer(by_region_and_sector)

    listed = replies[1].stdout
    whole = run_command("history s").stdout
    expect whole.starts_with(listed)
    if replies[1].exit_code == 0 { expect listed == "" or listed.ends_with("\n") }
  })
}

// Any two of these are harmless, and all three give away each of the firms.
table Pair    | query: Str               | total: Str {
  ash_birch   | "firm in (Ash, Birch)"   | "120.25"
  birch_cedar | "firm in (Birch, Cedar)" | "3020.00"
  ash_cedar   | "firm in (Ash, Cedar)"   | "3100.25"
}

test "whatever fails, three researchers at once don't all get their part of an attack" {
  set_time_limit(120s)
  with_store(() => {
    replies = simulate(() => tasks.map_index(3, at => ask(Pair.all[at].query)))
    power_loss()

    // Those who got nothing try again.
    var answered = 0
    for at, reply in replies {
      if reply.stdout != "" or ask(Pair.all[at].query).stdout != "" { answered += 1 }
    }

    expect answered == 2
  })
}

test "whatever fails, three batches at once don't get all of an attack between them" {
  set_time_limit(120s)
  asked = List.filled_by(3, at => [Pair.all[at], Pair.all[(at + 1) % 3]])
  with_store(() => {
    replies = simulate(() => tasks.map(asked, pairs => {
      run_command("batch s", input: pairs.map(pair => pair.query).join("\n"))
    }))

    power_loss()

    recorded = recorded_queries()
    expect recorded.size <= 2
    for batch, reply in replies {
      if reply.exit_code == 0 { expect reply.stdout.lines().size == 2 }
      for at, line in reply.stdout.lines() {
        pair = asked[batch][at]
        if recorded.has(pair.query) {
          expect line == pair.total
        } else {
          expect line == "refused"
          expect Pair.all.all(other => other == pair or recorded.has(other.query))
        }
      }
    }

    expect Pair.all.count(pair => ask(pair.query) == answer(pair.total)) == 2
  })
}

test "whatever fails, two tables and a sum at once give away no record" {
  set_time_limit(120s)
  commands = ["table s region", "table s sector", "sum s 'firm in (Ash, Birch)'"]
  with_store(() => {
    replies = simulate(() => tasks.map_index(3, at => run_command(commands[at])))
    power_loss()

    // The pair would give away Cedar with the north, and Dale with retail.
    recorded = recorded_queries()
    if recorded.has("firm in (Ash, Birch)") {
      expect not recorded.has("region = north") and not recorded.has("sector = retail")
      expect not recorded.has("region = south") and not recorded.has("sector = mining")
    }

    if replies[0].stdout.contains("3120.25") { expect recorded.has("region = north") }
    if replies[1].stdout.contains("124.25") { expect recorded.has("sector = retail") }
    if replies[2].stdout != "" { expect recorded.has("firm in (Ash, Birch)") }
  })
}
