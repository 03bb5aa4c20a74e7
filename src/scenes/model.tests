// The whole command, against the plain model.
import server/scenarios { start_command }
import /src/amounts { Amount }
import /src/plain
import /src/main { answer, ask, ask_in, init_with, query_for, recorded_queries, refusal, with_tool }

with scenarios

// The model's refusals never look at the amounts.
test "matches a plain model, whatever the amounts" (cents: [i32; 5], queries: List<[Bool; 5]>) {
  with_tool(() => {
    expect init_with(cents.map(units => Int(units))).exit_code == 0

    var released = List<List<Bool>>()
    for query in queries.first_items(8) {
      ids = List.filled_by(5, id => id).filter(id => query[id])
      reply = ask(query_for(query))
      if plain.reveals_a_record(released + [copy query[..]], 5) {
        expect reply == refusal
      } else {
        expect reply == answer("{Amount.units(ids.sum(id => cents[id]))}")
        released.push(copy query[..])
      }
    }
  })
}

type Asker = first_batch | second_batch | lone_sum

test "two open batches and lone sums keep the history that a plain model does" (
  queries: List<(Asker, [Bool; 5])>,
) {
  // No two selections of these have the same total.
  cents = [1, 2, 4, 8, 16]
  with_tool(() => {
    expect init_with(cents).exit_code == 0
    (first, second) = (start_command("batch s"), start_command("batch s"))

    var released = List<List<Bool>>()
    for (asker, is_selected) in queries.first_items(10) {
      query = query_for(is_selected)
      reply: Text? = match asker {
        :first_batch => ask_in(first, query)
        :second_batch => ask_in(second, query)
        :lone_sum => {
          shown = ask(query)
          if shown == refusal { "refused" } else { shown.stdout.strip_suffix("\n") }
        }
      }

      sum = copy is_selected[..]
      if plain.reveals_a_record(released + [sum], 5) {
        expect reply == "refused"
      } else {
        total = List.filled_by(5, id => cents[id] * Int(sum[id])).sum()
        expect reply == "{Amount.units(total)}"
        _ = released.push_unique(sum)
      }
    }

    expect recorded_queries() == released.map(sum => query_for(sum))
  })
}
