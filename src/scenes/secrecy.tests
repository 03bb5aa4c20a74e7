// Nothing but the totals depends on the amounts.
import server/scenarios { CommandResult, read_file_bytes, run_command, set_disk_fault }
import /src/main { ask, init_with, query_for, refusal, with_tool, without_totals }
import ./damage { Damage }

with scenarios

// What a researcher may send: a choice of records, or a mistake, which may be a try at the amounts.
type Request = records([Bool; 5]) | mistake(Mistake)

table Mistake     | query: Str {
  by_amount       | "amount > 0"
  by_exact_amount | "id = 0 or amount = 0.00"
  unfinished      | "id in (0, 1"
}

fn Request.query(self) -> Text {
  match self {
    :records(is_selected) => query_for(is_selected)
    :mistake(mistake) => mistake.query
  }
}

type Step =
  | sum(Request)
  | batch(Request, Request, Request)
  | sum_on_full_disk(Request)
  | table(Request, least: SmallCount, is_preview: Bool, has_footer: Bool)

type SmallCount = Int where 0 <= it <= 6

type Steps = List<Step> where it.size <= 6

// Returns the step's result, without the totals that it's meant to show.
fn Step.run(self) -> CommandResult {
  match self {
    :sum(request) => without_totals(ask(request.query()))
    :batch(a, b, c) =>
      without_totals(run_command("batch s", input: "{a.query()}\n{b.query()}\n{c.query()}\n"))
    :sum_on_full_disk(request) => {
      set_disk_fault(:full, optional: true)
      reply = ask(request.query())
      set_disk_fault(:ok)
      without_totals(reply)
    }
    :table(request, least, is_preview, has_footer) => {
      var command = "table s half --where '{request.query()}' --least {least}"
      if has_footer { command.add(" --rest") }
      if is_preview {
        run_command("{command} --preview")
      } else {
        without_totals(run_command(command))
      }
    }
  }
}

type StoreFile = returns | log | head | checkpoint

// Returns all that anyone is shown in a store's life, apart from the totals themselves.
fn transcript(
  cents: [Int],
  steps: [Step],
  damaged: StoreFile,
  damage: Damage,
) -> List<CommandResult> {
  var replies = List<CommandResult>()
  with_tool(() => {
    replies.push(init_with(cents))
    for step in steps {
      replies.push(step.run())
      replies.push(run_command("history s"))
    }

    path = "s/{damaged.name}"
    if read_file_bytes(path) is some([_, ..]) { damage.apply(path) }
    replies.push(without_totals(ask("all")))
    replies.push(run_command("history s"))
  })

  replies
}

test "two stores that differ only in their amounts differ only in their totals" (
  first: [Int; 5],
  second: [Int; 5],
  steps: Steps,
  damaged: StoreFile,
  damage: Damage,
) {
  expect transcript(first, steps, damaged, damage) == transcript(second, steps, damaged, damage)
}

test "zeros, ties, one dominant firm and huge amounts show only in the totals" {
  odd: [Int; 5] = each(
    [0; 5],
    [7; 5],
    [5, -5, 5, -5, 0],
    [1_000_000_000, 1, 0, 0, 1],
    [Int.max_value(); 5],
    [Int.min_value(); 5],
  )
  pair = Request.records([true, true, false, false, false])
  three = Request.records([true, true, true, false, false])
  everyone = Request.records([true; 5])
  steps: List<Step> = [
    :sum(:records([true, false, false, false, false])),
    :sum_on_full_disk(pair),
    :sum(pair),
    :sum(three),
    :sum(:mistake(:by_amount)),
    :batch(everyone, three, pair),
    :batch(:mistake(:by_exact_amount), :records([false; 5]), everyone),
    :table(everyone, 3, true, false),
    :table(everyone, 3, true, true),
    :table(everyone, 3, false, false),
    :table(everyone, 3, false, true),
    :table(everyone, 1, false, false),
    :table(everyone, 1, false, true),
  ]

  shown = transcript(odd, steps, :returns, :changed)
  expect shown == transcript([100, 2025, 350, 4, 999], steps, :returns, :changed)
  expect shown.has(refusal) and shown.has(CommandResult { stdout: "shown\nrefused\nshown\n" })
}
