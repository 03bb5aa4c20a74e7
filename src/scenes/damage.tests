// Stores with a file that's damaged, missing or out of date.
import server/scenarios {
  HostProcess, read_file_bytes, remove_file, run_command, start_command, write_file,
}
import /src/main {
  answer, ask, ask_in, init_with, put_head_back_after, query_for, refusal, with_store, with_tool,
}

with scenarios

pub type Damage = removed | emptied | cut_short | changed

pub fn Damage.apply(self, path: Str) {
  var contents = read_file_bytes(path) else panic("the file exists")
  match self {
    :removed => return remove_file(path)
    :emptied => contents.clear()
    :cut_short => contents.truncate(contents.size - 1)
    :changed => contents[contents.size / 2] ^= 1
  }

  write_file(path, contents)
}

test "a store with a damaged or missing file answers nothing" {
  path = each("s/returns", "s/log", "s/head")
  damage = each(Damage.all)
  with_store(() => {
    expect ask("all") == answer("3123.75")
    damage.apply(path)

    for query in ["all", "firm != Elm"] {
      reply = ask(query)
      expect reply.exit_code == 3 and reply.stdout == ""
    }

    for option in ["", "--preview"] {
      reply = run_command("table s region {option}")
      expect reply.exit_code == 3 and reply.stdout == ""
    }
  })
}

test "an open batch stops when its history is damaged" {
  path = each("s/log", "s/head")
  damage = each(Damage.all)
  has_read_the_release = each(false, true)
  with_store(() => {
    session = start_command("batch s")
    expect ask_in(session, "firm = Ash") == "refused"
    expect ask("all") == answer("3123.75")
    if has_read_the_release { expect ask_in(session, "all") == "3123.75" }
    damage.apply(path)

    expect ask_in(session, "firm != Elm") is none and session.exit_code() == 3
    expect ask("all").exit_code == 3
  })
}

test "a damaged or missing checkpoint is made again" {
  damage = each(Damage.all)
  with_store(() => {
    expect ask("all") == answer("3123.75")
    sound = read_file_bytes("s/checkpoint")
    damage.apply("s/checkpoint")

    expect ask("firm != Elm") == refusal
    expect read_file_bytes("s/checkpoint") == sound
  })
}

test "a checkpoint that can't be read or replaced only brings a warning" {
  with_store(() => {
    write_file("s/checkpoint/file", "The checkpoint is now a folder.")

    reply = ask("all")
    expect reply.exit_code == 0 and reply.stdout == "3123.75\n"
    expect reply.stderr.starts_with("totals: warning: no checkpoint was saved: ")
    expect ask("firm != Elm").exit_code == 1
  })
}

test "an old checkpoint, or another store's, changes no answer" {
  other_query = each("all", "sector = retail")
  with_store(() => {
    expect run_command("init other firms.csv --amount sales").exit_code == 0
    expect run_command("sum other '{other_query}'").exit_code == 0
    expect ask("all") == answer("3123.75")
    expect ask("region = south") == answer("3.50")
    write_file("s/checkpoint", read_file_bytes("other/checkpoint") else panic("it was saved"))

    expect ask("firm in (Ash, Birch)") == refusal
    expect ask("sector = mining") == answer("2999.50")
  })
}

test "an older head doesn't make the store forget a release" {
  with_store(() => {
    put_head_back_after(() => { expect ask("all") == answer("3123.75") })

    expect ask("firm != Elm") == refusal
  })
}

test "a preview counts a release that's beyond an older head" {
  with_store(() => {
    put_head_back_after(() => { expect ask("firm != Ash") == answer("3023.50") })

    expect run_command("table s region --preview").stdout.lines()
      == ["region,records,total", "north,3,shown", "south,2,withheld", "(all),5,withheld"]
  })
}

test "a store with an older copy of one file forgets nothing, or answers nothing" (
  earlier: List<[Bool; 5]>,
  later: List<[Bool; 5]>,
  last: [Bool; 5],
  asks_open_batch: Bool,
) {
  path = each("s/log", "s/head", "s/checkpoint")  // The returns never change.
  with_tool(() => {
    expect init_with([1, 2, 4, 8, 16]).exit_code == 0
    expect run_command("init twin drawn.csv --amount amount").exit_code == 0
    (session, twin) = (start_command("batch s"), start_command("batch twin"))
    expect_same_replies(session, twin, earlier.first_items(3))
    older = read_file_bytes(path) else []
    expect_same_replies(session, twin, later.first_items(3))
    loses_entries = path == "s/log" and read_file_bytes(path) != older
    write_file(path, older)

    listed = run_command("history s")
    asker = if asks_open_batch { session } else { start_command("batch s") }
    if loses_entries {
      expect listed.exit_code == 3
      expect ask_in(asker, query_for(last)) is none and asker.exit_code() == 3
    } else {
      expect listed == run_command("history twin")
      expect_same_replies(asker, twin, [last])
      expect read_file_bytes("s/log") == read_file_bytes("twin/log")
      expect read_file_bytes("s/head") == read_file_bytes("twin/head")
    }
  })
}

fn expect_same_replies(session: HostProcess, twin: HostProcess, queries: [[Bool; 5]]) {
  for query in queries {
    expect ask_in(twin, query_for(query)) is some(reply)
      and ask_in(session, query_for(query)) == reply
  }
}
