// totals: releases sums over confidential returns, unless together they'd reveal one of them.
import big { Integer }
import cli
import io
import printf
import system
import ./amounts { Amounts }
import ./footer { Footer }
import ./journal { Damaged, Journal }
import ./printing { Answers }
import ./query { InvalidQuery }
import ./returns { Returns }
import ./store { Store }
import ./tables { InvalidTable, Layout }

// No command can add up amounts without going through the gate and the journal.
claim never uses Amounts.total except [Store.ask, Store.publish]

// Nor can one add to the history, or change a store's files in a way of its own.
claim never uses Journal.append except [Store.ask, Store.publish]

claim never uses files except [
  files.read,
  store.create,
  io.Folder.open_to_edit,
  Store.save_checkpoint,
  Journal.take_turn,
  Journal.append,
  Journal.confirm,
  Journal.end_turn,
]

// A path may come to mean another store at any moment. So a store's files are only reached through
// its open folder, and `main` opens just one.
claim never uses files except [
  init,
  io.Folder.open_to_read,
  io.Folder.open_to_edit,
  io.Folder.read,
  io.Folder.open,
  io.Folder.open_appender,
  io.Folder.lock,
  io.Folder.save,
  io.Folder.copy_file,
  io.File.size,
  io.File.read_exact,
  io.Appender.cut_to,
  io.Appender.add,
  io.Appender.sync,
  io.Appender.into_bookmark,
]

// Releases totals of business returns, unless they would reveal one record's amount.
type Command =
  | init(store: cli.File, csv: cli.File, Init)  // make a store from a CSV file of returns
  | sum(store: cli.File, query: Text)  // print the total of the records that a query selects
  | batch(store: cli.File)  // answer each line of standard input as a query
  | table(store: cli.File, column: Columns, TableOptions)  // print totals by one to three columns
  | history(store: cli.File)  // list the sums that have been released

data Init {
  amount: Text,  // the confidential column. All the others are public
}

type Columns = List<Text> where it.size > 0 and it.size <= 3, "a table needs one to three columns"

type Least = Integer where it.sign() > 0, "must be a whole number from 1 up"

data TableOptions {
  filter: Text?,                       // cover only the records that this query selects
  least: Least = Integer.from_int(1),  // withhold and protect lines with fewer records than this
  preview: Bool,                       // release nothing, and only say which totals would be shown
  rest: Bool,                          // add a footer with the withheld cells' count and total
}

Command is cli.Cli
Init is cli.Cli { amount as "--amount COLUMN" }
TableOptions is cli.Cli { filter as "--where QUERY", least as "--least N" }

table Outcome | code: u8 {
  done        | 0
  refused     | 1
  invalid     | 2
  failed      | 3
}

fn complain(outcome: Outcome, message: LogLine) -> Outcome {
  Log.line("totals: {message}")
  outcome
}

fn init(folder: cli.File, file: cli.File, amount_column: Str) -> Outcome {
  text = io.read_text(file.path()) catch e { return complain(:invalid, "{e}") }
  returns = Returns.from_csv(text, amount_column) catch e {
    return complain(:invalid, "{file}: {e}")
  }

  store.create(folder.path(), returns) catch e {
    return complain(:failed, "can't create {folder}: {e}")
  }

  names = returns.attributes.columns.map(column => column.name).join(", ")
  count = returns.attributes.record_count.with_noun("record", "records")
  io.write_stdout("stored {count}\npublic columns: {printf.replace_control_chars(names)}\n")
  :done
}

fn sum(take folder: io.Folder, query: Str) -> Outcome {
  // It prints nothing but the total that the store has released for this query.
  claim before io.write_stdout(shown) {
    last Store.ask(_, query) returned :total(total) and shown == "{total}\n"
  }

  claim never uses Stdout except [io.write_stdout]
  claim if succeeds { (result is :refused) == (Store.ask returned :refused) }

  var opened = Store.open(folder)
  outcome = match opened.ask(query) {
    :refused => complain(:refused, "refused: that total would reveal a single record's amount")
    :total(total) => {
      io.write_stdout("{total}\n")
      :done
    }
  }

  close(opened)
  outcome
}

// The answers stand without a checkpoint, so failing to save one doesn't fail the command.
fn close(take opened: Store) {
  opened.save_checkpoint() catch e { Log.line("totals: warning: no checkpoint was saved: {e}") }
}

// Prints one line for each line that it reads, so a program can hold a conversation with it.
fn batch(take folder: io.Folder) -> Outcome {
  var opened = Store.open(folder), outcome = Outcome.done
  io.each_stdin_line(line => {
    reply = reply_to(edit opened, line) catch InvalidQuery(problem) {
      outcome = :invalid
      "invalid query: {problem.message}"
    }

    io.write_stdout("{reply}\n")
  })

  close(opened)
  outcome
}

fn reply_to(edit opened: Store, line: [u8]) -> Text {
  // The reply is the store's answer to this line.
  claim if succeeds {
    any Store.ask(_, asked) returned answer {
      asked.bytes == line and match answer {
        :total(total) => result == "{total}"
        :refused => result == "refused"
      }
    }
  }

  query = line.utf8() else fail InvalidQuery { message: "it isn't UTF-8" }
  match opened.ask(query) {
    :total(total) => "{total}"
    :refused => "refused"
  }
}

fn print_table(take folder: io.Folder, columns: Columns, options: TableOptions) -> Outcome {
  // A preview adds up no amount, and adds nothing to the log.
  claim if options.preview { Amounts.total never called and Journal.append never called }

  // Otherwise nothing is printed until the whole table has been released.
  claim before io.write_stdout(_) { options.preview or Store.publish returned _ }
  claim never uses Stdout except [io.write_stdout]

  // A footer is worked out from the totals that were released, of cells that add up.
  claim before Footer.total(_, lines, totals) {
    tables.cells_add_up(lines)
      and any Store.publish(_, published, _) returned released {
        lines == published.lines and totals == released
      }
  }

  // No line has that many records, so any larger number means the same.
  least = options.least.to_int() else Int.max_value()

  var opened = Store.open(folder)
  wanted = opened.lay_out(Layout { columns, filter: options.filter, has_footer: options.rest })
  answers: Answers = if options.preview {
    :preview(opened.preview(wanted, least))
  } else {
    :published(opened.publish(wanted, least))
  }

  io.write_stdout(printing.table_csv(wanted, answers, least))
  close(opened)
  :done
}

fn history(take folder: io.Folder) -> Outcome {
  var lines = List<Text>()
  store.each_release(folder, release => {
    count = release.gaps.size.with_noun("record", "records")
    lines.push("{lines.size + 1}. {count}: {printf.replace_control_chars(release.query)}\n")
  })

  io.write_stdout(lines.join(""))
  :done
}

fn run(command: Command) -> Outcome {
  match command {
    :init(folder, file, options) => init(folder, file, options.amount)
    :sum(folder, query) => sum(io.Folder.open_to_edit(folder.path()), query)
    :batch(folder) => batch(io.Folder.open_to_edit(folder.path()))
    :table(folder, columns, options) =>
      print_table(io.Folder.open_to_edit(folder.path()), columns, options)
    :history(folder) => history(io.Folder.open_to_read(folder.path()))
  }
}

fn main() -> u8 {
  claim io.Folder.open_to_read.calls.size + io.Folder.open_to_edit.calls.size <= 1

  system.private_file_modes()
  command = cli.read<Command>("totals", reject_repeats: true) catch e { return cli.report(e) }
  outcome = run(command) catch e {
    match e {
      InvalidQuery(problem) => complain(:invalid, "invalid query: {problem.message}")
      InvalidTable(problem) => complain(:invalid, "invalid table: {problem.message}")
      Damaged(damage) =>
        complain(:failed, "the store is damaged: its file {damage.file} doesn't check out")
      io.Error(problem) => complain(:failed, "{problem}")
    }
  }

  outcome.code
}
