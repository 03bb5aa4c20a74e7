// Stores that earlier versions of the program wrote.
import codec
import server/scenarios { read_file_bytes, run_command, write_file }
import /src/amounts { Amount, Amounts }
import /src/journal
import /src/returns { Attributes, Column, Returns }
import /src/sealed
import /src/main { answer, ask, recorded_queries, refusal, with_store, with_tool }

with scenarios

fn write_hex(path: Str, hex: Str) {
  write_file(path, codec.from_hex(hex.replace("\n", "")) else panic("it's hex"))
}

// A store of firms.csv, after sums of `all` and `region = south`.
const saved_returns = """
  826b3aed44828f90fbc9a3034817df307c78450001020304446669726d65434173684542697263684543656461724444
  616c6543456c6d45000000010146726567696f6e62456e6f72746845736f75746845000001000146736563746f726246
  72657461696c466d696e696e670581ae28ee0529270000d0070000e093040090010000ceffffffa842508440416eec
  """

const saved_log = """
  0f00000000000000829e222d8d45000000000043616c6ca0adf875fc690e271700000000000000829e222d8d4203004e
  726567696f6e203d20736f75746875c3604a4a97d1f7
  """

const saved_head = """
  8287ab02c71f75c3604a4a97d1f718463f6749b78dd642e6
  """

const saved_checkpoint = """
  82580eda2384d3533a935ee2fcf9843018cb60a7b1bee2420101828f90af9962a102ad4294910101606260a102ad4294
  910001828f90af996260606260601b0b943577620003620001028287ab02c71f75c3604a4a97d1f718463f1c5c78ae2d
  712f
  """

test "an earlier store keeps its returns and its history" {
  with_tool(() => {
    write_hex("s/returns", saved_returns)
    write_hex("s/log", saved_log)
    write_hex("s/head", saved_head)
    write_hex("s/checkpoint", saved_checkpoint)

    expect ask("firm in (Ash, Birch)") == refusal
    expect ask("sector = mining") == answer("2999.50")
    expect recorded_queries() == ["all", "region = south", "sector = mining"]
  })
}

const whole_number_checkpoint = """
  82580eda2382af99fcf9a103f155e7ae56d2413100a10248be19ce004131018287ab02c71fa0adf875fc690e27181f0f
  25478f23154ab4
  """

test "a checkpoint in the earlier format, of whole numbers, is made again" {
  with_store(() => {
    expect ask("all") == answer("3123.75")
    sound = read_file_bytes("s/checkpoint")
    write_hex("s/checkpoint", whole_number_checkpoint)

    expect ask("firm != Elm") == refusal
    expect read_file_bytes("s/checkpoint") == sound
  })
}

test "an earlier store whose values have line breaks still answers" {
  column = Column { name: "region", values: ["a\nb", "c\r"], codes: [0, 0, 1, 1] }
  contents = sealed.encode(Returns {
    attributes: Attributes { record_count: 4, columns: [column] },
    amounts: Amounts.of([1, 2, 4, 8].map(cents => Amount.units(cents))),
  })

  seed = sealed.checksum(contents) else panic("it's sealed")
  with_tool(() => {
    write_file("s/returns", contents)
    for (name, data) in journal.first_files(seed) { write_file("s/{name}", data) }

    expect ask("region = \"a\nb\"") == answer("0.03")
    expect run_command("table s region")
      == answer("region,records,total\n\"a\nb\",2,0.03\n\"c\r\",2,0.12\n(all),4,0.15")
  })
}
