// Stores that earlier versions of the program wrote.
import codec
import server/scenarios { read_file_bytes, run_command, write_file }
import /src/amounts { Amount, Amounts }
import /src/journal
import /src/returns { Attributes, Column, Returns }
import /src/sealed
import /src/main { answer, ask, refusal, with_store, with_tool }

with scenarios

test "a checkpoint in the earlier format, of whole numbers, is made again" {
  earlier = codec.from_hex(
    "82580eda2382af99fcf9a103f155e7ae56d2413100a10248be19ce004131018287ab02c71fa0adf875fc690e27181f0f25478f23154ab4"
  )
  with_store(() => {
    expect ask("all") == answer("3123.75")
    sound = read_file_bytes("s/checkpoint")
    write_file("s/checkpoint", earlier else panic("it's hex"))

    expect ask("firm != Elm") == refusal
    expect read_file_bytes("s/checkpoint") == sound
  })
}

test "an earlier store whose values have line breaks still answers" {
  column = Column { name: "region", values: ["a\nb", "c\r"], codes: [0, 0, 1, 1] }
  contents = sealed.encode(Returns {
    attributes: Attributes { record_count: 4, columns: [column] },
    amounts: Amounts.of([1, 2, 4, 8].map(cents => Amount.units(cents))),
  })

  seed = sealed.checksum(contents) else panic("it's sealed")
  with_tool(() => {
    write_file("s/returns", contents)
    for (name, data) in journal.first_files(seed) { write_file("s/{name}", data) }

    expect ask("region = \"a\nb\"") == answer("0.03")
    expect run_command("table s region")
      == answer("region,records,total\n\"a\nb\",2,0.03\n\"c\r\",2,0.12\n(all),4,0.15")
  })
}
