// Tables, their previews and their small lines.
import server/scenarios { CommandResult, read_file_bytes, run_command, write_file }
import /src/main { answer, ask, recorded_queries, refusal, with_store, with_tool, without_totals }

with scenarios

pub const by_region_and_sector = """
  region,sector,records,total
  north,mining,1,withheld
  north,retail,2,withheld
  north,(all),3,3120.25
  south,mining,1,withheld
  south,retail,1,withheld
  south,(all),2,3.50
  (all),mining,2,2999.50
  (all),retail,3,124.25
  (all),(all),5,3123.75
  """

// The history that it leaves in a new store.
pub const margins: List<Text> = [
  "all", "region = north", "sector = retail", "region = south", "sector = mining",
]

test "a table releases its margins first, and is the same when it's asked for again" {
  with_store(() => {
    for _ in 0..2 {
      expect run_command("table s region sector") == answer(by_region_and_sector)
      expect recorded_queries() == margins
    }

    expect ask("firm != Elm") == refusal
  })
}

test "a table keeps to what was released before it, and doesn't record a repeat" {
  with_store(() => {
    expect ask("firm in (Ash, Birch)") == answer("120.25")
    expect run_command("table s sector --where 'region = north'").stdout.lines()
      == ["sector,records,total", "mining,1,withheld", "retail,2,120.25", "(all),3,withheld"]
    expect recorded_queries() == ["firm in (Ash, Birch)"]
  })
}

test "a mistake in a table prints no table and releases nothing" {
  arguments = each(
    "",
    "firm region sector firm",
    "sales",
    "region size",
    "region region",
    "region --where 'sales > 1'",
    "region --where ''",
    "region --where 'region = east'",
    "region --least 0",
    "region --least -1",
    "region --least 2.5",
    "region --least two",
    "region --least ''",
    "region --least",
  )
  with_store(() => {
    reply = run_command("table s {arguments}")
    expect reply.exit_code == 2 and reply.stdout == "" and reply.stderr != ""
    expect recorded_queries() == []
  })
}

test "a preview releases nothing, and leaves no trace in later decisions" {
  with_store(() => {
    expect ask("region = south") == answer("3.50")
    files = ["s/log", "s/head", "s/checkpoint"]
    contents = files.map(path => read_file_bytes(path))
    expect run_command("table s region sector --preview")
      == without_totals(answer(by_region_and_sector))

    expect files.map(path => read_file_bytes(path)) == contents
    expect ask("firm != Ash") == answer("3023.50")
  })
}

test "a small line is withheld, and so is one that would give it away" {
  with_store(() => {
    expect run_command("table s region --least 3").stdout.lines()
      == ["region,records,total", "north,3,withheld", "south,2,withheld", "(all),5,3123.75"]

    // It's only protected from that table.
    expect ask("region = south") == answer("3.50")
  })
}

test "a small line that could be worked out already causes no other to be withheld" {
  earlier = each("region = south", "all\nregion = north")
  with_store(() => {
    expect run_command("batch s", input: earlier).exit_code == 0
    expect run_command("table s region --least 3").stdout.lines()
      == ["region,records,total", "north,3,3120.25", "south,2,withheld", "(all),5,3123.75"]
  })
}

test "a small line is protected from what the table adds to earlier releases" {
  with_store(() => {
    expect ask("region = north") == answer("3120.25")
    expect run_command("table s region --least 3").stdout.lines()
      == ["region,records,total", "north,3,3120.25", "south,2,withheld", "(all),5,withheld"]
  })
}

test "even the grand total may be small" {
  least = each("6", "99999999999999999999")
  with_store(() => {
    expect run_command("table s region --least {least}").stdout.lines()
      == ["region,records,total", "north,3,withheld", "south,2,withheld", "(all),5,withheld"]
    expect recorded_queries() == []
  })
}

const invented_returns = """
  firm,region,sector,form,staff,turnover
  f01,north,food,ltd,60,310.25
  f02,north,food,ltd,2,510.50
  f03,north,food,,20,90.00
  f04,north,food,ltd,20,380.00
  f05,north,mining,sole trader,5,690.25
  f06,north,mining,ltd,2,140.25
  f07,north,retail,sole trader,5,830.25
  f08,north,retail,sole trader,60,220.25
  f09,north,retail,sole trader,60,480.00
  f10,north,retail,coop,60,500.00
  f11,north,retail,ltd,20,610.25
  f12,south,food,sole trader,20,390.00
  f13,south,food,,12,400.00
  f14,south,food,,12,770.25
  f15,south,mining,sole trader,8,210.00
  f16,south,mining,ltd,12,60.00
  f17,south,mining,,60,810.25
  f18,south,retail,ltd,2,440.00
  f19,south,retail,,8,530.00
  f20,south,retail,,60,240.25
  f21,south,retail,ltd,8,760.25
  f22,"west, isles",food,ltd,8,130.00
  f23,"west, isles",food,ltd,8,750.00
  f24,"west, isles",food,,2,230.25
  f25,"west, isles",retail,ltd,8,60.25
  f26,"west, isles",retail,ltd,8,870.25
  f27,"west, isles",retail,ltd,60,370.25
  """

test "a publisher previews a table, releases three, and can't be attacked afterward" {
  with_tool(() => {
    write_file("returns.csv", invented_returns)
    expect run_command("init s returns.csv --amount turnover")
      == answer("stored 27 records\npublic columns: firm, region, sector, form, staff")

    expect run_command("table s region sector --preview") == answer("""
      region,sector,records,total
      north,food,4,shown
      north,mining,2,shown
      north,retail,5,shown
      north,(all),11,shown
      south,food,3,shown
      south,mining,3,shown
      south,retail,4,shown
      south,(all),10,shown
      "west, isles",food,3,shown
      "west, isles",retail,3,shown
      "west, isles",(all),6,shown
      (all),food,10,shown
      (all),mining,5,shown
      (all),retail,12,shown
      (all),(all),27,shown
      """)

    expect run_command("table s region sector --least 3") == answer("""
      region,sector,records,total
      north,food,4,withheld
      north,mining,2,withheld
      north,retail,5,2640.75
      north,(all),11,4762.00
      south,food,3,withheld
      south,mining,3,withheld
      south,retail,4,1970.50
      south,(all),10,4611.00
      "west, isles",food,3,1110.25
      "west, isles",retail,3,1300.75
      "west, isles",(all),6,2411.00
      (all),food,10,3961.25
      (all),mining,5,1910.75
      (all),retail,12,5912.00
      (all),(all),27,11784.00
      """)

    expect run_command("table s form --where 'staff >= 10'") == answer("""
      form,records,total
      ,5,2310.75
      coop,1,withheld
      ltd,5,1730.75
      sole trader,3,withheld
      (all),14,5631.75
      """)

    expect run_command("table s region --where 'sector = minning'") == CommandResult {
      exit_code: 2,
      stderr: "totals: invalid table: the query selects no records\n",
    }

    expect ask("region = south and firm != f12") == refusal

    expect run_command("history s") == answer("""
      1. 27 records: all
      2. 12 records: sector = retail
      3. 11 records: region = north
      4. 10 records: region = south
      5. 10 records: sector = food
      6. 6 records: region = "west, isles"
      7. 5 records: sector = mining
      8. 5 records: region = north and sector = retail
      9. 4 records: region = south and sector = retail
      10. 3 records: region = "west, isles" and sector = food
      11. 3 records: region = "west, isles" and sector = retail
      12. 14 records: (staff >= 10)
      13. 5 records: (staff >= 10) and form = ""
      14. 5 records: (staff >= 10) and form = ltd
      """)

    expect run_command("table s sector --least 6") == answer("""
      sector,records,total
      food,10,3961.25
      mining,5,withheld
      retail,12,5912.00
      (all),27,11784.00
      """)
  })
}
