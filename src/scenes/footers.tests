// The footer that `--rest` adds to a table.
import server/scenarios { CommandResult, run_command, write_file }
import /src/main { answer, ask, expect_mistake, init_with, with_store, with_tool, without_totals }

with scenarios

const returns_with_rest = """
  firm,region,sector,form,staff,turnover
  g01,north,food,ltd,40,120.50
  g02,north,food,ltd,12,300.00
  g03,north,food,coop,15,75.25
  g04,north,retail,ltd,30,410.00
  g05,north,retail,sole trader,2,55.10
  g06,north,retail,sole trader,11,64.90
  g07,north,retail,ltd,25,200.00
  g08,south,food,ltd,3,90.00
  g09,south,food,sole trader,14,35.75
  g10,south,food,(rest),4,18.00
  g11,south,retail,ltd,60,720.40
  g12,south,retail,(rest),1,9.60
  g13,south,retail,sole trader,10,48.00
  g14,west,food,ltd,8,150.00
  g15,west,food,coop,5,-20.25
  g16,west,retail,ltd,7,88.00
  g17,west,retail,sole trader,1,12.30
  g18,isles,food,ltd,9,260.00
  g19,isles,retail,sole trader,2,31.00
  """

test "a footer sums up the withheld cells, and isn't recorded" {
  with_tool(() => {
    write_file("returns.csv", returns_with_rest)
    expect run_command("init s returns.csv --amount turnover") == answer("""
      stored 19 records
      public columns: firm, region, sector, form, staff
      """)

    expect run_command("table s region sector --least 3 --rest --preview") == answer("""
      region,sector,records,total
      isles,food,1,withheld
      isles,retail,1,withheld
      isles,(all),2,withheld
      north,food,3,shown
      north,retail,4,shown
      north,(all),7,shown
      south,food,3,shown
      south,retail,3,shown
      south,(all),6,shown
      west,food,2,withheld
      west,retail,2,withheld
      west,(all),4,withheld
      (all),food,9,shown
      (all),retail,10,shown
      (all),(all),19,shown
      (rest),(rest),6,shown
      """)

    expect run_command("table s region sector --least 3 --rest") == answer("""
      region,sector,records,total
      isles,food,1,withheld
      isles,retail,1,withheld
      isles,(all),2,withheld
      north,food,3,495.75
      north,retail,4,730.00
      north,(all),7,1225.75
      south,food,3,143.75
      south,retail,3,778.00
      south,(all),6,921.75
      west,food,2,withheld
      west,retail,2,withheld
      west,(all),4,withheld
      (all),food,9,1029.25
      (all),retail,10,1639.30
      (all),(all),19,2668.55
      (rest),(rest),6,521.05
      """)

    expect run_command("table s sector --rest") == answer("""
      sector,records,total
      food,9,1029.25
      retail,10,1639.30
      (all),19,2668.55
      (rest),0,0.00
      """)

    expect run_command("table s form --where 'staff >= 10' --rest") == answer("""
      form,records,total
      coop,1,withheld
      ltd,5,1750.90
      sole trader,3,withheld
      (all),9,1974.80
      (rest),4,223.90
      """)

    expect run_command("table s form --rest") == CommandResult {
      exit_code: 2,
      stderr: "totals: invalid table: a record's form is (rest)\n",
    }

    expect run_command("history s") == answer("""
      1. 19 records: all
      2. 10 records: sector = retail
      3. 9 records: sector = food
      4. 7 records: region = north
      5. 6 records: region = south
      6. 4 records: region = north and sector = retail
      7. 3 records: region = north and sector = food
      8. 3 records: region = south and sector = food
      9. 3 records: region = south and sector = retail
      10. 9 records: (staff >= 10)
      11. 5 records: (staff >= 10) and form = ltd
      """)

    expect run_command("table s form") == answer("""
      form,records,total
      (rest),2,27.60
      coop,2,55.00
      ltd,9,2338.90
      sole trader,6,247.05
      (all),19,2668.55
      """)
  })
}

test "of two reserved values, the footer's is reported first" {
  with_tool(() => {
    write_file("both.csv", "a,b,sales\n(all),p,1\nx,(rest),2\n")
    expect run_command("init s both.csv --amount sales").exit_code == 0
    expect_mistake("table s a b --rest", "invalid table: a record's b is (rest)\n")
    expect_mistake("table s a b", "invalid table: a record's a is (all)\n")
  })
}

// Returns a table's footer, once it has checked that the preview agrees.
fn footer_of(arguments: Str) -> Text {
  preview = run_command("table s {arguments} --rest --preview")
  reply = run_command("table s {arguments} --rest")
  expect reply.exit_code == 0 and preview == without_totals(reply)
  reply.stdout.lines().last() else panic("a table has rows")
}

test "a footer's total is exact beyond 64 bits" {
  (most, least) = (Int.max_value(), Int.min_value())
  with_tool(() => {
    expect init_with([most, least, most, least, most]).exit_code == 0
    expect footer_of("id --where 'half = 0'") == "(rest),3,276701161105643274.21"
    expect footer_of("id --where 'half = 1'") == "(rest),2,-184467440737095516.16"
  })
}

test "a footer's total is withheld if it would give away a record" {
  with_store(() => {
    expect footer_of("region --where 'firm = Ash'") == "(rest),1,withheld"

    // With the grand total, either of these would give Elm.
    expect ask("all") == answer("3123.75")
    expect footer_of("firm --where 'firm != Elm'") == "(rest),4,withheld"
    expect footer_of("region sector --where 'firm != Elm'") == "(rest),(rest),4,withheld"

    // The north is shown, which leaves Dale.
    expect footer_of("region --where 'firm != Elm'") == "(rest),1,withheld"
  })
}

test "a footer's total is withheld if it would give away a small line" {
  with_tool(() => {
    expect init_with([1, 2, 4, 8, 16, 32, 64]).exit_code == 0

    // The first less the second is the table's even ids less its odd ones, which are a small line.
    expect ask("id in (0, 2, 4, 5, 6)") == answer("1.17")
    expect ask("id in (1, 3, 5, 6)") == answer("1.06")
    expect footer_of("half --where 'id < 5' --least 3") == "(rest),5,withheld"
  })
}

test "a footer doesn't show a small line's total, even one that's out already" {
  earlier = each("", "region = south")
  with_store(() => {
    expect run_command("batch s", input: "region = north\n{earlier}").exit_code == 0
    expect footer_of("region --least 3") == "(rest),2,withheld"
    expect footer_of("sector --where 'region = south' --least 3") == "(rest),2,withheld"
  })
}

test "a footer of a few records is withheld only if they make up a small line" {
  with_tool(() => {
    write_file("few.csv", "a,b,sales\nx,p,1\nx,p,2\nx,p,4\ny,q,8\ny,r,-16\n")
    expect run_command("init s few.csv --amount sales").exit_code == 0
    expect footer_of("b --least 3") == "(rest),2,-8.00"
    expect footer_of("a b --least 2") == "(rest),(rest),2,-8.00"
    expect footer_of("a b --least 3") == "(rest),(rest),2,withheld"
  })
}
