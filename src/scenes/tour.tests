// Every command in turn, on one store.
import server/scenarios { CommandResult, run_command, write_file }
import /src/main { answer, ask, with_tool }

with scenarios

const returns = """
  firm,region,sector,legal form,staff,turnover
  Ash,north,food,ltd,12,100.25
  Birch,north,food,ltd,,1.2E+3
  Cedar,north,food,coop,30,-40.50
  Dale,north,food,coop,5,10
  Elm,north,retail,ltd,50,300
  Fern,north,retail,ltd,8,60.75
  Gorse,south,food,ltd,,-500
  Hazel,south,food,ltd,20,25
  Ivy,south,retail,ltd,3,7.05
  Juniper,south,retail,ltd,70,80
  """

const queries = """
  firm in (Ash, Cedar)
  firm in (Cedar, Dale)
  firm in (Ash, Dale)
  turnover > 0
  region = east
  firm = Cedar or firm = Ash
  """

test "an office answers a sum and a batch, and then publishes tables" {
  with_tool(() => {
    write_file("returns.csv", "{returns}\n")
    expect run_command("init s returns.csv --amount turnover") == answer("""
      stored 10 records
      public columns: firm, region, sector, legal form, staff
      """)

    expect ask(`not staff >= 10 and "legal form" = ltd`) == answer("767.80")

    replies = """
      59.75
      -30.50
      refused
      invalid query: there's no public column called turnover
      0.00
      59.75
      """
    expect run_command("batch s", input: "{queries}\n")
      == CommandResult { ..answer(replies), exit_code: 2 }

    again = run_command("init s returns.csv --amount turnover")
    expect again.exit_code == 3 and again.stdout == ""

    expect run_command("table s region sector 'legal form'") == answer("""
      region,sector,legal form,records,total
      north,food,coop,2,-30.50
      north,food,ltd,2,1300.25
      north,food,(all),4,1269.75
      north,retail,ltd,2,360.75
      north,retail,(all),2,360.75
      north,(all),coop,2,-30.50
      north,(all),ltd,4,1661.00
      north,(all),(all),6,1630.50
      south,food,ltd,2,-475.00
      south,food,(all),2,-475.00
      south,retail,ltd,2,87.05
      south,retail,(all),2,87.05
      south,(all),ltd,4,-387.95
      south,(all),(all),4,-387.95
      (all),food,coop,2,-30.50
      (all),food,ltd,4,825.25
      (all),food,(all),6,794.75
      (all),retail,ltd,4,447.80
      (all),retail,(all),4,447.80
      (all),(all),coop,2,-30.50
      (all),(all),ltd,8,1273.05
      (all),(all),(all),10,1242.55
      """)

    // This footer would give away a grand total that's withheld.
    expect run_command("table s region --where 'firm != Ivy' --rest") == answer("""
      region,records,total
      north,6,1630.50
      south,3,withheld
      (all),9,withheld
      (rest),3,withheld
      """)

    // And this one has just the records of a small line.
    expect run_command("table s region --least 5 --rest") == answer("""
      region,records,total
      north,6,1630.50
      south,4,withheld
      (all),10,1242.55
      (rest),4,withheld
      """)

    expect run_command("history s") == answer("""
      1. 4 records: not staff >= 10 and "legal form" = ltd
      2. 2 records: firm in (Ash, Cedar)
      3. 2 records: firm in (Cedar, Dale)
      4. 0 records: region = east
      5. 10 records: all
      6. 8 records: "legal form" = ltd
      7. 6 records: region = north
      8. 6 records: sector = food
      9. 4 records: region = south
      10. 4 records: sector = retail
      11. 4 records: region = north and sector = food
      12. 4 records: region = north and "legal form" = ltd
      13. 4 records: sector = food and "legal form" = ltd
      14. 2 records: region = north and sector = retail
      15. 2 records: region = south and sector = food
      16. 2 records: region = south and sector = retail
      17. 2 records: region = north and sector = food and "legal form" = ltd
      """)
  })
}
