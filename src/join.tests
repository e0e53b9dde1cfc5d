import server/scenarios
import ./helpers { output, with_tables }
import ./samples { archipelago, best_berths }

test "a join compares pairs of rows, after the conditions" with scenarios {
  with_tables(archipelago, () => {
    expect output("db query {best_berths("")}") == "name,kind\nGrinda,jetty\nMöja,jetty\n"
    expect output("db query {best_berths("where depth >= 2")}")
      == "name,kind\nGrinda,buoy\nMöja,jetty\n"
  })
}

test "a join on several text columns needs each to be equal, and not blank" with scenarios {
  with_tables(archipelago, () => {
    _ = output("db create a island:text bay:text fee:number")
    _ = output("db create b island:text bay:text depth:number")
    _ = output("db load a -", "island,bay,fee\nab,c,3\na,bc,1\nx,,1\n07,c,1\n")
    _ = output("db load b -", "island,bay,depth\nab,c,2\nab,d,9\nx,,9\n7,c,9\n")
    text = "select * from a join b on a.island = b.island and b.bay = a.bay skyline of fee min, depth max"
    expect output("db query '{text}'") == "a.island,a.bay,fee,b.island,b.bay,depth\nab,c,3,ab,c,2\n"
  })
}
