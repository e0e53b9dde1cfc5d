import server/scenarios { run_command }
import ./helpers { output, with_tables }
import ./samples { archipelago, best_berths }

test "a row is pruned only for a suitable row with its own join key" with scenarios {
  with_tables(archipelago, () => {
    // The anchorage of the unknown harbor 9 has the best shelter of all, and prunes nothing.
    all = run_command("db query {best_berths("")} -v")
    expect all.stderr.contains("harbors: 0 pruned") and all.stderr.contains("moorings: 2 pruned")

    // Grinda's jetty is too shallow, so only the buoy prunes the rock.
    deep = run_command("db query {best_berths("where depth >= 2")} -v")
    expect deep.stderr.contains("moorings: 1 pruned")

    unpruned = run_command("db query {best_berths("")} -v --no-prune")
    expect unpruned.stderr.contains("moorings: 0 pruned") and unpruned.stdout == all.stdout
  })
}

test "a row isn't pruned for one that a condition across the join may rule out" with scenarios {
  with_tables(archipelago, () => {
    _ = output("db create boats harbor:number boat:text draft:number")
    _ = output("db load boats -", "harbor,boat,draft\n1,Vega,2\n")

    // The jetty has the best shelter, but only the join shows that it's too shallow for this boat.
    text = "select boat, kind from boats join moorings on boats.harbor = moorings.harbor where depth >= draft skyline of shelter max"
    expect output("db query '{text}'") == "boat,kind\nVega,buoy\n"
  })
}

test "a row isn't pruned for one that a later condition, or one on text, may rule out"
    with scenarios {
  with_tables(archipelago, () => {
    _ = output("db create ports id:number a:number b:number open:text")
    _ = output("db create piers port:number x:number y:number side:text depth:number")
    _ = output("db load ports -", "id,a,b,open\n1,5,5,north\n")
    _ = output("db load piers -", "port,x,y,side,depth\n1,1,9,north,4\n1,1,1,south,3\n")

    source = each("ports join piers", "piers join ports")
    conditions = each("x <= a and y <= b", "b >= y and a >= x", "side != open", "open < side")
    text = "select depth from {source} on id = port where {conditions} skyline of depth max"
    expect output("db query '{text}'") == "depth\n3\n"
  })
}
