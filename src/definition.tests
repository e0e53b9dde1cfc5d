// Queries with `let`, run through the real main on a simulated machine.
import server/scenarios { run_command }
import ./helpers { Sample, output, refusal, with_tables }

const harbors = Sample {
  name: "harbors",
  columns: "id:number name:text fee:number distance:number lat:number lon:number",
  csv: """
    id,name,fee,distance,lat,lon
    1,Vaxholm,450,9,59.4025,18.353
    2,Grinda,400,16,59.411,18.556
    3,Finnhamn,300,25,59.48,18.815
    4,Sandhamn,550,30,59.289,18.914
    5,Rödlöga,,42,,19.165
    """,
}

const moorings = Sample {
  name: "moorings",
  columns: "harbor:number kind:text depth:number per_meter:number",
  csv: """
    harbor,kind,depth,per_meter
    1,jetty,3.5,40
    2,jetty,1.6,0
    2,buoy,4,30
    2,rock,2.50,10
    3,jetty,3,20
    3,buoy,5,20
    3,rock,,20
    4,jetty,6,55
    5,anchor,5,0
    """,
}

const priced: List<Sample> = [harbors, moorings]
const empty = priced.map(sample => Sample { ..sample, csv: none })

const joined = "from harbors join moorings on id = harbor"

const today = """
  select name, kind, cost, away {joined}
  let cost = fee + per_meter * 1.5,
      away = distance(59.3, 18.85, lat, lon),
      enough = least(depth, 2.5)
  where away <= 15
  skyline of cost min, away min, enough max
  """

test "a query judges by its own numbers" with scenarios {
  with_tables(priced, () => {
    expect output("db query '{today}' {each("", "--window 1 --buffer 1", "--strategy presort")}")
      == """
        name,kind,cost,away
        Finnhamn,jetty,330,10.85
        Finnhamn,buoy,330,10.85
        Sandhamn,jetty,632.5,2.07

        """
  })
}

test "why takes names in its conditions, and gives margins by name" with scenarios {
  with_tables(priced, () => {
    expect output("db why '{today}' 'cost < 600'") == """
      Vaxholm, jetty, 510, 16.4 [harbors 1, moorings 1]: ruled out by away <= 15
      Grinda, jetty, 400, 11.19 [harbors 2, moorings 2]: beaten by Finnhamn, jetty, 330, 10.85 [harbors 3, moorings 5] on cost 330 vs 400, away 10.85 vs 11.19, enough 2.5 vs 1.6
      Grinda, buoy, 445, 11.19 [harbors 2, moorings 3]: beaten by Finnhamn, jetty, 330, 10.85 [harbors 3, moorings 5] on cost 330 vs 445, away 10.85 vs 11.19
      Grinda, rock, 415, 11.19 [harbors 2, moorings 4]: beaten by Finnhamn, jetty, 330, 10.85 [harbors 3, moorings 5] on cost 330 vs 415, away 10.85 vs 11.19
      Finnhamn, jetty, 330, 10.85 [harbors 3, moorings 5]: unbeaten
      Finnhamn, buoy, 330, 10.85 [harbors 3, moorings 6]: unbeaten
      Finnhamn, rock, 330, 10.85 [harbors 3, moorings 7]: beaten by Finnhamn, jetty, 330, 10.85 [harbors 3, moorings 5] on enough 2.5 vs unknown

      """
  })
}

test "a formula can use an earlier name, and loaded cells print as before" with scenarios {
  text = """
    select name, kind, cost, depth {joined}
    let over = greatest(13.5 - 12, 0), cost = fee + per_meter * over
    where distance < 20 and cost <= 440
    skyline of cost min, depth max
    """
  with_tables(priced, () => {
    expect output("db query '{text}' --window 1")
      == "name,kind,cost,depth\nGrinda,jetty,400,1.6\nGrinda,rock,415,2.50\n"
  })
}

test "values are decimal and print plainly, and unknown ones are blank" with scenarios {
  text = """
    select name, hours, total, third, eighth, gap, ratio, huge, arc, off from harbors
    let hours = round(distance / 5.5, 1), total = 0.1 + 0.2, third = fee / 3,
        eighth = round((1 - id) / 8, 2), gap = -abs(distance - 10 - 6), ratio = 100 / gap,
        huge = id * 4e50 / 1e48, arc = distance(0, 179.5, 0, -179.5),
        off = distance(88 + id, 0, 88, 0)
    skyline of total min
    """
  with_tables(priced, () => {
    expect output("db query '{text}'") == """
      name,hours,total,third,eighth,gap,ratio,huge,arc,off
      Vaxholm,1.6,0.3,150,0,-7,-14.285714285714286,400,60,60
      Grinda,2.9,0.3,133.33333333333333,-0.13,0,,800,60,120
      Finnhamn,4.5,0.3,100,-0.25,-9,-11.111111111111111,,60,
      Sandhamn,5.5,0.3,183.33333333333333,-0.38,-14,-7.1428571428571429,,60,
      Rödlöga,7.6,0.3,,-0.5,-26,-3.8461538461538462,,60,

      """
  })
}

test "select * prints the names last, in order, whichever tables they read" with scenarios {
  text = "select * {joined} let a = fee + depth, b = -depth, c = 7, d = id * c, e = a + b skyline of e max"
  with_tables(priced, () => {
    expect output("db query '{text}'") == """
      id,name,fee,distance,lat,lon,harbor,kind,depth,per_meter,a,b,c,d,e
      4,Sandhamn,550,30,59.289,18.914,4,jetty,6,55,556,-6,7,28,550

      """
  })
}

test "let, where and the names of functions can all name columns" with scenarios {
  with_tables(empty, () => {
    _ = output("db create let let:number abs:number")
    _ = output("db load let -", "let,abs\n1,-2\n3,4\n")
    expect output("db query 'select let from let skyline of let min'") == "let\n1\n"
    text = "select * from let LET where = abs(abs) + let, least = where where where > 0 skyline of least min"
    expect output("db query '{text}'") == "let,abs,where,least\n1,-2,3,3\n"
  })
}

test "an unknown value fails every condition" with scenarios {
  unknown = each("1 / 0", "fee * 0", "depth / per_meter", "least(fee, depth)")
  text = "select name {joined} let x = {unknown} where id = 5 and {each("x != 1", "x = x")} skyline of x min"
  with_tables(priced, () => { expect output("db query '{text}'") == "name\n" })
}

fn pruned_moorings(rest: Str) -> Int? {
  log = run_command("db query 'select name {joined} {rest}' -v").stderr
  line = try log.lines().filter(line => line.contains("pruned")).last()
  (try line.words().get(1)).to_int()
}

test "rows are pruned on formulas of one table, and a constant reads neither" with scenarios {
  with_tables(priced, () => {
    expect pruned_moorings("let a = fee * 2, b = least(depth, 2.5) skyline of a min, b max") == 2
    expect pruned_moorings("let a = 2, b = a + 0.5, c = least(depth, b) skyline of c max") == 2
    expect pruned_moorings("let unused = fee + depth skyline of depth max") == 4
    expect pruned_moorings("let draft = 2 where depth >= draft skyline of depth max") == 2
    expect pruned_moorings("let a = 1 / 0, b = depth + a skyline of b min, depth max") == 4
  })
}

test "no row is pruned that a formula of both tables needs" with scenarios {
  // Grinda's buoy is deeper than its rock, but costs more.
  start = "select kind {joined} let cost = fee + per_meter where id = 2"
  with_tables(priced, () => {
    expect output("db query '{start} and cost < 420 skyline of depth max'") == "kind\nrock\n"
    expect output("db query '{start} skyline of depth max, cost min'")
      == "kind\njetty\nbuoy\nrock\n"
  })
}

test "a bad definition is refused, even when the tables are empty" with scenarios {
  (rest, message) = each(
    ("let depth = 1", "depth is already a column of moorings"),
    ("let a = 1, a = 2", "a is already defined"),
    ("let 2a = 1", "'2a' isn't a name: use letters, digits and _, and no digit first"),
    ("let a = b, b = 1", "b is used before it's defined"),
    ("let a = a + 1", "a is used before it's defined"),
    ("let a = b", "there's no column called b"),
    ("let a = 1, b = harbors.a", "there's no column called harbors.a"),
    ("let a = abs(kind)", "kind is text, so it can't be in a formula"),
    ("let a = 1 + '2'", "'2' is text, so it can't be in a formula"),
    ("let a = 1 where a = name", "a = name compares text with a number"),
    ("let a = 1e51", "1e51 isn't a number of up to 17 digits, such as 2.5"),
    ("let a = sqrt(fee)", "line 1, column 60: there's no function called sqrt"),
    ("let a = abs()", "line 1, column 60: abs takes one value"),
    ("and a = depth let a = fee", "a is defined by let, so it can't be used in on"),
    ("where fee * 2 < 9", "line 1, column 62: expected =, !=, <, <=, > or >="),
  )
  with_tables(empty, () => {
    expect run_command("db query \"select * {joined} {rest} skyline of fee min\"")
      == refusal(message)
  })
}
