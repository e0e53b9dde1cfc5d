// Tables and queries that the tests of several modules use.
import server/scenarios { run_command }
import ./helpers { Sample }

pub const harbors = Sample {
  name: "harbors",
  columns: "id:number name:text fee:number distance:number",
  csv: """
    id,name,fee,distance
    1,Grinda,400,14
    2,Sandhamn,550,30
    3,Möja,250,26
    4,"Utö, norra",250.0,26
    5,Vaxholm,450,9
    6,Finnhamn,300,28
    7,Rödlöga,,40
    """,
}

const moorings = Sample {
  name: "moorings",
  columns: "harbor:number kind:text depth:number shelter:number",
  csv: """
    harbor,kind,depth,shelter
    1,jetty,1.5,5
    1,buoy,3,2
    1.0,rock,3,1
    2,jetty,3,2
    3,jetty,2.5,3
    9,anchor,9,9
    ,anchor,9,9
    """,
}

pub const archipelago: List<Sample> = [harbors, moorings]

pub const cheap_and_near = "'select name, fee from harbors skyline of fee min, distance min'"

pub fn best_berths(conditions: Str) -> Text {
  "'select name, kind from harbors join moorings on id = harbor {conditions} skyline of fee min, distance min, shelter max'"
}

// Several are free, and several tie on every measure.
pub const tied_moorings = Sample {
  name: "moorings",
  columns: "id:number kind:text depth:number shelter:number fee:number",
  csv: """
    id,kind,depth,shelter,fee
    1,jetty,1.5,3,0
    2,rock,,5,0
    3,buoy,4,2,0
    4,anchor,3,2,0.0
    5,jetty,3,4,100
    6,,2.5,4,100
    7,buoy,3,3,200
    8,rock,,5,0
    9,buoy,2,2,50
    """,
}

pub const points_csv = "x,y\n1,5\n2,4\n9,9\n5,2\n3,3\n4,2\n5,1\n3,3\n"
pub const points = Sample { name: "points", columns: "x:number y:number", csv: points_csv }

// The window is too small for this to finish in one pass.
pub const query_points = "db query 'select * from points skyline of x min, y min' --window 2"
pub const best_points = "x,y\n1,5\n2,4\n3,3\n4,2\n5,1\n3,3\n"

pub fn pause_points() {
  expect run_command("{query_points} --max-passes 1").exit_code == 4
}
