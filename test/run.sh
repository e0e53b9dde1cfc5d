#!/bin/sh
# Runs the README's examples with the built program, $PROGRAM. It starts in an empty folder.
set -eu
example=$(dirname "$0")/../example

"$PROGRAM" db create harbors id:number name:text fee:number distance:number
"$PROGRAM" db create moorings harbor:number kind:text depth:number shelter:number
"$PROGRAM" db load harbors "$example/harbors.csv"
"$PROGRAM" db load moorings "$example/moorings.csv"

query='select name, kind, fee, distance, depth, shelter
       from harbors join moorings on id = harbor
       where depth >= 2
       skyline of fee min, distance min, depth max, shelter max'

"$PROGRAM" db query "$query" > answer
diff - answer <<END
name,kind,fee,distance,depth,shelter
Vaxholm,jetty,450,9,3.5,2
Grinda,buoy,400,16,4,3
Finnhamn,jetty,300,25,3,4
Möja,jetty,250,28,2.4,4
Nämdö,jetty,250,28,2.4,4
Rödlöga,anchor,,42,5,1
END

"$PROGRAM" db why "$query" "name = 'Utö'" > reason
diff - reason <<END
Utö, jetty, 350, 38, 2.8, 4 [harbors 6, moorings 8]: beaten by Finnhamn, jetty, 300, 25, 3, 4 [harbors 3, moorings 5] on fee 300 vs 350, distance 25 vs 38, depth 3 vs 2.8
END

doubtful='select name, kind from harbors join moorings on id = harbor
          where depth >= 3 and fee <= 400
          skyline of fee min, depth max with maybes'

"$PROGRAM" db query "$doubtful" > answer
"$PROGRAM" db why "$doubtful" "id = 8" >> answer
diff - answer <<END
name,kind,check
Grinda,buoy,
Finnhamn,jetty,
Rödlöga,anchor,fee <= 400
Rödlöga, anchor [harbors 8, moorings 10]: unbeaten, but check fee <= 400
END

"$PROGRAM" today create harbors id:number name:text fee:number distance:number lat:number lon:number
"$PROGRAM" today create moorings harbor:number kind:text depth:number per_meter:number
"$PROGRAM" today load harbors "$example/today/harbors.csv"
"$PROGRAM" today load moorings "$example/today/moorings.csv"

mine='select name, kind, cost, away
      from harbors join moorings on id = harbor
      let cost = fee + per_meter * 1.5,
          away = distance(59.3, 18.85, lat, lon),
          enough = least(depth, 2.5)
      where away <= 15
      skyline of cost min, away min, enough max'

"$PROGRAM" today query "$mine" > answer
"$PROGRAM" today why "$mine" "cost = 445" >> answer
diff - answer <<END
name,kind,cost,away
Finnhamn,jetty,330,10.85
Finnhamn,buoy,330,10.85
Sandhamn,jetty,632.5,2.07
Grinda, buoy, 445, 11.19 [harbors 2, moorings 3]: beaten by Finnhamn, jetty, 330, 10.85 [harbors 3, moorings 5] on cost 330 vs 445, away 10.85 vs 11.19
END

# A load holds the database's lock while it waits for input, and that mustn't hold up the query.
"$PROGRAM" db create best name:text kind:text fee:number distance:number depth:number shelter:number
(sleep 0.2; "$PROGRAM" db query "$query") | "$PROGRAM" db load best -
"$PROGRAM" db tables | grep -q '^best (6 rows)'

# Output that can't be written is a failed file, whichever command prints it.
loses_output() {
  code=0
  "$PROGRAM" db "$@" > /dev/full 2> message || code=$?
  echo "skyline: standard output: the disk is full" | diff - message
  [ "$code" = 3 ]
}

if [ -c /dev/full ]; then
  loses_output query "$query"
  loses_output why "$query" "id = 1"
  loses_output tables
  loses_output clean
fi
