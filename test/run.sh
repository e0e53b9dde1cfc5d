#!/bin/sh
# Runs the built program, $PROGRAM, with real pipes and a full disk. It starts in an empty folder.
set -eu
example=$(dirname "$0")/../example

"$PROGRAM" db create harbors id:number name:text fee:number distance:number
"$PROGRAM" db create moorings harbor:number kind:text depth:number shelter:number
"$PROGRAM" db load harbors "$example/harbors.csv"
"$PROGRAM" db load moorings "$example/moorings.csv"

query='select name, kind, fee, distance, depth, shelter
       from harbors join moorings on id = harbor
       where depth >= 2
       skyline of fee min, distance min, depth max, shelter max'

"$PROGRAM" db query "$query" > answer
diff - answer <<END
name,kind,fee,distance,depth,shelter
Vaxholm,jetty,450,9,3.5,2
Grinda,buoy,400,16,4,3
Finnhamn,jetty,300,25,3,4
Möja,jetty,250,28,2.4,4
Nämdö,jetty,250,28,2.4,4
Rödlöga,anchor,,42,5,1
END

"$PROGRAM" db why "$query" "name = 'Utö'" > reason
diff - reason <<END
Utö, jetty, 350, 38, 2.8, 4 [harbors 6, moorings 8]: beaten by Finnhamn, jetty, 300, 25, 3, 4 [harbors 3, moorings 5] on fee 300 vs 350, distance 25 vs 38, depth 3 vs 2.8
END

# A load holds the database's lock while it waits for input, and that mustn't hold up the query.
"$PROGRAM" db create best name:text kind:text fee:number distance:number depth:number shelter:number
(sleep 0.2; "$PROGRAM" db query "$query") | "$PROGRAM" db load best -
"$PROGRAM" db tables | grep -q '^best (6 rows)'

# Output that can't be written is a failed file, whichever command prints it.
loses_output() {
  code=0
  "$PROGRAM" db "$@" > /dev/full 2> message || code=$?
  echo "skyline: standard output: the disk is full" | diff - message
  [ "$code" = 3 ]
}

if [ -c /dev/full ]; then
  loses_output query "$query"
  loses_output why "$query" "id = 1"
  loses_output tables
  loses_output clean
fi
