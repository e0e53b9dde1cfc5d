#!/bin/sh
# Drives the built program, $PROGRAM, on a real disk. It runs in an empty folder.
set -eu

"$PROGRAM" db create harbors name:text fee:number
test "$("$PROGRAM" db tables)" = 'harbors (0 rows) name:text fee:number'
