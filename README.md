# Harbors Nothing Else Beats

`skyline` keeps tables in a folder, and finds the rows that nothing else beats. One row beats another
if it's no worse on every measure that you choose, and better on at least one. It joins two tables,
works out measures of your own, spills to disk what doesn't fit in a small window, checkpoints each
pass, and can say what beat any choice that it left out.

## Try it
Build it with `stet build -o tmp/skyline`. The example's figures are made up, so don't navigate by them.

```sh
tmp/skyline tmp/db create harbors id:number name:text fee:number distance:number
tmp/skyline tmp/db create moorings harbor:number kind:text depth:number shelter:number
tmp/skyline tmp/db load harbors example/harbors.csv
tmp/skyline tmp/db load moorings example/moorings.csv

query='select name, kind
       from harbors join moorings on id = harbor
       where depth >= 2
       skyline of fee min, distance min, depth max, shelter max'
tmp/skyline tmp/db query "$query"
tmp/skyline tmp/db why "$query" "name = 'Grinda'"
```
```text
name,kind
Vaxholm,jetty
Grinda,buoy
Finnhamn,jetty
Möja,jetty
Nämdö,jetty
Rödlöga,anchor
Grinda, jetty [harbors 2, moorings 2]: ruled out by depth >= 2
Grinda, buoy [harbors 2, moorings 3]: unbeaten
Grinda, rock [harbors 2, moorings 4]: beaten by Grinda, buoy [harbors 2, moorings 3] on depth 4 vs 2.5, shelter 3 vs 2
```
Möja and Nämdö tie exactly, so both are kept. The numbers in brackets count each table's rows from 1.

## Commands
Each follows the database's folder, as in `skyline DIR tables`.

| Command | What it does |
|-|-|
| `create TABLE NAME:TYPE...` | Makes a table, and the database if need be. A type is `text` or `number`. |
| `load TABLE FILE [--replace]` | Adds rows from CSV, all or none. The first line names the columns. `-` is standard input. |
| `tables`, `drop TABLE` | Lists the tables, or removes one. |
| `query QUERY` | Prints the unbeaten rows as CSV, in the order that they were loaded. |
| `why QUERY CONDITIONS` | Gives a verdict on each choice that meets those conditions. |
| `clean` | Discards what unfinished queries and loads have left, even on a full disk. Then it fails if a table is damaged. |

The exit code is 1 for a refused query or input, 2 for a bad command line, 3 for a file that's
damaged or can't be read or written, and 4 for a paused query.

## Queries
```text
select * | COLUMN, ...
from TABLE [join TABLE on COLUMN = COLUMN and ...]
[let NAME = FORMULA, ...]
[where CONDITION and ...]
skyline of COLUMN min | max, ...
[with maybes]
```
A column is `fee` or `harbors.fee`. A condition compares columns, numbers or `'text'` with `=`, `!=`,
`<`, `<=`, `>` or `>=`, and may compare one table with the other. Conditions apply before any row is
compared. A blank cell is unknown: it's the worst on any measure, fails every condition, and joins nothing.

These options of `query` and `why` never change the answer.

| Option | Meaning |
|-|-|
| `--strategy auto` | The default. It makes window passes, and presorts once a pass leaves more than half of its rows and more than a window. `passes` and `presort` force one way. |
| `--window 1000` | How many rows a pass compares each row with. The rest spill to disk. |
| `--buffer 100000` | How many rows a sort or a join holds in memory. |
| `--no-prune` | Doesn't prune before the join. |
| `--max-passes N` | Pauses at a checkpoint after N passes. |
| `-v` | Describes each step on standard error. |

A query that was paused, killed or cut off by a power loss resumes from its last finished pass when
you run the same text again, unless its tables have changed. One that had begun to print starts again.

Joining 500,000 harbors to 3,000,000 moorings on four measures took 6 s and 42 MB. Time grows with
the rows times the size of the answer, so it's slow when little is beaten: 200,000 rows whose four
measures all pulled against each other took 20 s, and a million didn't finish in 200 s.

## Choices that are worth a closer look
End a query with `with maybes` to see what a blank would hide. Nobody knows Rödlöga's fee.

```sh
doubtful='select name, kind from harbors join moorings on id = harbor
          where depth >= 3 and fee <= 400
          skyline of fee min, depth max with maybes'
tmp/skyline tmp/db query "$doubtful"
tmp/skyline tmp/db why "$doubtful" "id = 8"
```
```text
name,kind,check
Grinda,buoy,
Finnhamn,jetty,
Rödlöga,anchor,fee <= 400
Rödlöga, anchor [harbors 8, moorings 10]: unbeaten, but check fee <= 400
```
A maybe is a choice that fails some conditions, but each only because a side is unknown. The last column,
`check`, lists them. A maybe is listed unless a suitable choice or another maybe beats it, and unknown is
still the worst on a measure. A blank still joins nothing, and fails the conditions that pick what
`why` explains.

**A maybe never knocks out a choice that meets your conditions,** since it may turn out to be unsuitable.
So the rows with nothing to check are just those that you get without `with maybes`.

## Measures of your own
`let` works out numbers for your boat, from where it lies today. Here any depth past 2.5 m counts for nothing.

```sh
tmp/skyline tmp/today create harbors id:number name:text fee:number distance:number lat:number lon:number
tmp/skyline tmp/today create moorings harbor:number kind:text depth:number per_meter:number
tmp/skyline tmp/today load harbors example/today/harbors.csv
tmp/skyline tmp/today load moorings example/today/moorings.csv

mine='select name, kind, cost, away
      from harbors join moorings on id = harbor
      let cost = fee + per_meter * 1.5,
          away = distance(59.3, 18.85, lat, lon),
          enough = least(depth, 2.5)
      where away <= 15
      skyline of cost min, away min, enough max'
tmp/skyline tmp/today query "$mine"
tmp/skyline tmp/today why "$mine" "cost = 445"
```
```text
name,kind,cost,away
Finnhamn,jetty,330,10.85
Finnhamn,buoy,330,10.85
Sandhamn,jetty,632.5,2.07
Grinda, buoy, 445, 11.19 [harbors 2, moorings 3]: beaten by Finnhamn, jetty, 330, 10.85 [harbors 3, moorings 5] on cost 330 vs 445, away 10.85 vs 11.19
```
**`distance` ignores land.** The way around the islands may be much longer.

A name works like a number column everywhere but in `on`, and `select *` prints the names last. It
can't be a column's name or an earlier one. A formula has numbers, number columns, earlier names,
parentheses, a leading minus, `+ - * /`, and these functions, whose names ignore case.

| Function | Its value |
|-|-|
| `least(a, b, ...)`, `greatest(a, b, ...)` | The smallest or the largest of two or more. |
| `abs(x)` | x without its sign. |
| `round(x, places)` | x with halves rounded away from zero. `places` is a written whole number from 0 to 17. |
| `distance(lat1, lon1, lat2, lon2)` | The great-circle distance in nautical miles, to two places. It takes decimal degrees. |

Arithmetic is decimal, so 0.1 + 0.2 ties with 0.3. Each step is rounded to 17 significant digits, with
halves away from zero. A step is unknown, like a blank cell, if any of its inputs is. So is a division by
zero, a result whose size is 1e51 or more or is between 0 and 1e-50, and a distance with a latitude
beyond ±90 or a longitude beyond ±180.

Nothing is pruned before the join if a measure or a condition uses a formula that reads both tables,
as `cost` does. On 500,000 harbors and 3,000,000 moorings, the query above took 8 s and 62 MB.

## What's proved, and what's tested
The proofs are about the code that decides in memory, and the order of its calls. They start from a
query whose names have been looked up, and stop wherever rows go to disk. That a file gives back what
was put in it, that the external sort sorts, and that the join pairs up equal keys are only tested.

**The answer, and its ties.** Proved:
- "Beats" is the rule above, except that a maybe only beats maybes. An exact tie never knocks a row out,
  and no two rows beat each other.
  Lower is better for `min`, higher is better for `max`, and unknown is worse than either. A row enters
  the first pass, or the sort for a join, with just the query's measures. A pair has both its rows',
  and then those that are worked out from both.
- On one table, every row that's found suitable, or a maybe, enters the first pass. If that's a window pass, it
  judges every choice that enters it.
- A pass of either kind hands on all that it should. What it writes as settled, plus the unbeaten rows
  of what it carries and spills, are exactly the unbeaten rows that it was given, with every tie and
  no repeat. The window stays within its size, and a pass that spills gets rid of at least a full
  window of rows.
- A pass starts from the tables or from another pass's checkpoint, and there's no answer while rows are
  left. If each pass is given what the one before left, the passes together settle exactly the answer.
- The presorting order puts a winner before what it beats, and what a sorted pass spills stays so.

Checked on every run: that a pass is given as many rows as the last one left, and that no row in a
sorted pass beats one that's already settled. Only tested: that they're the same rows, that every
stored row is looked at, that the join and the first pass's presorting lose no suitable choice, and
that the settled rows are the ones that get printed.

**Conditions and pruning.** Proved:
- A condition holds just when both sides are known and compare as it says.
- A row gets past a condition if it meets it, or if the query asks for maybes and a side is unknown.
  On one table, only rows that get past every condition enter the first pass. In a join, only rows that
  get past their own table's are sorted for pruning and joining, and only pairs that get past those
  across the join enter the first pass. Between them, those are all the conditions.
- Two rows get the same key just when the query joins them. A row that gets none, because of a blank,
  couldn't have been in any pair that's let in.
- The pruner drops a row only for a kept row that beats it, with the same join key and the same values
  or blanks in every column, number or text, that any condition compares across the join. With any partner that
  suited the dropped row, the kept one makes a pair that's suitable too, and better. With one that made
  it a maybe, the kept one makes a pair that's let in too, and better. The pruner never runs if
  a measure or a condition uses a formula of both tables.
- Every row that the pruner keeps is written to the file that the join reads.

Only tested: that rows reach the pruner as they went into the sort, and that the join pairs them all.

**Maybes.** Proved:
- A row or a pair that's let in is marked as a maybe just when it fails a condition, and then each one
  that it fails has an unknown side.
- A suitable choice is unbeaten just when no suitable one is better, so maybes change nothing for it.
  A maybe is unbeaten just when nothing that was let in is better.
- The list that `check` and `why` print from has just the conditions that a row fails, as written and in order.

Only tested: that a row keeps its mark through the sort and the files, and that the list is printed whole.

**Formulas.** Proved:
- If a formula reads an unknown cell, its own cell is blank when the row enters the sort for a join or
  the first pass, whichever comes next.
- Each name gets a cell of its own, after those that it reads, and working it out changes no other cell.
  Conditions and measures go by the cells, so what's proved of them above holds for names too.
- `+ - * /`, `round` and turning a value into text never crash.

Only tested: that a formula's value is right, including when a step makes it unknown, that a name is
put with the table or tables that it reads, and that its cell is what gets printed. Arithmetic is
compared with exact big integers, and whole answers with a table of every pair that Python worked out.

**Checkpoints and tables.** Proved:
- A query only builds on a checkpoint whose tables, both of them in a join, have the same columns,
  files, sizes and checksums as those that it has open. It opens them all from one catalog.
- A new table's or a load's rows, and their file's name, are synced before the catalog is saved.

That a change is whole or absent, that a query resumes rightly and from its own checkpoint, and that
damage is noticed are only tested, under simulated kills, power losses, failing disks, damaged files
and concurrent commands. Stored data is checked against its checksums as it's read, and a table is
checked before its file is added to or cut.

**Why.** Proved:
- A winner that `why` picks was read from the answer, and does beat the choice.
- It says plain "unbeaten" only of a choice that meets the conditions, and whose row numbers it has seen in
  the answer. A right answer has either the choice or a winner, for any choice that's let in.

That it found one or the other is checked for every choice. Its wording and margins are only tested.

If one of the program's checks on itself fails, that's a bug, and it stops with exit code 101.

Reading CSV and queries, looking up names, the order of numbers and printing are only tested, though
reading a number is proved never to crash. Whole queries, under every strategy, and `why` are compared
with a plain model, on generated tables, join keys, formulas, measures and conditions on numbers and text,
with and without maybes.

## The code
`query` parses and `plan` looks up names. `candidates` puts each table through a `screen`, which
applies its conditions and gives each row a `key`, and then through the `pruner` and the `join`.
A `definition` gives a row the cell for a name, from a `formula` whose steps are `arithmetic` or `great_circle`.
`engine` runs each `pass`, through a `window`, or through a `sieve` in the order that `ranking` gives,
and keeps checkpoints in a `workspace`. `store` has the tables, and `row_file` the format of rows on disk.
`suitability` says what conditions and measures mean, for claims to use, and src/proofs has the longer arguments.
