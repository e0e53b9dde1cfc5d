# Harbors Nothing Else Beats

`skyline` keeps tables in a folder, and finds the rows that nothing else beats. One row beats another
if it's no worse on every measure that you choose, and better on at least one. It joins two tables,
works out measures of your own, spills to disk what doesn't fit in a small window, checkpoints each
pass, and can say what beat any choice that it left out.

## Try it
Build it with `stet build -o tmp/skyline`. The example's figures are made up, so don't navigate by them.

```sh
tmp/skyline tmp/db create harbors id:number name:text fee:number distance:number
tmp/skyline tmp/db create moorings harbor:number kind:text depth:number shelter:number
tmp/skyline tmp/db load harbors example/harbors.csv
tmp/skyline tmp/db load moorings example/moorings.csv

query='select name, kind
       from harbors join moorings on id = harbor
       where depth >= 2
       skyline of fee min, distance min, depth max, shelter max'
tmp/skyline tmp/db query "$query"
tmp/skyline tmp/db why "$query" "name = 'Grinda'"
```
```text
name,kind
Vaxholm,jetty
Grinda,buoy
Finnhamn,jetty
Möja,jetty
Nämdö,jetty
Rödlöga,anchor
Grinda, jetty [harbors 2, moorings 2]: ruled out by depth >= 2
Grinda, buoy [harbors 2, moorings 3]: unbeaten
Grinda, rock [harbors 2, moorings 4]: beaten by Grinda, buoy [harbors 2, moorings 3] on depth 4 vs 2.5, shelter 3 vs 2
```
Möja and Nämdö tie exactly, so both are kept. The numbers in brackets count each table's rows from 1.

## Commands
Each follows the database's folder, as in `skyline DIR tables`.

| Command | What it does |
|-|-|
| `create TABLE NAME:TYPE...` | Makes a table, and the database if need be. A type is `text` or `number`. |
| `load TABLE FILE [--replace]` | Adds rows from CSV, all or none. The first line names the columns. `-` is standard input. |
| `tables`, `drop TABLE` | Lists the tables, or removes one. |
| `query QUERY` | Prints the unbeaten rows as CSV, in the order that they were loaded. |
| `why QUERY CONDITIONS` | Gives a verdict on each choice that meets those conditions. |
| `clean` | Discards what unfinished queries and loads have left, even on a full disk. Then it fails if a table is damaged. |

The exit code is 1 for a refused query or input, 2 for a bad command line, 3 for a file that's
damaged or can't be read or written, and 4 for a paused query.

To switch to other data, move a folder into the database's place or repoint a link to it. Commands that
are running finish in the old one. A copy that's made with hard links, as by `cp -al`, is a separate database.

## Queries
```text
select * | COLUMN, ...
from TABLE [join TABLE on COLUMN = COLUMN and ...]
[let NAME = FORMULA, ...]
[where CONDITION and ...]
skyline of COLUMN min | max, ...
[with maybes]
```
A column is `fee` or `harbors.fee`. A condition compares columns, numbers or `'text'` with `=`, `!=`,
`<`, `<=`, `>` or `>=`, and may compare one table with the other. Conditions apply before any row is
compared. A blank cell is unknown: it's the worst on any measure, fails every condition, and joins nothing.

These options of `query` and `why` never change the answer.

| Option | Meaning |
|-|-|
| `--strategy auto` | The default. It makes window passes, and presorts once a pass leaves more than half of its rows and more than a window. `passes` and `presort` force one way. |
| `--window 1000` | How many rows a pass compares each row with. The rest spill to disk. |
| `--buffer 100000` | How many rows a sort or a join holds in memory. |
| `--no-prune` | Doesn't prune before the join. |
| `--max-passes N` | Pauses at a checkpoint after N passes. |
| `-v` | Describes each step on standard error. |

A query that was paused, killed or cut off by a power loss resumes from its last finished pass when
you run the same text again, unless its tables have changed. One that had begun to print starts again.

## Choices that are worth a closer look
End a query with `with maybes` to see what a blank would hide. Nobody knows Rödlöga's fee.

```sh
doubtful='select name, kind from harbors join moorings on id = harbor
          where depth >= 3 and fee <= 400
          skyline of fee min, depth max with maybes'
tmp/skyline tmp/db query "$doubtful"
tmp/skyline tmp/db why "$doubtful" "id = 8"
```
```text
name,kind,check
Grinda,buoy,
Finnhamn,jetty,
Rödlöga,anchor,fee <= 400
Rödlöga, anchor [harbors 8, moorings 10]: unbeaten, but check fee <= 400
```
A maybe is a choice that fails some conditions, but each only because a side is unknown. The last column,
`check`, lists them. A maybe is listed unless a suitable choice or another maybe beats it, and unknown is
still the worst on a measure. A blank still joins nothing, and fails the conditions that pick what
`why` explains.

**A maybe never knocks out a choice that meets your conditions,** since it may turn out to be unsuitable.
So the rows with nothing to check are just those that you get without `with maybes`.

## Measures of your own
`let` works out numbers for your boat, from where it lies today. Here any depth past 2.5 m counts for nothing.

```sh
tmp/skyline tmp/today create harbors id:number name:text fee:number distance:number lat:number lon:number
tmp/skyline tmp/today create moorings harbor:number kind:text depth:number per_meter:number
tmp/skyline tmp/today load harbors example/today/harbors.csv
tmp/skyline tmp/today load moorings example/today/moorings.csv

mine='select name, kind, cost, away
      from harbors join moorings on id = harbor
      let cost = fee + per_meter * 1.5,
          away = distance(59.3, 18.85, lat, lon),
          enough = least(depth, 2.5)
      where away <= 15
      skyline of cost min, away min, enough max'
tmp/skyline tmp/today query "$mine"
tmp/skyline tmp/today why "$mine" "cost = 445"
```
```text
name,kind,cost,away
Finnhamn,jetty,330,10.85
Finnhamn,buoy,330,10.85
Sandhamn,jetty,632.5,2.07
Grinda, buoy, 445, 11.19 [harbors 2, moorings 3]: beaten by Finnhamn, jetty, 330, 10.85 [harbors 3, moorings 5] on cost 330 vs 445, away 10.85 vs 11.19
```
**`distance` ignores land.** The way around the islands may be much longer.

A name works like a number column everywhere but in `on`, and `select *` prints the names last. It
can't be a column's name or an earlier one. A formula has numbers, number columns, earlier names,
parentheses, a leading minus, `+ - * /`, and these functions, whose names ignore case.

| Function | Its value |
|-|-|
| `least(a, b, ...)`, `greatest(a, b, ...)` | The smallest or the largest of two or more. |
| `abs(x)` | x without its sign. |
| `round(x, places)` | x with halves rounded away from zero. `places` is a written whole number from 0 to 17. |
| `distance(lat1, lon1, lat2, lon2)` | The great-circle distance in nautical miles, to two places. It takes decimal degrees. |

Arithmetic is decimal, so 0.1 + 0.2 ties with 0.3. Each step is rounded to 17 significant digits, with
halves away from zero. A step is unknown, like a blank cell, if any of its inputs is. So is a division by
zero, a result whose size is 1e51 or more or is between 0 and 1e-50, and a distance with a latitude
beyond ±90 or a longitude beyond ±180.

Nothing is pruned before the join if a measure or a condition uses a formula that reads both tables,
as `cost` does. On 500,000 harbors and 3,000,000 moorings, the query above took 8 s and 62 MB.

## Limits
- **A large answer is slow.** Joining 500,000 harbors to 3,000,000 moorings on four measures took 6 s and
  42 MB. But time grows with the rows times the size of the answer. With four measures that all pulled
  against each other, 200,000 rows took 20 s, and a million didn't finish in 200 s. With two, 200,000
  rows that were all unbeaten took 118 s.
- **`--strategy passes` is slow on many ties.** It takes about 50 s on 100,000, against about 1 s by default.
- **`distance` may round a halfway point either way,** so two harbors that are equally far away may not tie.
- **Text is compared by its bytes.** So `Möja` with a combining ¨ doesn't join the usual `Möja`, though
  they look the same.
- **A CSV file that's cut short inside its last cell loads without a word.** It looks just like a file with
  no final newline, so a fee of 450 can become 4.
- **Two loads into one database that are fed by one `tee` can wait for each other for ever,** since changes
  to a database take turns. Save the rows to a file, and load that twice.

## What's proved, and what's tested
The proofs cover the decisions that are made in memory, and the order of the steps. Every rule below
also rests on these jobs, which are only tested:
- Reading CSV and queries, looking up names, putting numbers in order, and printing. Reading a number is
  proved never to crash.
- Moving rows from one step to the next: that every stored row is looked at, that files and sorts lose
  and change nothing, that sorts sort, and that the join pairs up all rows with equal keys.

Below, a choice is *let in* if it meets every condition, or is a maybe in a query `with maybes`.

**The answer, and its ties.** A query works in passes. Each drops some rows as beaten, settles some as
unbeaten, and leaves the rest for the next. Proved:
- "Beats" is the rule at the top of this page, except that a maybe only beats maybes. Rows that tie never
  beat each other.
- A choice is judged on just the query's measures. Lower is better for `min`, higher is better for `max`,
  and unknown is worst.
- No pass loses an unbeaten row or a tie, settles a beaten row, or repeats one. So if each is given what
  the last one left, together they settle exactly the answer.
- There's no answer while rows are left to judge.
- The window stays within its size, and a pass that leaves rows gets rid of at least a full window of them.
- The order for presorting puts a winner before what it beats.

Checked on every run: that a pass is given as many rows as the last one left, and that no presorted row
beats one that its pass has already settled. Only tested: that the settled rows are the ones that get printed.

**Conditions and pruning.** Proved:
- A condition holds just when both sides are known and compare as it says.
- Only choices that are let in are compared. On one table, each that's found goes into the first pass.
- Two rows get the same join key just when the query joins them. A row that's left out of the join for a
  blank couldn't have been in any choice that's let in.
- A row is pruned only for a kept row that beats it and has the same join key. Wherever the pruned row
  would have been let in with a partner, the kept one is let in with that partner, and beats it.
- Nothing is pruned if a measure or a condition uses a formula of both tables. Telling which tables a
  formula reads is only tested.

**Maybes.** Proved:
- A choice that fails a condition on known values is never let in. One that's let in is marked as a
  maybe just when it fails a condition.
- Maybes change nothing for a choice that meets every condition. A maybe is unbeaten just when nothing
  that was let in is better.
- The list that `check` and `why` print from has just the conditions that the choice fails, in order.

**Formulas.** Proved:
- A formula that reads an unknown cell is unknown.
- Working out a name changes no other value. Conditions and measures go by the value that it stores in
  the row, so the rules above hold for names too.
- Each of `+ - * /`, `round` and turning a value into text never crashes.

Only tested: that a formula's value is right, including when a step makes it unknown, and that it's the
value that gets printed. A name that reads no column, such as `draft = 1.8`, is only tested too, since
conditions and later formulas use its value directly.

**Checkpoints and tables.** Proved:
- A query takes its tables from one version of the database. It only resumes from a checkpoint whose
  tables have the same columns, files, sizes and checksums as those.
- A new table or a load only takes effect once its rows have been synced to disk.
- A command opens a folder for changes at most once. Apart from making that folder beforehand, it changes
  no file by its path, which may have come to name another database.

Only tested: that a change happens whole or not at all, that a query resumes rightly and from its own
checkpoint, that a file which another folder shares is left alone, and that damage is noticed. A stored
file is checked whole against its checksums before any of its rows is used, and again as it's read. A
table is also checked before its file is added to or cut.

**Why.** Proved:
- A winner that `why` picks beats the choice on the measures that `why` found for it. It was read from the
  answer, or from a shorter list that's sorted out of the answer's rows.
- It says plain "unbeaten" only of a choice that meets the conditions and is in the answer.
- A right answer has either the choice or a winner, for any choice that's let in. That `why` found one
  of them is checked on every run.

Only tested: that the shorter list is just the first row of each tie, that `why` finds all the choices that
you asked about, with the right measures, and every other verdict as it's printed: "ruled out by",
"unbeaten, but check", and "beaten by" with its margins. So is how a condition's white space is shown.

If one of the program's checks on itself fails, that's a bug, and it stops with exit code 101.

**The tests** compare whole queries, under every strategy, and `why` with a plain model. They generate
the tables, join keys, formulas, measures and conditions, with and without maybes. Arithmetic is compared
with exact big integers, and large answers with Python's. Storage is tried under simulated kills, power
losses, failing disks, damaged files, switched folders, linked copies and concurrent commands. On many
ties, `why` is timed against its query.

## The code
`query` parses and `plan` looks up names. `candidates` puts each table through a `screen`, which
applies its conditions and gives each row a `key`, and then through the `pruner` and the `join`.
A `definition` gives a row the cell for a name, from a `formula` whose steps are `arithmetic` or `great_circle`.
`engine` runs each `pass`, through a `window`, or through a `sieve` in the order that `ranking` gives,
and keeps checkpoints in a `workspace`. `store` has the tables, and `row_file` the format of rows on disk.
`suitability` says what conditions and measures mean, for claims to use, and src/proofs has the longer arguments.
