# Harbors Nothing Else Beats

`skyline` helps a boater choose a guest harbor. You care about the fee, the distance, the depth and the
shelter, but you have no formula that weighs one against another. So `skyline` lists the choices that
nothing else beats, and you pick from that short list. One choice beats another if it's no worse on every
measure that you name, and better on at least one. If a harbor that you like is missing, you can ask what beat it.

It's a command-line program. You load your harbors and their moorings from CSV files into a database,
which is a folder, and then you ask questions of it.

## Find a harbor
Build the program with `stet build -o tmp/skyline`, and run these commands from the project's folder. They load
eight harbors, and ask for the best moorings that are at least 2 m deep. The figures are made up, so don't
navigate by them.

```sh
tmp/skyline tmp/db create harbors id:number name:text fee:number distance:number
tmp/skyline tmp/db create moorings harbor:number kind:text depth:number shelter:number
tmp/skyline tmp/db load harbors example/harbors.csv
tmp/skyline tmp/db load moorings example/moorings.csv

query='select name, kind
       from harbors join moorings on id = harbor
       where depth >= 2
       skyline of fee min, distance min, depth max, shelter max'
tmp/skyline tmp/db query "$query"
```
```text
name,kind
Vaxholm,jetty
Grinda,buoy
Finnhamn,jetty
Möja,jetty
Nämdö,jetty
Rödlöga,anchor
```
Each line is a choice, which is a harbor with one of its moorings. Möja and Nämdö tie exactly, so both
are kept. To see why Grinda's other moorings are missing, ask `why`.

```sh
tmp/skyline tmp/db why "$query" "name = 'Grinda'"
```
```text
Grinda, jetty [harbors 2, moorings 2]: ruled out by depth >= 2
Grinda, buoy [harbors 2, moorings 3]: unbeaten
Grinda, rock [harbors 2, moorings 4]: beaten by Grinda, buoy [harbors 2, moorings 3] on depth 4 vs 2.5, shelter 3 vs 2
```
The numbers in brackets count each table's rows from 1.

## Commands
Each command follows the database's folder, as in `skyline DIR tables`.

| Command | What it does |
|-|-|
| `create TABLE NAME:TYPE...` | Makes a table, and the database if need be. A type is `text` or `number`. |
| `load TABLE FILE [--replace]` | Adds rows from CSV, all or none. The first line names the columns. `-` is standard input. |
| `tables`, `drop TABLE` | Lists the tables, or removes one. |
| `query QUERY` | Prints the unbeaten rows as CSV, in the order that they were loaded. |
| `why QUERY CONDITIONS` | Gives a verdict on each choice that meets those conditions. |
| `clean` | Discards what unfinished queries and loads have left, even on a full disk. Then it fails if a table is damaged. |

The exit code is 1 for a refused query or input, 2 for a bad command line, 3 for a file that's
damaged or can't be read or written, and 4 for a paused query.

To switch to other data, move a folder into the database's place or repoint a link to it. Commands that
are running finish in the old one. A copy that's made with hard links, as by `cp -al`, is a separate database.

## Queries
```text
select * | COLUMN, ...
from TABLE [join TABLE on COLUMN = COLUMN and ...]
[let NAME = FORMULA, ...]
[where CONDITION and ...]
skyline of COLUMN min | max, ...
[with maybes]
```
A column is `fee` or `harbors.fee`. A condition compares columns, numbers or `'text'` with `=`, `!=`,
`<`, `<=`, `>` or `>=`, and may compare one table with the other. Conditions apply before any row is
compared. A blank cell is unknown: it's the worst on any measure, fails every condition, and joins nothing.

## Choices that are worth a closer look
End a query with `with maybes` to see what a blank would hide. Nobody knows Rödlöga's fee.

```sh
doubtful='select name, kind from harbors join moorings on id = harbor
          where depth >= 3 and fee <= 400
          skyline of fee min, depth max with maybes'
tmp/skyline tmp/db query "$doubtful"
tmp/skyline tmp/db why "$doubtful" "id = 8"
```
```text
name,kind,check
Grinda,buoy,
Finnhamn,jetty,
Rödlöga,anchor,fee <= 400
Rödlöga, anchor [harbors 8, moorings 10]: unbeaten, but check fee <= 400
```
A maybe is a choice that fails some conditions, but each only because a side is unknown. The last column,
`check`, lists them. A maybe is listed unless a suitable choice or another maybe beats it, and unknown is
still the worst on a measure. A blank still joins nothing, and fails the conditions that pick what
`why` explains.

**A maybe never knocks out a choice that meets your conditions,** since it may turn out to be unsuitable.
So the rows with nothing to check are just those that you get without `with maybes`.

## Measures of your own
`let` works out numbers for your boat, from where it lies today. Here any depth past 2.5 m counts for nothing.

```sh
tmp/skyline tmp/today create harbors id:number name:text fee:number distance:number lat:number lon:number
tmp/skyline tmp/today create moorings harbor:number kind:text depth:number per_meter:number
tmp/skyline tmp/today load harbors example/today/harbors.csv
tmp/skyline tmp/today load moorings example/today/moorings.csv

mine='select name, kind, cost, away
      from harbors join moorings on id = harbor
      let cost = fee + per_meter * 1.5,
          away = distance(59.3, 18.85, lat, lon),
          enough = least(depth, 2.5)
      where away <= 15
      skyline of cost min, away min, enough max'
tmp/skyline tmp/today query "$mine"
tmp/skyline tmp/today why "$mine" "cost = 445"
```
```text
name,kind,cost,away
Finnhamn,jetty,330,10.85
Finnhamn,buoy,330,10.85
Sandhamn,jetty,632.5,2.07
Grinda, buoy, 445, 11.19 [harbors 2, moorings 3]: beaten by Finnhamn, jetty, 330, 10.85 [harbors 3, moorings 5] on cost 330 vs 445, away 10.85 vs 11.19
```
**`distance` ignores land.** The way around the islands may be much longer.

A name works like a number column everywhere but in `on`, and `select *` prints the names last. It
can't be a column's name or an earlier one. A formula has numbers, number columns, earlier names,
parentheses, a leading minus, `+ - * /`, and these functions, whose names ignore case.

| Function | Its value |
|-|-|
| `least(a, b, ...)`, `greatest(a, b, ...)` | The smallest or the largest of two or more. |
| `abs(x)` | x without its sign. |
| `round(x, places)` | x with halves rounded away from zero. `places` is a written whole number from 0 to 17. |
| `distance(lat1, lon1, lat2, lon2)` | The great-circle distance in nautical miles, to two places. It takes decimal degrees. |

Arithmetic is decimal, so 0.1 + 0.2 ties with 0.3. Each step is rounded to 17 significant digits, with
halves away from zero. A step is unknown, like a blank cell, if any of its inputs is. So is a division by
zero, a result whose size is 1e51 or more or is between 0 and 1e-50, and a distance with a latitude
beyond ±90 or a longitude beyond ±180.

A query can be slower if a measure or a condition uses a formula that reads both tables, as `cost` does, since
nothing is then pruned before the join. On 500,000 harbors and 3,000,000 moorings, this one took 8 s and 62 MB.

## Large tables
Tables needn't fit in memory. A query goes over the rows in passes. Each pass compares them with a few that it
holds in a window, and spills to disk those that it can't judge yet. Before a join, it prunes the rows that a
better one can replace. These options of `query` and `why` tune that work, and never change the answer.

| Option | Meaning |
|-|-|
| `--strategy auto` | The default. It makes window passes, and presorts once a pass leaves more than half of its rows and more than a window. `passes` and `presort` force one way. |
| `--window 1000` | How many rows a pass compares each row with. The rest spill to disk. |
| `--buffer 100000` | How many rows a sort or a join holds in memory. |
| `--no-prune` | Doesn't prune before the join. |
| `--max-passes N` | Pauses at a checkpoint after N passes. |
| `-v` | Describes each step on standard error. |

A query saves a checkpoint after each pass. One that was paused, killed or cut off by a power loss resumes
from there when you run the same text again, unless its tables have changed. If it had begun to print, it
starts again.

## Limits
- **A large answer is slow.** Joining 500,000 harbors to 3,000,000 moorings on four measures took 6 s and
  42 MB. But time grows with the rows times the size of the answer. With four measures that all pulled
  against each other, 200,000 rows took 20 s, and a million didn't finish in 200 s. With two, 200,000
  rows that were all unbeaten took 118 s.
- **`--strategy passes` is slow on many ties.** It takes about 50 s on 100,000, against about 1 s by default.
- **`distance` may round a halfway point either way,** so two harbors that are equally far away may not tie.
- **Text is compared by its bytes.** So `Möja` with a combining ¨ doesn't join the usual `Möja`, though
  they look the same.
- **A CSV file that's cut short inside its last cell loads without a word.** It looks just like a file with
  no final newline, so a fee of 450 can become 4.
- **Two loads into one database that are fed by one `tee` can wait for each other for ever,** since changes
  to a database take turns. Save the rows to a file, and load that twice.

## What's proved, and what's tested
What's proved holds for every input. What's only tested has held for all the inputs that were tried.

The proofs cover the decisions that the program makes about your rows. Every promise below also relies on
these jobs, which are only tested:
- Reading your CSV files and your query, looking up its names, putting numbers in order, and printing.
- Carrying rows from one step to the next. That means that every stored row is looked at, that a file gives back
  what was written to it, that a sort sorts and loses nothing, and that the join pairs up all the rows that match.

Here a choice is *let in* if it meets all your conditions, or is a maybe in a query `with maybes`.

**You get exactly the choices that nothing beats, with all their ties.** It's proved that no unbeaten choice is
dropped, that no beaten one is kept and that none is repeated, whatever the strategy and the window, and that
there's no answer until every choice has been judged. It's proved that a choice is judged on just your measures,
that lower is better for `min` and higher for `max`, and that unknown is worst. It's only tested that the choices
which were kept are the ones that get printed. As for the work, it's proved that the window stays within its size,
and that each pass leaves fewer rows than it was given.

**A mooring that fails your conditions never knocks out one that meets them.** It's proved that a condition holds
just when both sides are known and compare as it says, and that only the choices that are let in are compared.

**A join loses no good choice.** It's proved that two rows match just when the columns in `on` are equal and
known. A row is only pruned for a better one with the same values in those columns, which is let in with every
partner that the pruned row would have been. Nothing is pruned if a measure or a condition uses a formula of both
tables. Telling which tables a formula reads is only tested.

**Maybes only add to your answer.** It's proved that they change nothing for a choice that meets your conditions,
that a choice which fails a condition on known values is never let in, and that a maybe is kept just when nothing
that was let in is better. The list behind `check` is proved to have just the conditions that the choice fails.

**A formula never hides a blank.** It's proved that a formula that reads an unknown cell is unknown, that working
out a name changes no other value, and that the promises above hold for names too. Reading a number, `+ - * /`,
`round` and turning a value into text are proved never to crash. It's only tested that a formula's value is right,
including when a step makes it unknown, and that it's the value that gets printed. A name that reads no column,
such as `draft = 1.8`, is only tested too.

**A winner that `why` names is a row of the answer, and beats your choice.** It's proved that the winner is copied
unchanged from the answer, and that it beats the choice on the measures that `why` found for that choice. The copy
passes through a file, which is only tested. The sort that groups ties is only tested too, but it can't break this
promise, since it just says which rows to copy. It's also proved that `why` says plain "unbeaten" only of a choice
that meets your conditions and is in the answer. It's only tested that `why` finds all the choices that you asked
about, with the right measures, that it names the first winner, and that the other verdicts and the margins are
printed rightly.

**You never get an answer from old data.** It's proved that a query takes its tables from one version of the
database, and only resumes from a checkpoint whose tables have the same columns, files, sizes and checksums. It's
only tested that an interrupted query resumes from its own checkpoint, and gives the same answer.

**A crash doesn't harm your tables, and damage is noticed.** Most of this is only tested: that a change happens
whole or not at all, that a copy made with hard links is left alone, and that a table is checked before any of its
rows is used, added to or cut off. It's proved that a new table or a load only takes effect once its rows are on the
disk. It's also proved that a command changes files only in the one folder that it opened, so it can't change a
database that takes that folder's place.

The program also checks itself on every run: that no row has gone missing between passes, that presorted rows
never beat one that their pass has already kept, and that `why` has found a winner for each choice that was let
in and left out. If one of those checks fails, that's a bug, and it stops with exit code 101.

The tests compare whole queries, under every strategy, and `why` with a plain model. They generate
the tables, join keys, formulas, measures and conditions, with and without maybes. Arithmetic is compared
with exact big integers, and large answers with Python's. Storage is tried under simulated kills, power
losses, failing disks, damaged files, switched folders, linked copies and concurrent commands. On many
ties, `why` is timed against its query. The examples on this page are run as they're shown.

## The code
- `query` parses a query, and `plan` looks up its names.
- `field`, `condition` and `measure` judge a row. A `definition` gives it the cell for a name, from a `formula`
  whose steps are `arithmetic` or `great_circle`. `choice` says what beats what.
- `candidates` puts each table through a `screen`, which applies its conditions and gives each row a `key`,
  and then through the `pruner` and the `join`.
- `engine` runs each `pass`, through a `window`, or through a `sieve` in the order that `ranking` gives,
  and keeps checkpoints in a `workspace`.
- `why` looks for each choice in the answer with a `finder`, and for its winner among the `rivals`.
- `store` has the tables, and `row_file` has the format of rows on disk.
- `suitability` says what conditions and measures mean, for claims to use, and src/proofs has the longer arguments.

A module's tests are beside it. Those that span modules are in `damage`, `isolation` and `maybes`, and what
tests share is in `helpers`, `samples`, `grid` and the plain `model`. The scripts in test/ run the built program.
To check a change, run `stet prove --thorough` and then `stet test --thorough --scripts`.
