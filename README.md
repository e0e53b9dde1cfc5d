# Harbors Nothing Else Beats

`skyline` keeps tables in a folder, and finds the rows that nothing else beats. One row beats another
if it's no worse on every measure that you choose, and better on at least one. It joins two tables,
spills to disk what doesn't fit in a small window, checkpoints each pass, and can say what beat any
choice that it left out.

## Try it
Build it with `stet build -o tmp/skyline`. The example's figures are made up, so don't navigate by them.

```sh
tmp/skyline tmp/db create harbors id:number name:text fee:number distance:number
tmp/skyline tmp/db create moorings harbor:number kind:text depth:number shelter:number
tmp/skyline tmp/db load harbors example/harbors.csv
tmp/skyline tmp/db load moorings example/moorings.csv

query='select name, kind
       from harbors join moorings on id = harbor
       where depth >= 2
       skyline of fee min, distance min, depth max, shelter max'
tmp/skyline tmp/db query "$query"
tmp/skyline tmp/db why "$query" "name = 'Grinda'"
```
```text
name,kind
Vaxholm,jetty
Grinda,buoy
Finnhamn,jetty
Möja,jetty
Nämdö,jetty
Rödlöga,anchor
Grinda, jetty [harbors 2, moorings 2]: ruled out by depth >= 2
Grinda, buoy [harbors 2, moorings 3]: unbeaten
Grinda, rock [harbors 2, moorings 4]: beaten by Grinda, buoy [harbors 2, moorings 3] on depth 4 vs 2.5, shelter 3 vs 2
```
Möja and Nämdö tie exactly, so both are kept. The numbers in brackets count each table's rows from 1.

## Commands
Each follows the database's folder, as in `skyline DIR tables`.

| Command | What it does |
|-|-|
| `create TABLE NAME:TYPE...` | Makes a table, and the database if need be. A type is `text` or `number`. |
| `load TABLE FILE [--replace]` | Adds rows from CSV, all or none. The first line names the columns. `-` is standard input. |
| `tables`, `drop TABLE` | Lists the tables, or removes one. |
| `query QUERY` | Prints the unbeaten rows as CSV, in the order that they were loaded. |
| `why QUERY CONDITIONS` | Gives a verdict on each choice that meets those conditions. |
| `clean` | Discards what unfinished queries and loads have left. |

The exit code is 1 for a refused query or input, 2 for a bad command line, 3 for a file that's
damaged or can't be read or written, and 4 for a paused query.

## Queries
```text
select * | COLUMN, ...
from TABLE [join TABLE on COLUMN = COLUMN and ...]
[where CONDITION and ...]
skyline of COLUMN min | max, ...
```
A column is `fee` or `harbors.fee`. A condition compares columns, numbers or `'text'` with `=`, `!=`,
`<`, `<=`, `>` or `>=`, and may compare one table with the other. Conditions apply before any row is
compared. A blank cell is unknown: it's the worst on any measure, fails every condition, and joins nothing.

These options of `query` and `why` never change the answer.

| Option | Meaning |
|-|-|
| `--strategy auto` | The default. It makes window passes, and presorts once a pass leaves more than half of its rows and more than a window. `passes` and `presort` force one way. |
| `--window 1000` | How many rows a pass compares each row with. The rest spill to disk. |
| `--buffer 100000` | How many rows a sort or a join holds in memory. |
| `--no-prune` | Doesn't prune before the join. |
| `--max-passes N` | Pauses at a checkpoint after N passes. |
| `-v` | Describes each step on standard error. |

A query that was paused, killed or cut off by a power loss resumes from its last finished pass when
you run the same text again, unless its tables have changed.

Joining 500,000 harbors to 3,000,000 moorings on four measures took 6 s and 42 MB. Time grows with
the rows times the size of the answer, so it's slow when little is beaten: 200,000 rows whose four
measures all pulled against each other took 20 s, and a million didn't finish in 200 s.

## What's proved, and what's tested
Proved, for the code that decides in memory:
- "Beats" is the rule above. An exact tie never knocks a row out, and no two rows beat each other.
- Lower is better for `min`, higher is better for `max`, and unknown is worse than either.
- In one pass of either kind, every settled row is unbeaten, no unbeaten row or tie is lost, and none
  is repeated. The unbeaten rows of what's left are exactly the rest of the answer. The window stays
  within its size, and a pass that spills gets rid of at least a full window of rows.
- The sorted pass is proved for rows that come in presorted order, and that order is proved to put a
  winner before what it beats.
- A row is pruned only for a kept row that beats it, with the same join key and the same values in
  the columns that conditions compare across the join. That row makes a better pair with any partner.
- A winner that `why` picks does beat the choice.

The rest is only tested: reading numbers, CSV and queries, applying the conditions first, building
join keys, the join, the external sort, carrying rows between passes, printing, and that `why` picks
from the answer and always finds a winner. Whole queries are compared with a plain model on generated
tables under every strategy. Changes and checkpoints are tested under simulated kills, power losses,
failing disks and concurrent commands. Stored data is checked against its checksums as it's read.

## The code
`query` parses and `plan` looks up names. `candidates` applies the conditions, `pruner` and `join`.
`engine` runs each `pass`, through a `window`, or through a `sieve` in the order that `ranking` gives,
and keeps checkpoints in a `workspace`. `store` has the tables, and `row_file` the format of rows on disk.
