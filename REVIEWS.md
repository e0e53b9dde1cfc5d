# Reviews

## 2027-01-08, of 9107b6d
I found one bug, which is about time. I saw no wrong answer and no panic.

### Bug: `why` takes minutes on choices that tie, where the query takes seconds
```sh
skyline db create harbors id:number fee:number
(echo id,fee; seq 200000 | sed 's/$/,0/') | skyline db load harbors -
skyline db query 'select id from harbors skyline of fee min'
skyline db why 'select id from harbors skyline of fee min' 'fee = 0'
```
`why` should say `unbeaten` of each harbor in about the time that the query takes to list them. Free
harbors are common, and keeping every tie is one of SPEC.md's three rules. It took 80 times as long:

| Free harbors | `query` | `why` |
|-|-|-|
| 50,000 | 0.5 s | 12 s |
| 100,000 | 1.4 s | 46 s |
| 200,000 | 2.2 s | 177 s |

At README.md's size of 500,000 harbors, with 337,601 of them free, the query took 6 s. I stopped `why`
after 200 s, with under a third of its lines printed. I also stopped it after 200 s on every pair of a
join to 3,000,000 moorings, by `fee min, shelter max`. Asking about one harbor there took 24 s.
README.md warns that a large answer is slow, but these queries are quick, and only `why` is slow.

### For the owner to decide
- **A copy made with hard links can destroy the original's rows.** After `cp -al db copy` and a load
  into `db`, `skyline copy clean` exits with 0 and cuts that load off the file that they share. A load into
  `copy` overwrites it. Either way, a query of that table in `db` then fails as damaged. Some backup
  tools make such copies, and nothing warns against using one.
- **A CSV file that's cut short inside its last cell loads without a word.** A fee of `450` became `4`,
  and won. It looks just like a file with no final newline, so the most that could be done is a warning.
- **Text compares byte by byte, as NOTES.md says.** `Möja` with a combining ¨ doesn't join the usual
  `Möja`, so the best harbor was silently left out. A cell of one space is known text, so
  `kind = 'jetty'` rules it out even `with maybes`.
- **Large answers are slow, as README.md says, and two measures can be worse than its four.** 200,000
  shuffled rows of `a, 200000 - a`, by `a min, b min`, took 118 s.
- **Two harbors that are equally far away may not tie.** From 59.3, 18.85, `distance` gives 0.02 for
  59.30025 and 0.01 for 59.29975 on the same meridian. The ticket for `let` allowed either neighbor of a
  halfway point, but neither README.md nor NOTES.md says so.
- I agree with the reading in NOTES.md's open question. The ticket's "one is listed unless…" speaks only
  of maybes, and SPEC.md forbids an unsuitable mooring to eliminate a suitable one.

### What I tried, and found right
- About 28,000 random queries, each with a `why`, against a model that I wrote in Python. They had joins,
  blanks, ties, formulas, extreme numbers and maybes, under every strategy, tiny windows and buffers,
  and pauses that resumed with other options.
- Over 100 kills of queries, 60 of loads, and 360 loads, queries and `clean`s, eight at a time.
- 150 tables, catalogs and checkpoints that were cut, flipped, zeroed, doubled or removed. Each query gave
  the right answer, or failed and printed none. Also a table replaced during a pause, checkpoints from
  the build before maybes, a limit on file size, and a full or closed standard output.
- CSV with a byte order mark, Latin-1, UTF-16, lone CRs, stray quotes, line breaks in cells and odd numbers.
- Piping a query into a load of its own table, pipes and symbolic links as files, and one database inside another.
- Columns called `with` and `maybes`, wrong endings after `with`, nesting 100, 101 and 30,000 deep, a
  formula of 30,000 terms, 1,000 measures, and maybes on 3,000,000 moorings (11 to 33 s, in at most 75 MB).

## 2027-01-08, of 512ed5b
The code is the same as in the review above, so its bug is still open. I looked where it didn't, and
found two more: one loses data, and one is a panic. I saw no wrong answer.

### Bug: a load wrecks another database that's put in its folder's place, and exits with 0
```sh
skyline db create harbors id:number fee:number
skyline new create harbors id:number fee:number
skyline new create moorings harbor:number depth:number
printf 'id,fee\n7,700\n' | skyline new load harbors -
printf 'harbor,depth\n7,3\n' | skyline new load moorings -
(echo id,fee; sleep 2; echo 2,200) | skyline db load harbors - &
sleep 1; mv db old; mv new db; wait $!
skyline db tables
skyline db query 'select id from harbors skyline of fee min'
skyline old tables
```
The load should either finish in the database that it began in, or fail and change nothing. Either way
both tables from `new` should be whole, since no command dropped or replaced them, and rule 7 in NOTES.md
says that a change happens whole or not at all.

The load printed nothing and exited with 0. Then:
- `moorings` was gone from `tables`, and its file had been deleted.
- The query failed with `db/1.rows is damaged`, so `harbors` was lost too.
- The loaded row was in neither database, since `old` had 0 rows.

The same happened when a link `current` was pointed at another database by `ln -sfn` during a load
through it, and with `mv` during a plain load of a file of 5,000,000 rows. A copy put back by
`mv db old; cp -r backup db` lost its `moorings` too. These are the usual ways to switch to a new season's
data or to restore a backup. If the old folder is deleted instead, the load rightly fails and does no harm.

### Bug: a table's file from another database makes a query panic
```sh
skyline a create harbors id:number name:text fee:number distance:number
skyline b create harbors id:number fee:number distance:number name:text
skyline a load harbors example/harbors.csv
skyline b load harbors example/harbors.csv
cp a/1.rows b/1.rows
skyline b query 'select name from harbors skyline of fee min'
```
It should say `b/1.rows is damaged` and exit with 3, as README.md promises for a damaged file, and as
`skyline b clean` does. It stopped with exit code 101, a stack trace and `Panic at src/plan.stet:273
"numbers are checked when they're loaded or worked out"`. So did `why`. With a file from a table of fewer
columns, it stopped with `Index at src/plan.stet:266`. A user gets here by restoring one file from a
backup that's older than a rebuild of the database. No rows were printed, and nothing more was lost.

### For the owner to decide
- **Two loads that are fed by one program wait for each other for ever.** With 100,000 rows,
  `tee >(skyline db load a -) < rows.csv | skyline db load b -` had loaded nothing when I stopped it
  after 24 s. NOTES.md says that changes wait for each other, and it does say that it's waiting for a lock.
- **A paused query does need its table's file to exist.** NOTES.md says that resuming "needs no table",
  but with `1.rows` removed it exits with 3 and `no such file or folder`.
- **`--strategy passes` is slow on ties.** 200,000 free harbors by `fee min` took 113 s, against 1 s
  by default. README.md warns of large answers, but not that the strategy can matter this much.
- **Spills can't be moved to another disk by a link.** If `checkpoints` is a symbolic link out of the
  folder, a query and `clean` exit with 3, and tell the user to edit package.stet. A table whose file is
  such a link can't be queried or loaded. Nothing is lost.

### What I tried, and found right
- Builds from before the first review, before `let` and before maybes. Today's build read the oldest
  one's database, and gave the same answers as all three, about as fast, on up to 3,000,000 moorings.
- 600 tables of odd text (NUL, CR, byte order marks, quotes, U+2028, Ctrl-Z), each loaded, printed,
  read by Python and loaded again. Also a cell of 100 MB, a quote left open for 3,000,000 lines, huge
  exponents, and 2,000 columns.
- 15,000 queries and `why`s with words changed, dropped or run together. Each was answered, or refused
  with no output. Also each numeric option at 0 and at its largest, and limits of 8 to 64 open files.
- Five signals during a load from a pipe, a non-blocking pipe, and closed standard input and error.
- Folders named with a space, a line break, Latin-1 or `.`, and a file where the folder should be.
- A link pointed at another database during a query. Each run gave the right answer, or failed and printed none.
