# Reviews

## 2027-01-08, of 9107b6d
I found one bug, which is about time. I saw no wrong answer and no panic.

### Bug: `why` takes minutes on choices that tie, where the query takes seconds
```sh
skyline db create harbors id:number fee:number
(echo id,fee; seq 200000 | sed 's/$/,0/') | skyline db load harbors -
skyline db query 'select id from harbors skyline of fee min'
skyline db why 'select id from harbors skyline of fee min' 'fee = 0'
```
`why` should say `unbeaten` of each harbor in about the time that the query takes to list them. Free
harbors are common, and keeping every tie is one of SPEC.md's three rules. It took 80 times as long:

| Free harbors | `query` | `why` |
|-|-|-|
| 50,000 | 0.5 s | 12 s |
| 100,000 | 1.4 s | 46 s |
| 200,000 | 2.2 s | 177 s |

At README.md's size of 500,000 harbors, with 337,601 of them free, the query took 6 s. I stopped `why`
after 200 s, with under a third of its lines printed. I also stopped it after 200 s on every pair of a
join to 3,000,000 moorings, by `fee min, shelter max`. Asking about one harbor there took 24 s.
README.md warns that a large answer is slow, but these queries are quick, and only `why` is slow.

### For the owner to decide
- **A copy made with hard links can destroy the original's rows.** After `cp -al db copy` and a load
  into `db`, `skyline copy clean` exits with 0 and cuts that load off the file that they share. A load into
  `copy` overwrites it. Either way, a query of that table in `db` then fails as damaged. Some backup
  tools make such copies, and nothing warns against using one.
- **A CSV file that's cut short inside its last cell loads without a word.** A fee of `450` became `4`,
  and won. It looks just like a file with no final newline, so the most that could be done is a warning.
- **Text compares byte by byte, as NOTES.md says.** `Möja` with a combining ¨ doesn't join the usual
  `Möja`, so the best harbor was silently left out. A cell of one space is known text, so
  `kind = 'jetty'` rules it out even `with maybes`.
- **Large answers are slow, as README.md says, and two measures can be worse than its four.** 200,000
  shuffled rows of `a, 200000 - a`, by `a min, b min`, took 118 s.
- **Two harbors that are equally far away may not tie.** From 59.3, 18.85, `distance` gives 0.02 for
  59.30025 and 0.01 for 59.29975 on the same meridian. The ticket for `let` allowed either neighbor of a
  halfway point, but neither README.md nor NOTES.md says so.
- I agree with the reading in NOTES.md's open question. The ticket's "one is listed unless…" speaks only
  of maybes, and SPEC.md forbids an unsuitable mooring to eliminate a suitable one.

### What I tried, and found right
- About 28,000 random queries, each with a `why`, against a model that I wrote in Python. They had joins,
  blanks, ties, formulas, extreme numbers and maybes, under every strategy, tiny windows and buffers,
  and pauses that resumed with other options.
- Over 100 kills of queries, 60 of loads, and 360 loads, queries and `clean`s, eight at a time.
- 150 tables, catalogs and checkpoints that were cut, flipped, zeroed, doubled or removed. Each query gave
  the right answer, or failed and printed none. Also a table replaced during a pause, checkpoints from
  the build before maybes, a limit on file size, and a full or closed standard output.
- CSV with a byte order mark, Latin-1, UTF-16, lone CRs, stray quotes, line breaks in cells and odd numbers.
- Piping a query into a load of its own table, pipes and symbolic links as files, and one database inside another.
- Columns called `with` and `maybes`, wrong endings after `with`, nesting 100, 101 and 30,000 deep, a
  formula of 30,000 terms, 1,000 measures, and maybes on 3,000,000 moorings (11 to 33 s, in at most 75 MB).
