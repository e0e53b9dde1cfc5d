# Notes

## Rules that must always hold
1. I get exactly the choices that nothing beats, with all their ties, whatever the options.
   With `with maybes`, I get those same choices, and each maybe that no choice that was let in beats.
2. A mooring that fails my conditions never knocks out one that meets them.
3. A choice that fails a condition on known values is never listed, and every listed maybe says all that
   I have to check.
4. Before a join, a row is only dropped for a better row with the same join key.
5. With `let`, I get exactly the choices that I'd get by working out every formula for every pair and
   loading the results as one table. They're judged on the very values that are printed, and a value
   worked out from an unknown never passes for a known one.
6. When I ask why a choice is missing, what I'm shown is in the answer, and really does beat it.
7. A query that was interrupted gives the same answer as one that wasn't, and never one from old data.
8. A change to my tables happens whole or not at all.
9. Data that's damaged, or belongs elsewhere, is never taken for good and never causes a crash.
10. A command on one database never changes or damages another.

## Other rules
**Values and loads**
- A number has up to 17 significant digits, and is 0 or from 1e-50 to just under 1e51 in size. Any other
  that's loaded or written in a query is refused, never rounded.
- Numbers compare and join by value, so 2.50 ties with 2.5, and they're printed as they were loaded.
- Cells aren't trimmed, so a cell of one space is known text.
- A load skips empty lines, so in a table of one column an unknown value has to be written `""`.
- Loading a file twice adds its rows twice.

**Queries**
- Names are case-sensitive, and keywords aren't.
- A query joins at most two tables, which have to be different ones.
- In a join, a harbor can appear more than once. One with no moorings isn't a choice, and `why` says so.
- A written `''` is known text. So `name = ''` makes a maybe of a blank name, and rules out any other.
- `with maybes` adds `check` even if there's no `where`, or a selected column has that name. It can't be
  used in the query, and `-v` counts maybes as suitable.
- `why` runs the query, and names the first row of the answer that beats the choice. For a choice that
  meets every condition, it passes over the maybes.
- `check` and `why` show a condition as it's written, but a run of white space outside quotes is one space,
  unless it's only spaces. `why` shows a control character in quotes as U+FFFD, as it does one in a cell.

**Formulas**
- A step is rounded to 17 digits before its size is judged, so one that rounds up to 1e-50 is known, and
  one that rounds up to 1e51 isn't.
- A number in a formula is spelled as in a condition, so `+2` and `.5e1` will do. The places of `round` are just digits.
- Parentheses and calls nest up to 100 deep, and deeper ones are refused. A formula's length has no limit.
- A name from `let` is spelled like a column's, and belongs to no table, so `harbors.cost` is refused.
- A formula reads the tables that its columns and earlier names do.

**Checkpoints**
- The first pass includes the join, so a query that's interrupted before that pass ends starts again.
- A query that resumes doesn't read its tables, but their files have to exist.
- `--strategy passes` can't undo a presort that a checkpoint already has.

**Damage**
- A damaged checkpoint makes a query start over. A damaged table makes one that reads it fail, before it
  prints anything.
- A load onto a table whose file is damaged or missing fails, and leaves that as it is. `--replace` and `drop` still work.

**The database's folder**
- A new database needs a missing or empty folder, and a query needs to be able to write in it.
- The names `1.rows`, `2.rows` and so on are the database's, up to the next that it will use. Each `create`
  and `load --replace` uses one.
- The folder may be a symbolic link, but none of its files may be, nor `checkpoints`.
- The first load into a table that a hard link shares copies its file, and so needs room for that. `clean`
  doesn't cut a file while it's shared.
- A change fails with exit code 3 if the folder is deleted, or if it finds that its catalog was replaced.
  Files that are copied over a database's own during a change can still be damaged.
- A change that ends with exit code 3 may still have been made, so look at `tables` before repeating a load.
- A query waits for no change, and sees the tables as they were when it began.
- Two runs of the same query text take turns. Different queries run side by side.
