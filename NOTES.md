# Notes

## Open questions
- **What does an unknown value mean?** The spec doesn't say. A blank cell is taken to be worse than
  any number on a measure, to fail every condition, and to join with nothing. So a harbor of unknown
  depth is never offered to a boat that needs two meters, and never wins on depth.
- **Is a choice a harbor or a mooring?** In a join it's taken to be a harbor with one of its moorings,
  so a harbor can appear more than once. One with no moorings isn't a choice, and `why` says so.
- **Is an empty line a row of a table with one column?** A load skips empty lines, so an unknown value
  there has to be written `""`. Some programs export it as an empty line, and those rows are left out
  without a word. If empty lines counted, a stray one at the end of a file would add a row.
- **Should a checkpoint last until the answer has been printed?** It's discarded just before, so a kill
  or a full disk during printing costs all the passes. If it lasted, a slow reader would hold up other
  runs of the same query, and `| head` would leave work behind for `clean`.

## Rules that must always hold
1. I get exactly the choices that nothing beats, whatever the strategy and the size of the window.
2. Choices that tie on every measure are all kept.
3. A mooring that fails my conditions never knocks out one that meets them.
4. Before a join, a row is only dropped for a better row with the same join key.
5. A query that was interrupted gives the same answer as one that wasn't, and never one from old data.
6. When I ask why a choice is missing, what I'm shown is in the answer, and really does beat it.
7. A change to my tables happens whole or not at all, and damaged data is never taken for good.

## Other rules
- A number has up to 17 significant digits, and is 0 or from 1e-50 to just under 1e51 in size. Any other is refused, never rounded.
- Numbers compare and join by value, so 2.50 ties with 2.5, and they're printed as they were loaded.
- Text compares byte by byte, and cells aren't trimmed. Names are case-sensitive, and keywords aren't.
- A query joins at most two tables, which have to be different ones.
- Loading a file twice adds its rows twice.
- A change that ends with exit code 3 may still have been made, so look at `tables` before repeating a load.
- A new database needs a missing or empty folder, and a query needs to be able to write in it.
- Changes wait for each other. A query waits for no change, and sees the tables as they were when it began.
- Two runs of the same query text take turns. Different queries run side by side.
- The first pass includes the join, so a query that's interrupted before that pass ends starts again.
- A damaged checkpoint makes the query start over. A damaged table makes it fail, before it prints anything,
  unless it resumes from a checkpoint, which needs no table.
- A load onto a table whose file is damaged or missing fails, and leaves that as it is. `--replace` and `drop` still work.
- In a database's folder, the names `1.rows`, `2.rows` and so on are the database's, up to the next that it
  will use. Each `create` and `load --replace` uses one.
- `why` runs the query, and names the first row of the answer that beats the choice.
- `--strategy passes` can't undo a presort that a checkpoint already has.
