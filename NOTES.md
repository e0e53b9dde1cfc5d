# Notes

## Open questions
- **What does an unknown value mean?** The spec doesn't say. A blank cell is taken to be worse than
  any number on a measure, to fail every condition, and to join with nothing. So a harbor of unknown
  depth is never offered to a boat that needs two meters, and never wins on depth.

## Rules that must always hold
1. I get exactly the choices that nothing beats, whatever the strategy and the size of the window.
2. Choices that tie on every measure are all kept.
3. A mooring that fails my conditions never knocks out one that meets them.
4. Before a join, a row is only dropped for a better row with the same join key.
5. A query that was interrupted gives the same answer as one that wasn't, and never one from old data.
6. When I ask why a choice is missing, what I'm shown is in the answer, and really does beat it.
7. A change to my tables happens whole or not at all, and damaged data is never taken for good.
