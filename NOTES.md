# Notes

## Open questions
- **Which pipe layouts?** The spec doesn't say. The program takes the usual two-pipe system, where
  pipes branch like a tree and each has a return pipe beside it. It refuses a ring.
- **What is the slowest room's result if it never gets comfortable?** Its temperature at the end of
  the morning, in tenths of a degree. Any comfortable room does better than any cold one.
- **May the advice cost another room its comfort?** The spec only asks that the slowest room gains.
  The program is stricter: other rooms may take longer, but none that got comfortable is left cold.

## Rules that must always hold
1. The water that enters each junction equals the water that leaves it.
2. No radiator warms before hot water reaches it.
3. Every suggested setting is a whole notch that the valve has, and no valve is shut or opened.
4. Settings are recommended only if they improve the slowest room's result.
5. Nobody whose room got comfortable is left cold by the advice.
6. The minute given for a room is the one from which it really stays comfortable.
