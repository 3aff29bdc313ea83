# Notes

## Rules that must always hold
1. The water that enters each junction equals the water that leaves it, on its way out and back.
2. No radiator warms before hot water reaches it, and none is drawn warming before then. Neither a
   warm room nor the night's water warms a radiator that's waiting.
3. Every suggested setting is a whole notch that the valve has, and no valve is shut. A fixed valve
   is never turned.
4. Settings are recommended only if they improve the slowest room's result, with `--visits` too.
   Results are counted in whole minutes, so a gain of a few seconds may not be recommended. If
   several rooms tie for slowest, all of them have to gain.
5. Nobody whose room gets comfortable today is left cold by the advice, whole or shortened, though
   they may wait longer. Only that comfort is protected, so a room that's cold today may stay cold,
   or get colder, if the slowest room's result is better for it.
6. The minute given for a room is the one from which it's comfortable at every reading. Rooms are
   read once a minute, so a dip between two readings doesn't count against a room.
7. None of these betters the whole advice's slowest result without leaving cold a room that gets
   comfortable today:
   - a plain setting, as README.md defines it, in a building of any size
   - one notch either way on one valve that isn't fixed, with up to 40 radiators
8. Wherever the round says that the caretaker may stop, every room that gets comfortable today still
   does, and the slowest result is no worse than today's.
9. The visits together make exactly the recommended settings. With `--visits N`, valves are turned
   in at most N rooms, and each of those rooms is set just as the whole advice sets it.
10. The picture and the report show each side's own morning, and nobody smiles in a cold room.
11. No supply pipe is drawn along the top of another, and a radiator looks joined only to its own.
    A radiator's branch counts as a supply pipe. Pipes that share a wall, a slab or the cellar are
    drawn side by side with a gap, and so are their returns. Where two supply pipes cross, one is
    drawn with a break, as if it passed behind the other.
12. Every radiator's supply is drawn through the pump, and stays within the cellar and the walls.
13. No room's name is drawn over its temperature. Its label leaves a small gap before the widest
    temperature of that side's morning.
14. Saving the picture never destroys a file that holds anything but an SVG, or one that can't be
    read.

## Other rules

### The description
- Pipes branch like a tree, and a ring is refused. A pipe that leads to no radiator is allowed. It
  carries nothing and isn't drawn.
- Rooms need different names and at least one radiator each. An unknown field is refused, and so is
  a number far outside what a building could have, or a boiler no hotter than the night's water.
- A mistake in the description is reported before a file that isn't an SVG is refused.
- The heat that pipes lose warms no room.

### The search
- At first, and after each gain, the search opens the slowest room's valves a notch at a time, in a
  building of any size. A fixed valve's room counts like any other.
- A radiator's greed is its flow for each rated watt. A step tightens by one notch all that are
  within a fifth of the greediest. It spares the slowest room's, and those of any that tie with it,
  unless that gains nothing. A radiator with a fixed valve doesn't count as the greediest.
- Valves are tried alone only if no step gains, and in the order of the rooms' names.
- The search starts again from its best settings until that gains nothing. Of equally good settings,
  it recommends the first that it found. The advice is never worse than what it finds without going
  wider than today's notches.
- The plain settings are tried after that search. Those that spare the comfortable rooms come first,
  and each kind goes from notch 1 up. The search goes on from the best, and also tries the plain
  settings that asking again would give.

### The report
- If several rooms tie for slowest, the first in the file is named.
- The verdict counts the valves to tighten and those to open separately.
- The N of `--visits` is written in digits alone, with no sign, and may be any size.
- The shorter round of `--visits` may go through a visit after which the caretaker may not stop.

### The picture
- It isn't to scale. A floor's rooms go from left to right in the file's order, and floors with no
  rooms are left out.
- The second side's heading says "turning" in place of "tightening" if any valve is opened.
- Both sides mark a fixed valve, and only then does the legend explain the mark.
- A label with characters beyond the usual Latin, Greek and Cyrillic is squeezed or stretched to a
  set width.
- In the headings, a long building's name loses its end, and the slowest room's loses its start.
- A wall, a slab or a cellar that pipes share is widened along its whole length, and no room is
  drawn over.
- Pipes that leave a junction in the same direction start from a manifold, which fills at once. Two
  junctions at one corner are drawn a little apart, so that the pipe between them shows. Pipes that
  are only joined end to end stay in one line, and each takes a part of it, however short.
