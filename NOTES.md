# Notes

## Rules that must always hold
1. The water that enters each junction equals the water that leaves it, on its way out and back.
2. No radiator warms before hot water reaches it, and none is drawn warming before then.
3. Every suggested setting is a whole notch that the valve has, and no valve is shut. A fixed valve
   is never turned.
4. Settings are recommended only if they improve the slowest room's result, with `--visits` too.
5. Nobody whose room gets comfortable today is left cold by the advice, whole or shortened, though
   they may wait longer.
6. The minute given for a room is the one from which it's comfortable at every reading.
7. The picture and the report show each side's own morning, and nobody smiles in a cold room.
8. With up to 40 radiators, one notch either way on one valve that isn't fixed can't better the whole
   advice's slowest result without leaving cold a room that gets comfortable today.
9. No supply pipe is drawn along the top of another, and a radiator looks joined only to its own.
   A radiator's branch counts as a supply pipe.
10. Wherever the round says that the caretaker may stop, every room that gets comfortable today still
    does, and the slowest result is no worse than today's.
11. The visits together make exactly the recommended settings.
12. With `--visits N`, valves are turned in at most N rooms, and each of those rooms is set just as
    the whole advice sets it.
13. No plain setting betters the whole advice's slowest result without leaving cold a room that gets
    comfortable today. README.md says which settings are plain.
14. Saving the picture never destroys a file that holds anything but an SVG.
15. No room's name is drawn over its temperature.
16. Every radiator's supply is drawn through the pump, and stays within the cellar and the walls.

## Other rules
- Pipes branch like a tree, and a ring is refused.
- The result of a room that never gets comfortable is its final temperature, in tenths of a degree.
  Any comfortable room does better than any cold one.
- Rooms are read once a minute, so a dip between two readings doesn't count against a room.
- A room's result is counted in whole minutes, so a gain of a few seconds may not be recommended.
- Only the comfort that a room has at today's notches is protected. A room that's cold today may stay
  cold, or get colder, if the slowest room's result is better for it.
- If several rooms tie for slowest, the first in the file is named, and all of them have to gain.
- Valves may be opened as well as tightened, in a building of any size. The verdict counts each kind,
  and the picture's heading says "turning" in place of "tightening" if any is opened.
- A fixed valve's room counts like any other. Both sides of the picture mark a fixed valve, and only
  then does the legend explain the mark.
- A radiator's greed is its flow for each rated watt. A step tightens by one notch all that are
  within a fifth of the greediest. It spares the slowest room's, and those of any that tie with it,
  unless that gains nothing. A radiator with a fixed valve doesn't count as the greediest.
- If no step gains, and there are at most 40 radiators, each valve is tried alone, in the order of
  the rooms' names.
- At first, and after each gain, the search opens the slowest room's valves a notch at a time. It
  starts again from its best settings until that gains nothing, so a caretaker who follows the whole
  advice and asks again has nothing more to turn. Of equally good settings, it recommends the first
  that it found.
- The plain settings are tried after that search, and only replace what it found if they do better.
  Those that spare the comfortable rooms come first, and each kind goes from notch 1 up. The search
  goes on from the best. It also tries the plain settings that asking again would give.
- The advice is never worse than what the search finds without going wider than today's notches.
- `--round` changes neither the advice nor the picture, and adds nothing if there's nothing to turn.
- `--visits` passes over a stopping place that leaves a room cold, however good its slowest result.
  The shorter round may still go through a visit after which he may not stop.
- The N of `--visits` is written in digits alone, with no sign, and may be any size.
- Reordering the file's rooms changes neither the advice nor the order of visits.
- With nothing to recommend, the picture shows today's morning on both sides, and says so.
- The heat that pipes lose warms no room. Neither a warm room nor the night's water warms a radiator
  that's waiting for hot water.
- Rooms need different names and at least one radiator each. An unknown field is refused, and so is
  a number far outside what a building could have, or a boiler no hotter than the night's water.
- A pipe that leads to no radiator is allowed. It carries nothing and isn't drawn.
- The picture isn't to scale. A floor's rooms go from left to right in the file's order, and floors
  with no rooms are left out.
- A room's label leaves a small gap before the widest temperature of that side's morning. One with
  characters beyond the usual Latin, Greek and Cyrillic is squeezed or stretched to a set width.
- In the headings, a long building's name loses its end, and the slowest room's loses its start.
- Pipes that share a wall, a slab or the cellar are drawn side by side with a gap, and so are their
  returns. That wall, slab or cellar is widened along its whole length, and no room is drawn over.
- Pipes that leave a junction in the same direction start from a manifold, which fills at once. Two
  junctions at one corner are drawn a little apart, so that the pipe between them shows. Pipes that
  are only joined end to end stay in one line, and each takes a part of it, however short.
- Where two supply pipes cross, one is drawn with a break, as if it passed behind the other.
- A file that can't be read isn't replaced by the picture, and nor is an SVG with anything before its
  `<svg`, such as an XML declaration. A mistake in the description is reported first.
