# Heat Climbs the Building

This command helps a caretaker to show residents why the top floor warms last, and to put it right.
You describe the building's pump, pipes, radiators and rooms. It follows the hot water through a
cold morning, and looks for valve settings that get the slowest room comfortable sooner. It prints
the settings that it recommends, and saves an animated picture of the morning before and after.

The model is meant to explain, and hasn't been compared with a real building. It has one friction
factor for all pipes, and leaves out buoyancy, thermostats, sunshine and heat between rooms.

## A first run

A building is described in a JSON file. This one is examples/maple-house.json. It has three rooms,
and its valves have two notches.

```json
{
  "name": "Maple House",
  "pump": {"head_m": 2, "max_litres_per_hour": 200},
  "valve_kv": [0.2, 1.5],
  "pipes": [
    {"from": "boiler", "to": "hall", "length_m": 8, "bore_mm": 16},
    {"from": "hall", "to": "landing", "length_m": 3, "bore_mm": 10}
  ],
  "rooms": [
    {"name": "Shop", "floor": 0, "area_m2": 16, "radiators": [{"at": "hall", "watts": 1600}]},
    {"name": "Office", "floor": 0, "area_m2": 16, "radiators": [{"at": "hall", "watts": 1600}]},
    {"name": "Top", "floor": 1, "area_m2": 10, "radiators": [{"at": "landing", "watts": 800}]}
  ]
}
```

Build the program with `stet build`, in the project's top folder. Then give it the description, and
a name for the picture:

```console
$ tmp/main examples/maple-house.json tmp/morning.svg
Maple House: -5 °C outside. Rooms start at 16 °C and are comfortable at 20 °C.

Room    Floor  Comfortable after  °C at 180 min
Shop        0  56 min → 74 min    25.9 → 24.1
Office      0  56 min → 74 min    25.9 → 24.1
Top         1  107 min → 80 min   21.8 → 23.1

Radiator  Notch  Litres an hour  Water arrives (min:s)
Shop      2 → 1  77.8 → 52.1     0:31 → 0:38
Office    2 → 1  77.8 → 52.1     0:31 → 0:38
Top       2 → 1  34.0 → 50.2     0:56 → 0:55

Slowest room today: Top, 107 min.
Slowest room once balanced: Top, 80 min.
Recommended: tighten 3 valves, as shown under Notch.
```

Each arrow leads from today's figure to the figure once the valves are balanced. A lower notch is
tighter. Here the ground floor gives up some of its water, and the top room gains 27 minutes.

Open tmp/morning.svg in a browser to watch both mornings side by side, with the minute that each
room gets comfortable. For a larger building, try examples/linden-court.json, which has 24 flats.

## Describing your building

Pipes branch out from `boiler`, to junctions that you name. List only the supply pipes, since each
is taken to have a return pipe of the same size beside it. A radiator sits right at its junction, so
give a long branch a pipe of its own. `watts` is a radiator's rated output at 50 degrees above the
room. `head_m` is the pump's head at no flow, and `max_litres_per_hour` is its flow at no head.

These fields are optional:

| In | Field | Meaning | Default |
|-|-|-|-|
| `morning` | `outside_c` | the air outside | -5 |
| `morning` | `start_c` | the rooms and the water when the heating starts | 16 |
| `morning` | `comfortable_c` | the temperature that rooms should reach | 20 |
| `morning` | `minutes` | how long to run, up to a day | 180 |
| `boiler` | `flow_c` | the temperature that it heats water to | 70 |
| `boiler` | `power_kw` | the most heat that it can give | no limit |
| the top level | `valve_kv` | the valves' kv at each notch, from notch 1 up, as on their data sheet | `[0.05, 0.09, 0.14, 0.22, 0.34, 0.55, 0.9, 1.5]` |
| a pipe | `loss_w_per_m_k` | the heat that it loses | 0.3 |
| a room | `height_m` | its ceiling | 2.5 |
| a room | `loss_w_per_k` | the heat that it loses to the outside | 0.7 for each m³ |
| a radiator | `litres` | the water that it holds | 6 for each kW |
| a radiator | `notch` | where its valve stands today | fully open |
| a radiator | `fixed` | `true` if its valve can't be turned. It's listed as `8 (fixed)`, and drawn as a black square | `false` |

## What the advice means

A room's *result* is the minute from which it stays comfortable. If it ends the morning too cold,
its result is its final temperature, as in "only 16.1 °C". Any comfortable room does better than any
cold one, and the room with the worst result is called the *slowest*.

The slowest room comes first. Rooms that get comfortable today still do, though they may wait
longer. **A room that's cold today may stay cold, or get colder,** if the slowest room does better
for it.

The search opens the slowest rooms' valves and tightens the greediest radiators' valves, in steps.
With up to 40 radiators, it also tries each valve alone. Then it tries two *plain settings* for each
notch. One puts every valve that isn't fixed at that notch. The other does the same, but leaves
today's notches in the rooms that get comfortable today.

It doesn't try every setting, so **the advice needn't be the best of all,** even when it's to leave
the valves. But if you follow the whole advice and ask again, there's nothing more to turn.

## Planning the round

If the work takes days, add `--round` to plan the caretaker's round of visits. The advice and the
picture stay the same, and if there's anything to turn, the report ends with one more table. A visit
sets all of one room's valves to the advice, and its row gives the morning with only the visits so
far made.

```console
$ tmp/main examples/maple-house.json tmp/morning.svg --round
…
Visit  Room    Notch  Slowest room then     May stop
    1  Office  2 → 1  Office, only 16.8 °C  no, Office is left cold
    2  Shop    2 → 1  Shop, 115 min         no, worse than today
    3  Top     2 → 1  Top, 80 min           yes
```

The caretaker may stop where every room that gets comfortable today still does, and the slowest
result is no worse than today's. **A round may have no safe stop before its last visit,** as this one
shows, so read the table before starting the work.

- With up to 40 radiators, the next visit is the one that gives the best slowest result, out of those
  after which he may stop, or out of all that remain if there are none.
- A larger building goes by today's results. Rooms with a valve to open come first, from the slowest
  to the quickest. The rest follow, from the quickest to the slowest.

In both, a tie goes to the name that sorts first, by code point.

## Making only a few visits

`--visits N` limits the advice to at most N visits, where N is a whole number from 1 up. They're the
start of the usual round, with none skipped, and other rooms keep today's notches. The report, the
picture and any table of visits all show that shorter advice.

```console
$ tmp/main examples/linden-court.json tmp/morning.svg --visits 5
…
Slowest room today: Flat 5D, only 16.1 °C.
Slowest room once balanced: Flat 5A, 168 min.
Recommended: tighten 5 valves, as shown under Notch.
That's 5 of 22 visits. Slowest room after all 22: Flat 0D, 76 min.
```

The advice only stops where the slowest result is better than today's, and every room that gets
comfortable today still does. Of those places, it takes the best slowest result, and then the fewest
visits, so `--visits 17` recommends 15 at Linden Court. If there's no such place, it says to leave
the valves, and what the whole round would do. If the round has N visits or fewer, the option
changes nothing.

Asking again after following the shorter advice may find more to turn. It's a new search, so it
needn't give the rest of the same round.

## The picture

The picture is an SVG. A viewer that can't animate it shows the end of the morning.

With nothing to recommend, both sides show today's morning, and the second is headed "No change is
recommended". If `--visits` is the reason, it has a heading such as "Too few visits to help, but all
3 would".

A room's name that's too long for its label loses its middle, as in "Living ro…, Flat 2A". So names
that differ only in the middle may look alike. Hovering over a room shows its whole name.

The picture replaces an ordinary file only if that's empty or begins with `<svg`, whatever its name.
So an SVG that starts with an XML declaration isn't replaced. When a file is refused, it's left
untouched, and no report is printed.

## Exit codes and running times

The exit code is 1 for a mistake in the description. It's 2 for a wrong command or a file that can't
be used, including one that the picture may not replace.

Linden Court's 24 rooms take under 2 seconds. A building of 240 rooms takes about 10, or 30 if many
of its valves need opening or the boiler is weak. With `--round` or `--visits`, on four cores, the
24 rooms take under 3 seconds, 240 about 17 seconds, and 500 about a minute.

## What's proved

`stet prove` shows that the following hold for any building, on every run that doesn't stop at one
of the run-time checks below. They're about what the program works out. Reading the description, the
physics of the morning, and writing the report and the SVG are only tested.

**The water**
- The flow that enters each junction exactly equals the flow that leaves by its pipes and radiators.
  On the way back, the streams that mix at a junction add up to exactly the flow that goes on.
- No flow is negative, and a radiator with at least a pascal across it gets some water. The
  pressures and the size of each flow are only tested. A flow under half a microlitre a second
  counts as none.
- At no second before its water arrives does any part of a radiator get warmer, though it may cool
  with its room. The arrival is the sum of the times for the pipes on the way. Each of those is the
  time that the flow takes to fill the pipe, rounded up to a second. That radiators do warm afterward
  is only tested.

**The advice**
- Every suggested setting is a whole notch that the valve has, and no fixed valve is turned.
- Today's results come from this building's morning at today's notches, and the balanced results
  from its morning at the suggested ones.
- Each room is judged by its own temperatures. Its minute is the first from which it's comfortable
  at every whole minute to the end. If it ends the morning too cold, its result is that temperature,
  rounded down to a tenth of a degree. "Better" and "worse" below go by these results.
- With recommended settings, every room's result is better than the slowest room's is today, no room
  that gets comfortable today is left cold, and at least one valve is turned.
- With up to 40 radiators, one notch tighter or wider on one valve that isn't fixed can't
  better the slowest room's result without leaving cold a room that gets comfortable today. That
  goes for the advice to leave the valves too, but not for any that `--visits` cuts short. A larger
  building's valves aren't tried one by one.
- In a building of any size, no plain setting betters the slowest room's result without leaving cold
  a room that gets comfortable today. That too goes for the advice to leave the valves, but not for
  any that `--visits` cuts short. Trying the plain settings never makes the slowest result worse.
- The search ends. Each time that it compares two settings that it could recommend, it keeps the
  better. Which other settings it compares, and that the best of them ends up as the advice, are only
  tested. It can miss much better settings that aren't plain.

**The round,** in a building of any size
- Each room with a valve to turn is visited once, and no other room is.
- A visit's results come from the morning with the rooms visited so far set to the advice, and all
  the others at today's notches.
- He may stop after a visit exactly when, on that morning, every room that gets comfortable today
  still does and the slowest result is no worse than today's.
- The visits together make exactly the recommended settings, and none turns a fixed valve.

**With `--visits N`,** in a building of any size
- Valves are turned in at most N rooms, and each of those is set just as the whole advice sets it.
- Those rooms are the start of the usual round. If it has N visits or fewer, the advice is whole.
- Otherwise, of the starts within N visits that help the slowest room and leave cold no room that
  gets comfortable today, none does better than the one recommended, and any shorter one does worse.
  The valves are left alone only if there's no such start. Other rooms or other notches may do
  better in as few visits.

**The picture**
- The colors that are worked out for a radiator start with the night's blue, and don't move until
  its own water arrives.
- No two straight stretches of pipe that meet in a wall, a slab or the cellar are given the same
  lane. Working out those stretches, and drawing the pipes in their lanes, is only tested.
- No file is changed except by a save, and every save follows a check that the file may be replaced.
  That the check refuses anything but an SVG or an empty file is only tested. It can't see what
  another program writes while the picture is being saved.

## What's only tested

`stet test --thorough --scripts` runs the tests. They try these things on sample buildings and on
generated ones, but nothing proves them for every building.

- The physics is checked in parts. The pressures around each loop are compared with the textbook's
  formulas, and whole mornings with a slow, plain model. A radiator's output is checked against its
  rating and the balance of heat.
- The search finds an improvement, the order of the rooms doesn't change it, and once it's followed,
  the search has nothing to add. A step isn't passed over for the sake of a room that's cold today.
- The plain settings in the proof are those described above. Tests compare the advice with a model
  of their own.
- The order of the visits and the reason given for a "no" agree with a plain model. The order of the
  rooms doesn't change the order of the visits.
- The description is read correctly, and each radiator is joined to the room and the pipes that it
  names.
- The report is true, and so is its table of visits. Tests read its tables back, set the valves as
  it says, and compare the morning.
- `--visits` is read correctly, the report and the picture show the shorter advice, and the line
  that compares it with the whole round is true.
- The picture shows each side's morning. Tests play the finished SVG back, and check the clock,
  radiators, notches, fixed valves, pipes, thermometers, smiles, badges and charts. They use a small
  viewer of their own, and not a browser. The file rounds its times to about 4 ms of the loop, and
  leaves out changes of color that are too small to see.
- A room's label stops short of its temperature, by the widths of Arial's letters.
- In the SVG, pipes that run alongside each other have a gap. Pipes touch only at their own
  junctions, have a break where they cross, and keep out of the rooms. Each radiator's supply goes
  through the pump, and stays within the cellar and the walls.

## What's checked at run time

As it runs, the program checks its indexes, its arithmetic for overflow, and the range of each
temperature. It also checks that flows and temperatures are finite, and that each animation's
keyframes are in order. It stops if one of these checks fails.
