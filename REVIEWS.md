# Reviews

## 2027-01-08, at 02f47ef

**One small bug, in the picture.** Four things that the rules allow are listed for the owner, and
the first of them matters more than the bug.

### The bug: a room's name in capitals is printed over its temperature

```json
{"name": "House", "pump": {"head_m": 1, "max_litres_per_hour": 400}, "pipes": [],
 "rooms": [{"name": "MAIN BEDROOM WEST", "floor": 0, "area_m2": 16,
            "radiators": [{"at": "boiler", "watts": 1500}]}]}
```

- **Right answer:** the name stops short of the room's temperature, which residents have to be able
  to read. NOTES.md says that long names are cut short.
- **What it did:** in Chromium, "MAIN BEDROOM WE…" runs through "28°" in the same color, on both
  sides, and garbles the number. "MASTER BEDROOM" isn't cut at all, and runs into the first digit.
  "Master bedroom" is fine. The font was Liberation Sans, which has Arial's widths.

### What was tried
This went where the review below didn't. All of it was run on the built program.

- The physics, against a separate model with the same constants and another way of solving, on both
  mornings of 400 drawn buildings. Flows agreed to 0.06 litres an hour, final temperatures to about
  0.1 °C, and each room's minute to one. Arrivals agreed to 35 seconds, except in four buildings
  where a trickle takes ten hours or more.
- Four pictures played in Chromium, with mornings of 1 to 1,440 minutes. At 174 moments of each, one
  clock and one temperature for each room showed, and each green badge agreed with the clock. With
  no GPU, Linden Court played at 51 frames a second, and 240 rooms at 5.
- 600 buildings with their pipes reordered and a dead end added, which changed no report. Reordering
  a room's radiators changed the slowest room or its result in 8, by at most 3 minutes or 0.3 °C.
  No rule forbids that.
- Sweeps of the boiler's power and temperature, and of the morning's length.
- A byte-order mark, other encodings, repeated keys, and characters that XML forbids. A picture that's
  a folder, a pipe or a hard link to the description, and six runs saving one picture at once.
- Time: valves of up to 100 notches, and 240 pipes from one manifold. The 240 rooms took 11 s, 32 s
  from notch 1, and 26 s fully open with rooms and radiators of mixed sizes.

### For the owner to decide
The towers are those of test/large.py, with `"boiler": {"power_kw": …}` added.

1. **With a weak boiler, it says to leave the valves where a simple setting gains 7 degrees.** Take 11
   floors, 2 risers and 43 kW. The verdict is "Leave the valves as they are", with the slowest room
   at 8.1 °C. Leave open the one room that gets comfortable today, and set the rest to notch 2. That
   room still does, and no room ends below 15.6 °C. The 240 rooms at 201 kW are left at 5.7 °C,
   where the same recipe with notch 1 gives 13.5. It bettered 15 of the 16 towers that got this
   verdict, including six of 40 radiators. README.md warns that the search can miss much better
   settings, but an earlier ticket called a smaller miss a fault. Is this one too?
2. **Two barely comfortable rooms can hold back a whole tower, and the report doesn't say so.** At
   199 kW, none of the 240 rooms gets comfortable, and the advice takes the slowest from 5.7 to
   14.2 °C. At 200 kW, two do, at minutes 178 and 180. The verdict is then to leave the valves, with
   57 rooms under 10 °C. Every better setting that I tried left those two cold. Should the verdict
   name the rooms that it's protecting, or say that the boiler is too small?
3. **The picture can replace another building's description.** In a folder with east.json and
   west.json, `tmp/main *.json` overwrites west.json with an SVG, and exits with 0. NOTES.md protects
   only the description that's being read. Should it refuse to replace a file that isn't an SVG?
4. **Rooms can all get the same label.** Put "Living room, " before each of Linden Court's names, and
   all 24 are drawn as "Living room, Fl…". Only hovering tells them apart, so a resident can't find
   a flat by name on a projector or on paper. Should a name that's cut short keep its end?

## 2027-01-08, at ad6ef50

**No bug found.** Five things that the rules allow could hurt a user, and are listed for the owner.

### What was tried
All of it was run on the built program. The morning at given notches came from the same building
with every valve fixed, so the physics wasn't checked independently.

- 1,000 drawn buildings of up to 8 rooms, with fixed and part-closed valves, weak boilers and rooms
  with several radiators. Each round was worked out again from its rules, and so was `--visits N`
  for every N. Each was also reordered, and asked again after following its advice.
- 60 drawn buildings of 42 or 48 radiators, reordered and asked again. In 16 more of 42 radiators,
  one notch on one valve never bettered the advice.
- 3,000 buildings with numbers at the ends of their ranges, for panics, and 6,000 pictures, for
  supply pipes that overlap or make false joints. Two `--visits` pictures were viewed in Chromium.
- Odd values of N, and names with markup, emoji and other scripts. A description that's cut short,
  doubled or piped in, swapped operands, and a picture that's a link to the description.
- Time: 240 rooms took 7 s, 13 s with `--round` or `--visits`, 32 s from random notches, and 53 s
  for a whole day. 500 rooms took 49 s with `--visits`.

### For the owner to decide
1. **The round can have no safe stop before its last visit.** Set every Linden Court valve to notch
   3, and all flats are comfortable by 106 minutes. The advice opens 24 valves, for 76 minutes. With
   `--round`, the first 23 rows say "no". Rows 19 to 23 leave a flat cold, down to 15.2 °C.
   `--visits 20` says "No better setting was found in so few visits", though opening just the six D
   flats to notch 4 gives 95 minutes. The 500-room tower of test/large.py (25 floors, 10 risers) gets
   the same verdict for `--visits 50`, with 216 rooms cold. Must a visit always set a room to its
   final notches, in this order?
2. **One room that can't be helped decides for everyone.** Give Linden Court's Flat 0A 600 watts.
   `--visits 5` and `--visits 10` then say to leave the valves, with five flats cold. The usual five
   visits would warm the other four, and leave Flat 0A at the same 13.8 °C. The whole advice takes
   Flat 0A to 14.0 °C, and 14 flats wait longer, such as Flat 0C, from 50 minutes to 113. Should
   other rooms count when the slowest gains little or nothing?
3. **"Leave the valves as they are" can miss a setting that warms every room.** In the house below,
   take a pump of 150, watts of 1000, 2000, 2000 and notches 3, 3, 3. That's the verdict, with Top at
   13.4 °C. At 2, 2, 2 every room is comfortable by 171 minutes. Against all 27 settings, 74 of 600
   drawn houses of this kind missed the best, and 19 of those were told to leave the valves.
4. **The shorter advice can chill a room that the whole advice warms.** In the house below, take a
   pump of 100, watts of 2000, 2000, 1500 and notches 3, 3, 2. `--visits 1` takes Mid from 19.1 to
   15.5 °C, to bring Top from 9.0 to 12.2, and he may stop there. Mid isn't protected, since it just
   misses comfort today. Should there be a limit, or a warning?
5. **`--visits` alone doesn't warn of an unsafe stop on the way.** In 36 of the 1,000 buildings, some
   shorter advice went through a "no", and some of those leave a room cold. Only `--round` shows
   that, or gives the order. Should the verdict say when the visits have to be made together?

The house in 3 and 4, as in 3:

```json
{"name": "House", "pump": {"head_m": 2, "max_litres_per_hour": 150}, "valve_kv": [0.2, 0.5, 1.5],
 "pipes": [
  {"from": "boiler", "to": "a", "length_m": 8, "bore_mm": 12},
  {"from": "a", "to": "b", "length_m": 8, "bore_mm": 12},
  {"from": "b", "to": "c", "length_m": 8, "bore_mm": 12}],
 "rooms": [
  {"name": "Low", "floor": 0, "area_m2": 16, "radiators": [{"at": "a", "watts": 1000, "notch": 3}]},
  {"name": "Mid", "floor": 1, "area_m2": 16, "radiators": [{"at": "b", "watts": 2000, "notch": 3}]},
  {"name": "Top", "floor": 2, "area_m2": 16, "radiators": [{"at": "c", "watts": 2000, "notch": 3}]}]}
```
