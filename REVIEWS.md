# Reviews

## 2027-01-08, at ad6ef50

**No bug found.** Five things that the rules allow could hurt a user, and are listed for the owner.

### What was tried
All of it was run on the built program. The morning at given notches came from the same building
with every valve fixed, so the physics wasn't checked independently.

- 1,000 drawn buildings of up to 8 rooms, with fixed and part-closed valves, weak boilers and rooms
  with several radiators. Each round was worked out again from its rules, and so was `--visits N`
  for every N. Each was also reordered, and asked again after following its advice.
- 60 drawn buildings of 42 or 48 radiators, reordered and asked again. In 16 more of 42 radiators,
  one notch on one valve never bettered the advice.
- 3,000 buildings with numbers at the ends of their ranges, for panics, and 6,000 pictures, for
  supply pipes that overlap or make false joints. Two `--visits` pictures were viewed in Chromium.
- Odd values of N, and names with markup, emoji and other scripts. A description that's cut short,
  doubled or piped in, swapped operands, and a picture that's a link to the description.
- Time: 240 rooms took 7 s, 13 s with `--round` or `--visits`, 32 s from random notches, and 53 s
  for a whole day. 500 rooms took 49 s with `--visits`.

### For the owner to decide
1. **The round can have no safe stop before its last visit.** Set every Linden Court valve to notch
   3, and all flats are comfortable by 106 minutes. The advice opens 24 valves, for 76 minutes. With
   `--round`, the first 23 rows say "no". Rows 19 to 23 leave a flat cold, down to 15.2 °C.
   `--visits 20` says "No better setting was found in so few visits", though opening just the six D
   flats to notch 4 gives 95 minutes. The 500-room tower of test/large.py (25 floors, 10 risers) gets
   the same verdict for `--visits 50`, with 216 rooms cold. Must a visit always set a room to its
   final notches, in this order?
2. **One room that can't be helped decides for everyone.** Give Linden Court's Flat 0A 600 watts.
   `--visits 5` and `--visits 10` then say to leave the valves, with five flats cold. The usual five
   visits would warm the other four, and leave Flat 0A at the same 13.8 °C. The whole advice takes
   Flat 0A to 14.0 °C, and 14 flats wait longer, such as Flat 0C, from 50 minutes to 113. Should
   other rooms count when the slowest gains little or nothing?
3. **"Leave the valves as they are" can miss a setting that warms every room.** In the house below,
   take a pump of 150, watts of 1000, 2000, 2000 and notches 3, 3, 3. That's the verdict, with Top at
   13.4 °C. At 2, 2, 2 every room is comfortable by 171 minutes. Against all 27 settings, 74 of 600
   drawn houses of this kind missed the best, and 19 of those were told to leave the valves.
4. **The shorter advice can chill a room that the whole advice warms.** In the house below, take a
   pump of 100, watts of 2000, 2000, 1500 and notches 3, 3, 2. `--visits 1` takes Mid from 19.1 to
   15.5 °C, to bring Top from 9.0 to 12.2, and he may stop there. Mid isn't protected, since it just
   misses comfort today. Should there be a limit, or a warning?
5. **`--visits` alone doesn't warn of an unsafe stop on the way.** In 36 of the 1,000 buildings, some
   shorter advice went through a "no", and some of those leave a room cold. Only `--round` shows
   that, or gives the order. Should the verdict say when the visits have to be made together?

The house in 3 and 4, as in 3:

```json
{"name": "House", "pump": {"head_m": 2, "max_litres_per_hour": 150}, "valve_kv": [0.2, 0.5, 1.5],
 "pipes": [
  {"from": "boiler", "to": "a", "length_m": 8, "bore_mm": 12},
  {"from": "a", "to": "b", "length_m": 8, "bore_mm": 12},
  {"from": "b", "to": "c", "length_m": 8, "bore_mm": 12}],
 "rooms": [
  {"name": "Low", "floor": 0, "area_m2": 16, "radiators": [{"at": "a", "watts": 1000, "notch": 3}]},
  {"name": "Mid", "floor": 1, "area_m2": 16, "radiators": [{"at": "b", "watts": 2000, "notch": 3}]},
  {"name": "Top", "floor": 2, "area_m2": 16, "radiators": [{"at": "c", "watts": 2000, "notch": 3}]}]}
```
