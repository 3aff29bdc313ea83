# Heat Climbs the Building

Shows residents why the top floor warms last. From a description of a building's heating, it solves
how the pump's flow divides, follows the hot water through a cold morning, and tightens the
greediest radiators' valves in steps. It prints the notches that it recommends, and saves an
animated SVG of both mornings, with the minute that each room gets comfortable.

    stet build
    tmp/main examples/linden-court.json tmp/morning.svg

Open the SVG in a browser. A viewer that can't animate shows the end of the morning. The report
lists each room and radiator as `today → balanced`, and ends:

    Slowest room today: Flat 5D, only 16.1 °C.
    Slowest room once balanced: Flat 0D, 76 min.
    Recommended: tighten 22 valves, as shown under Notch.

Those 24 rooms take under a second, 240 take about 7 seconds, and 1,000 about a minute. The exit
code is 1 for a mistake in the description, and 2 for a wrong command or a file that can't be used.

## Describing a building

```json
{
  "name": "Mill House",
  "pump": {"head_m": 1, "max_litres_per_hour": 400},
  "pipes": [
    {"from": "boiler", "to": "hall", "length_m": 8, "bore_mm": 16},
    {"from": "hall", "to": "landing", "length_m": 10, "bore_mm": 10}
  ],
  "rooms": [
    {"name": "Kitchen", "floor": 0, "area_m2": 16, "radiators": [{"at": "hall", "watts": 1500}]},
    {"name": "Attic", "floor": 1, "area_m2": 16, "radiators": [{"at": "landing", "watts": 1500}]}
  ]
}
```

Pipes branch out from `boiler`, to junctions that you name. List only the supply pipes, since each
is taken to have a return pipe of the same size beside it. A radiator sits right at its junction, so
give a long branch a pipe of its own. `watts` is a radiator's rated output at 50 degrees above the
room. `head_m` is the pump's head at no flow, and `max_litres_per_hour` is its flow at no head.

These fields are optional:

| In | Field | Meaning | Default |
|-|-|-|-|
| `morning` | `outside_c` | the air outside | -5 |
| `morning` | `start_c` | the rooms and the water when the heating starts | 16 |
| `morning` | `comfortable_c` | the temperature that rooms should reach | 20 |
| `morning` | `minutes` | how long to run, up to a day | 180 |
| `boiler` | `flow_c` | the temperature that it heats water to | 70 |
| `boiler` | `power_kw` | the most heat that it can give | no limit |
| the top level | `valve_kv` | the valves' kv at each notch, from notch 1 up, as on their data sheet | `[0.05, 0.09, 0.14, 0.22, 0.34, 0.55, 0.9, 1.5]` |
| a pipe | `loss_w_per_m_k` | the heat that it loses | 0.3 |
| a room | `height_m` | its ceiling | 2.5 |
| a room | `loss_w_per_k` | the heat that it loses to the outside | 0.7 for each m³ |
| a radiator | `litres` | the water that it holds | 6 for each kW |
| a radiator | `notch` | where its valve stands today | fully open |

The model is meant to explain, and hasn't been compared with a real building. It has one friction
factor for all pipes, and leaves out buoyancy, thermostats, sunshine and heat between rooms.

## What's proved

- The flow that enters each junction exactly equals the flow that leaves by its pipes and radiators.
- At no minute before its water's arrival time is any part of a radiator warmer than it started.
  That time is the sum of the times for the pipes on the way. Each pipe's own time is only tested.
- Every suggested setting is a whole notch that the valve has, and none is wider than today's.
- With recommended settings, every room's result is better than the slowest room's is today, and no
  room that gets comfortable today is left cold.
- Given a room's temperature at each minute, its result is the first minute from which it stays
  comfortable, if there is one. Passing each room its own temperatures is only tested.

## What's only tested

- The physics: the pressures around each loop, the mixing of the returning water and the balance of
  heat.
- That the search finds an improvement, and ends. It doesn't try every setting, so it can miss the
  best.
- Reading the description, and all that the report and the picture show.

Indexes, overflow and the range of each temperature are checked at run time.
