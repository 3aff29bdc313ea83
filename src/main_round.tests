// The whole command, with --round.
import server/scenarios
import ./houses {
  fir_json, fir_round, hazel_json, larch_json, seized_mill_json, seized_mill_report,
}
import ./main { expect_round }
import ./samples { maple_json }

test "the round takes the best visit first" with scenarios { _ = expect_round(fir_json, fir_round) }

test "a visit lists all of its room's notches" with scenarios {
  _ = expect_round(hazel_json, """
    Hazel House: -5 °C outside. Rooms start at 16 °C and are comfortable at 20 °C.

    Room  Floor  Comfortable after       °C at 180 min
    Low       0  37 min → 58 min         29.5 → 26.4
    Mid       1  only 17.9 °C → 105 min  17.9 → 21.9
    Top       2  only 6.5 °C → 105 min   6.5 → 22.2

    Radiator         Notch      Litres an hour  Water arrives (min:s)
    Low, radiator 1  2 → 1      60.2 → 28.9     0:40 → 0:41
    Low, radiator 2  2 → 1      60.2 → 28.9     0:40 → 0:41
    Mid, radiator 1  1 (fixed)  2.9 → 16.6      1:12 → 0:51
    Mid, radiator 2  2 → 1      21.7 → 16.6     1:12 → 0:51
    Top              1 → 2      2.8 → 53.0      20:44 → 1:53

    Slowest room today: Top, only 6.5 °C.
    Slowest room once balanced: Mid, 105 min.
    Recommended: tighten 3 valves and open 1 valve, as shown under Notch.

    Visit  Room  Notch             Slowest room then  May stop
        1  Low   2 → 1, 2 → 1      Top, only 10.5 °C  yes
        2  Top   1 → 2             Top, only 17.2 °C  yes
        3  Mid   1 (fixed), 2 → 1  Mid, 105 min       yes

    """)
}

test "he may not stop while a room is left cold" with scenarios {
  _ = expect_round(larch_json, """
    Larch House: -5 °C outside. Rooms start at 16 °C and are comfortable at 20 °C.

    Room  Floor  Comfortable after      °C at 180 min
    Low       0  59 min → 147 min       25.5 → 20.7
    Mid       1  108 min → 115 min      21.7 → 21.5
    Top       2  only 7.7 °C → 151 min  7.7 → 20.5

    Radiator  Notch  Litres an hour  Water arrives (min:s)
    Low       3 → 1  85.1 → 34.8     0:07 → 0:09
    Mid       3 → 1  32.3 → 29.1     0:30 → 0:22
    Top       3      6.0 → 40.4      16:16 → 2:42

    Slowest room today: Top, only 7.7 °C.
    Slowest room once balanced: Top, 151 min.
    Recommended: tighten 2 valves, as shown under Notch.

    Visit  Room  Notch  Slowest room then  May stop
        1  Mid   3 → 1  Top, only 12.9 °C  no, Mid is left cold
        2  Low   3 → 1  Top, 151 min       yes

    """)
}

test "he may not stop while the morning is worse than today's" with scenarios {
  _ = expect_round(maple_json, """
    Maple House: -5 °C outside. Rooms start at 16 °C and are comfortable at 20 °C.

    Room    Floor  Comfortable after  °C at 180 min
    Shop        0  56 min → 74 min    25.9 → 24.1
    Office      0  56 min → 74 min    25.9 → 24.1
    Top         1  107 min → 80 min   21.8 → 23.1

    Radiator  Notch  Litres an hour  Water arrives (min:s)
    Shop      2 → 1  77.8 → 52.1     0:31 → 0:38
    Office    2 → 1  77.8 → 52.1     0:31 → 0:38
    Top       2 → 1  34.0 → 50.2     0:56 → 0:55

    Slowest room today: Top, 107 min.
    Slowest room once balanced: Top, 80 min.
    Recommended: tighten 3 valves, as shown under Notch.

    Visit  Room    Notch  Slowest room then     May stop
        1  Office  2 → 1  Office, only 16.8 °C  no, Office is left cold
        2  Shop    2 → 1  Shop, 115 min         no, worse than today
        3  Top     2 → 1  Top, 80 min           yes

    """)
}

test "with nothing to turn, there's no round" with scenarios {
  _ = expect_round(seized_mill_json, seized_mill_report)
}
