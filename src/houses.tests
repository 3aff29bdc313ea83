// Buildings that several of the tests of the whole command share, with the reports that they share.

// Its rooms start comfortable, and the attic's water takes longer than the morning lasts.
pub const alder_json = """
  \{"name": "Alder House", "pump": \{"head_m": 1, "max_litres_per_hour": 400},
  "morning": \{"start_c": 21, "minutes": 40}, "valve_kv": [1.5],
  "pipes": [
    \{"from": "boiler", "to": "a", "length_m": 8, "bore_mm": 16},
    \{"from": "a", "to": "b", "length_m": 150, "bore_mm": 40}],
  "rooms": [
    \{"name": "Hall", "floor": 0, "area_m2": 16, "radiators": [\{"at": "a", "watts": 1500}]},
    \{"name": "Attic", "floor": 1, "area_m2": 16, "radiators": [\{"at": "b", "watts": 1500}]}]}
  """

// The attic's valve is too tight today.
pub const mill_json = """
  \{"name": "Mill House", "pump": \{"head_m": 1, "max_litres_per_hour": 400},
  "valve_kv": [0.05, 0.2, 1.5],
  "pipes": [
    \{"from": "boiler", "to": "hall", "length_m": 8, "bore_mm": 16},
    \{"from": "hall", "to": "landing", "length_m": 3, "bore_mm": 16}],
  "rooms": [
    \{"name": "Kitchen", "floor": 0, "area_m2": 16, "radiators": [\{"at": "hall", "watts": 1500}]},
    \{"name": "Attic", "floor": 1, "area_m2": 16, "radiators": [
      \{"at": "landing", "watts": 1500, "notch": 1}]}]}
  """

// The same house with both valves fixed, so there's nothing to turn.
pub const seized_mill_json: Text = mill_json.replace(`"watts"`, `"fixed": true, "watts"`)

pub const seized_mill_report = """
  Mill House: -5 °C outside. Rooms start at 16 °C and are comfortable at 20 °C.

  Room     Floor  Comfortable after  °C at 180 min
  Kitchen      0  39 min             27.8
  Attic        1  only 11.8 °C       11.8

  Radiator  Notch      Litres an hour  Water arrives (min:s)
  Kitchen   3 (fixed)  246.9           0:23
  Attic     1 (fixed)  8.2             4:47

  Slowest room today: Attic, only 11.8 °C.
  Leave the valves as they are. No better setting was found.

  """

// The caretaker may stop after any of its three visits.
pub const fir_json = """
  \{"name": "Fir House", "pump": \{"head_m": 2, "max_litres_per_hour": 150},
  "valve_kv": [0.2, 0.5, 1.5],
  "pipes": [
    \{"from": "boiler", "to": "a", "length_m": 20, "bore_mm": 12},
    \{"from": "a", "to": "b", "length_m": 8, "bore_mm": 12},
    \{"from": "b", "to": "c", "length_m": 20, "bore_mm": 12}],
  "rooms": [
    \{"name": "Low", "floor": 0, "area_m2": 10, "radiators": [\{"at": "a", "watts": 1200}]},
    \{"name": "Mid", "floor": 1, "area_m2": 10, "radiators": [\{"at": "b", "watts": 1000}]},
    \{"name": "Top", "floor": 2, "area_m2": 16, "radiators": [
      \{"at": "c", "watts": 1280, "notch": 1}]}]}
  """

pub const fir_round = """
  Fir House: -5 °C outside. Rooms start at 16 °C and are comfortable at 20 °C.

  Room  Floor  Comfortable after           °C at 180 min
  Low       0  39 min → 67 min             29.1 → 25.2
  Mid       1  100 min → 117 min           22.3 → 21.6
  Top       2  only 6.2 °C → only 19.4 °C  6.2 → 19.4

  Radiator  Notch  Litres an hour  Water arrives (min:s)
  Low       3 → 1  82.7 → 33.1     1:09 → 1:14
  Mid       3 → 1  32.0 → 24.8     2:40 → 1:56
  Top       1 → 3  3.9 → 52.9      37:35 → 4:30

  Slowest room today: Top, only 6.2 °C.
  Slowest room once balanced: Top, only 19.4 °C.
  Recommended: tighten 2 valves and open 1 valve, as shown under Notch.

  Visit  Room  Notch  Slowest room then  May stop
      1  Low   3 → 1  Top, only 9.4 °C   yes
      2  Mid   3 → 1  Top, only 16.6 °C  yes
      3  Top   1 → 3  Top, only 19.4 °C  yes

  """

// Two of its rooms have two radiators, and one valve is fixed.
pub const hazel_json = """
  \{"name": "Hazel House", "pump": \{"head_m": 4, "max_litres_per_hour": 150},
  "valve_kv": [0.2, 1.5],
  "pipes": [
    \{"from": "boiler", "to": "a", "length_m": 8, "bore_mm": 16},
    \{"from": "a", "to": "b", "length_m": 3, "bore_mm": 10},
    \{"from": "b", "to": "c", "length_m": 8, "bore_mm": 12}],
  "rooms": [
    \{"name": "Low", "floor": 0, "area_m2": 16, "radiators": [
      \{"at": "a", "watts": 960}, \{"at": "a", "watts": 960}]},
    \{"name": "Mid", "floor": 1, "area_m2": 10, "radiators": [
      \{"at": "b", "watts": 400, "notch": 1, "fixed": true}, \{"at": "b", "watts": 400}]},
    \{"name": "Top", "floor": 2, "area_m2": 20, "radiators": [
      \{"at": "c", "watts": 2000, "notch": 1}]}]}
  """

// The first of its two visits leaves a room cold.
pub const larch_json = """
  \{"name": "Larch House", "pump": \{"head_m": 1, "max_litres_per_hour": 150},
  "valve_kv": [0.2, 0.5, 1.5],
  "pipes": [
    \{"from": "boiler", "to": "a", "length_m": 3, "bore_mm": 10},
    \{"from": "a", "to": "b", "length_m": 3, "bore_mm": 10},
    \{"from": "b", "to": "c", "length_m": 20, "bore_mm": 10}],
  "rooms": [
    \{"name": "Low", "floor": 0, "area_m2": 20, "radiators": [\{"at": "a", "watts": 2000}]},
    \{"name": "Mid", "floor": 1, "area_m2": 10, "radiators": [
      \{"at": "b", "watts": 800, "notch": 3}]},
    \{"name": "Top", "floor": 2, "area_m2": 16, "radiators": [\{"at": "c", "watts": 1600}]}]}
  """
