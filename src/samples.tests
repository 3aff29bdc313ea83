// Buildings that the tests share.
import ./building { Building }

// Three floors on one thin riser. The pipes are out of order on purpose.
pub const tower_json = """
  \{"name": "Tower", "pump": \{"head_m": 0.6, "max_litres_per_hour": 500},
  "pipes": [
    \{"from": "b", "to": "c", "length_m": 12, "bore_mm": 8},
    \{"from": "boiler", "to": "a", "length_m": 8, "bore_mm": 10},
    \{"from": "a", "to": "b", "length_m": 3, "bore_mm": 10}],
  "rooms": [
    \{"name": "Low", "floor": 0, "area_m2": 16, "radiators": [\{"at": "a", "watts": 1400}]},
    \{"name": "Mid", "floor": 1, "area_m2": 16, "radiators": [\{"at": "b", "watts": 1400}]},
    \{"name": "Top", "floor": 2, "area_m2": 16, "radiators": [\{"at": "c", "watts": 1400}]}]}
  """

pub fn tower() -> Building { building.parse(tower_json) }

// The tower, with a piece of its description replaced.
pub fn tower_with(piece: Str, replacement: Str) -> Building {
  require tower_json.contains(piece)

  building.parse(tower_json.replace(piece, replacement))
}
