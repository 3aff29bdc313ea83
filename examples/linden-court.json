{
  "name": "Linden Court",
  "morning": {"outside_c": -5, "start_c": 16, "comfortable_c": 20, "minutes": 180},
  "boiler": {"flow_c": 70, "power_kw": 70},
  "pump": {"head_m": 3, "max_litres_per_hour": 3600},
  "pipes": [
    {"from": "boiler", "to": "cellar west", "length_m": 6, "bore_mm": 40},
    {"from": "cellar west", "to": "cellar east", "length_m": 16, "bore_mm": 32},
    {"from": "cellar west", "to": "west 0", "length_m": 3, "bore_mm": 32},
    {"from": "west 0", "to": "west 1", "length_m": 3, "bore_mm": 25},
    {"from": "west 1", "to": "west 2", "length_m": 3, "bore_mm": 25},
    {"from": "west 2", "to": "west 3", "length_m": 3, "bore_mm": 20},
    {"from": "west 3", "to": "west 4", "length_m": 3, "bore_mm": 20},
    {"from": "west 4", "to": "west 5", "length_m": 3, "bore_mm": 16},
    {"from": "cellar east", "to": "east 0", "length_m": 3, "bore_mm": 32},
    {"from": "east 0", "to": "east 1", "length_m": 3, "bore_mm": 25},
    {"from": "east 1", "to": "east 2", "length_m": 3, "bore_mm": 25},
    {"from": "east 2", "to": "east 3", "length_m": 3, "bore_mm": 20},
    {"from": "east 3", "to": "east 4", "length_m": 3, "bore_mm": 20},
    {"from": "east 4", "to": "east 5", "length_m": 3, "bore_mm": 16}
  ],
  "rooms": [
    {"name": "Flat 0A", "floor": 0, "area_m2": 22, "radiators": [{"at": "west 0", "watts": 2200}]},
    {"name": "Flat 0B", "floor": 0, "area_m2": 16, "radiators": [{"at": "west 0", "watts": 1600}]},
    {"name": "Flat 0C", "floor": 0, "area_m2": 18, "radiators": [{"at": "east 0", "watts": 1800}]},
    {"name": "Flat 0D", "floor": 0, "area_m2": 24, "radiators": [{"at": "east 0", "watts": 2400}]},
    {"name": "Flat 1A", "floor": 1, "area_m2": 22, "radiators": [{"at": "west 1", "watts": 2200}]},
    {"name": "Flat 1B", "floor": 1, "area_m2": 16, "radiators": [{"at": "west 1", "watts": 1600}]},
    {"name": "Flat 1C", "floor": 1, "area_m2": 18, "radiators": [{"at": "east 1", "watts": 1800}]},
    {"name": "Flat 1D", "floor": 1, "area_m2": 24, "radiators": [{"at": "east 1", "watts": 2400}]},
    {"name": "Flat 2A", "floor": 2, "area_m2": 22, "radiators": [{"at": "west 2", "watts": 2200}]},
    {"name": "Flat 2B", "floor": 2, "area_m2": 16, "radiators": [{"at": "west 2", "watts": 1600}]},
    {"name": "Flat 2C", "floor": 2, "area_m2": 18, "radiators": [{"at": "east 2", "watts": 1800}]},
    {"name": "Flat 2D", "floor": 2, "area_m2": 24, "radiators": [{"at": "east 2", "watts": 2400}]},
    {"name": "Flat 3A", "floor": 3, "area_m2": 22, "radiators": [{"at": "west 3", "watts": 2200}]},
    {"name": "Flat 3B", "floor": 3, "area_m2": 16, "radiators": [{"at": "west 3", "watts": 1600}]},
    {"name": "Flat 3C", "floor": 3, "area_m2": 18, "radiators": [{"at": "east 3", "watts": 1800}]},
    {"name": "Flat 3D", "floor": 3, "area_m2": 24, "radiators": [{"at": "east 3", "watts": 2400}]},
    {"name": "Flat 4A", "floor": 4, "area_m2": 22, "radiators": [{"at": "west 4", "watts": 2200}]},
    {"name": "Flat 4B", "floor": 4, "area_m2": 16, "radiators": [{"at": "west 4", "watts": 1600}]},
    {"name": "Flat 4C", "floor": 4, "area_m2": 18, "radiators": [{"at": "east 4", "watts": 1800}]},
    {"name": "Flat 4D", "floor": 4, "area_m2": 24, "radiators": [{"at": "east 4", "watts": 2400}]},
    {"name": "Flat 5A", "floor": 5, "area_m2": 22, "radiators": [{"at": "west 5", "watts": 2200}]},
    {"name": "Flat 5B", "floor": 5, "area_m2": 16, "radiators": [{"at": "west 5", "watts": 1600}]},
    {"name": "Flat 5C", "floor": 5, "area_m2": 18, "radiators": [{"at": "east 5", "watts": 1800}]},
    {"name": "Flat 5D", "floor": 5, "area_m2": 24, "radiators": [{"at": "east 5", "watts": 2400}]}
  ]
}
