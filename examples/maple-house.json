{
  "name": "Maple House",
  "pump": {"head_m": 2, "max_litres_per_hour": 200},
  "valve_kv": [0.2, 1.5],
  "pipes": [
    {"from": "boiler", "to": "hall", "length_m": 8, "bore_mm": 16},
    {"from": "hall", "to": "landing", "length_m": 3, "bore_mm": 10}
  ],
  "rooms": [
    {"name": "Shop", "floor": 0, "area_m2": 16, "radiators": [{"at": "hall", "watts": 1600}]},
    {"name": "Office", "floor": 0, "area_m2": 16, "radiators": [{"at": "hall", "watts": 1600}]},
    {"name": "Top", "floor": 1, "area_m2": 10, "radiators": [{"at": "landing", "watts": 800}]}
  ]
}
