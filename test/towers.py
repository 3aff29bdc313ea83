"""The large buildings that the scripts share."""


def tower(floors, risers, minutes=180):
    """Each riser feeds two rooms on each floor."""
    pipes, rooms = [], []
    for riser in range(risers):
        below = f"cellar {riser}"
        feed = f"cellar {riser - 1}" if riser else "boiler"
        pipes.append({"from": feed, "to": below, "length_m": 9, "bore_mm": 40 * (risers - riser) ** 0.5})
        for floor in range(floors):
            here = f"{riser}/{floor}"
            pipes.append({"from": below, "to": here, "length_m": 3, "bore_mm": 14 * (floors - floor) ** 0.35})
            below = here
            for side, area in (("A", 16), ("B", 24)):
                radiators = [{"at": here, "watts": 100 * area}]
                rooms.append({"name": here + side, "floor": floor, "area_m2": area, "radiators": radiators})

    pump = {"head_m": 8, "max_litres_per_hour": 200 * len(rooms)}
    return {"name": "Large", "morning": {"minutes": minutes}, "pump": pump, "pipes": pipes, "rooms": rooms}
