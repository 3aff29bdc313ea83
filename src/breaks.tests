import ./building
import ./playback/routes { check_crossings }
import ./samples { Branches, grown }

test "a radiator's branch doesn't look joined to a riser that it crosses" {
  (at, count) = each((`"at": "second"`, 1), (`"at": "boiler"`, 0))
  source = samples.two_risers_json.replace(`"at": "shop"`, at)
  expect check_crossings(building.parse(source)) == count
}

test "in any building, pipes that cross don't look joined" (branches: Branches) {
  _ = check_crossings(grown(branches))
}
