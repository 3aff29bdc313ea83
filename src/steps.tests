import ./samples

test "opening the slowest room's valves gains on what tightening alone finds" {
  block = samples.linden_court()
  var advice = Advice.new(Trial.new(block, block.notches))
  tighten_in_steps(edit advice, block, advice.today.outcomes, :slowest_rooms)
  expect advice.balanced?.worst() == :comfortable(79)
  open_in_steps(edit advice, block, :widest_notch)
  expect advice.balanced?.worst() == :comfortable(76)
}

test "a step that spares the slowest room spares all its radiators, however greedy" {
  // The bath is now too big to warm, though its second radiator takes the most water for its size.
  block = building.parse(samples.mews_json.replace(`"area_m2": 6`, `"area_m2": 60`))
  today = Trial.new(block, block.notches)
  expect block.rooms[outcome.slowest(today.outcomes)].name == "Bath"
  chosen = Spared.all.map(spared => {
    greediest(block, today, List.filled(6, false), spared).map(r => block.radiators[r].name)
  })

  expect chosen == [["Study"], ["Bath, radiator 2"]]
}
