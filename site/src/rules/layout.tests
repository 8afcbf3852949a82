import ./dive { Dive }

test "crabs are in the picture, and neighbors are just those that look it" (
  dive: Dive,
  number: u32,
) {
  shown = Puzzle(dive, number)
  floor = on_seafloor(shown)
  margin = floor.spacing / 2.0
  for id, place in floor.places {
    expect margin < place.x < width - margin and margin < place.y < height - margin
    for other in 0..id {
      steps = place.distance_to(floor.places[other]) / floor.spacing
      expect if shown.colony.are_neighbors(id, other) { 0.75 < steps < 1.2 } else { steps > 1.5 }
    }
  }
}
