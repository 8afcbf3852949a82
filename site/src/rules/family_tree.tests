import random
import ./dive { Dive }

test "each crab is below its model, in the picture, and clear of the others" (
  dive: Dive,
  seed: u32,
) {
  var rng = random.new(seed)
  crabs = dive.grow_colony(edit rng)
  tree = of(crabs)
  for id, place in tree.places {
    expect 100.0 < place.x < 980.0 and 100.0 < place.y < 700.0
    if crabs.model_of(id) is some(model) { expect tree.places[model].y < place.y }
    for other in 0..id {
      expect place.distance_to(tree.places[other]) >= 0.86 * tree.spacing
    }
  }
}
