import random
import ./samples { point_at }

fn random_spot(edit rng: random.Rng) -> Spot {
  Spot.of(point_at(rng.float() * 180.0 - 90.0, rng.float() * 360.0))
}

test "a spot is clear exactly when a look at every streak says so" (seed: u32) {
  var rng = random.new(seed), coat = Coat.new(20_000 + rng.below(100_000))
  for _ in 0..200 {
    spot = random_spot(edit rng)
    distance = 1 + rng.below(3 * coat.gap)
    is_crowded = coat.streaks.any(streak => streak.any(other => spot.is_near(other, distance)))
    expect coat.is_clear(spot, distance) == not is_crowded
    if coat.is_clear(spot, coat.gap) { coat.add([spot]) }
  }
}

test "a point survives as a spot, even at a pole" {
  point = point_at(each(90.0, -90.0, 0.0, 35.26), each(0.0, 45.0, 180.0))
  expect (Spot.of(point).point() - point).length() < 1e-6
}
