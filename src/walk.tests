import random
import ./models
import ./samples { Standoff, point_at, random_wind, whirl }
import ./sphere { Place }

fn ring_around(center: Vector, radius: F64) -> Ring {
  Ring { center: Place.of(center).compass(), radius: radius.to_radians() }
}

fn reading_of(wind: Wind, circle: Ring) -> Reading {
  calms = calm.find_calms(wind)
  read(circle, wind, calms, calms)
}

test "a ring counts nothing, a whirl, a saddle, both, or everything" {
  strength = each(1.0, -1.0, 1e-200)
  wind = Wind { gusts: [-40.0, 40.0].map(east => whirl(point_at(0.0, east), 30.0, strength)) }
  for (north, east, radius, count) in [
    (60.0, 0.0, 20.0, 0),
    (0.0, 40.0, 2.0, 1),
    (0.0, 0.0, 10.0, -1),
    (0.0, -20.0, 31.0, 0),
    (90.0, 0.0, 178.0, 2),
    (0.0, 180.0, 178.0, 3),
  ] {
    expect reading_of(wind, ring_around(point_at(north, east), radius)).count == :known(count)
  }
}

test "there's no count within a tenth of a degree of a calm point, but there are arrows" {
  wind = Wind { gusts: [whirl(point_at(0.0, 40.0))] }
  cases: List<(F64, Count)> = [
    (39.85, :known(0)),
    (39.9, :calm_on_ring),
    (40.0, :calm_on_ring),
    (40.1, :calm_on_ring),
    (40.15, :known(1)),
  ]
  for (radius, count) in cases {
    reading = reading_of(wind, ring_around(point_at(0.0, 0.0), radius))
    expect reading.count == count and 24 <= reading.arrows.size <= 28
  }
}

// Returns a ring of any size that has `point` this many degrees inside it.
fn ring_past(point: Vector, depth: F64, edit rng: random.Rng) -> Ring {
  radius = 5.0 + 170.0 * rng.float()
  ring_around(ring_around(point, radius - depth).walker_at(tau * rng.float()).point, radius)
}

test "there's no count beside a pair that's too close together to be listed" (seed: u32) {
  var rng = random.new(seed)
  standoff = Standoff.draw(edit rng, 0.03)
  circle = ring_past(standoff.calm, 0.16 * rng.float() - 0.08, edit rng)
  expect reading_of(standoff.scene().wind_at(0.0), circle).count is :calm_on_ring
}

test "a ring that misses the calm points has a slow walk's count, and arrows that show it" (
  seed: u32,
) {
  var rng = random.new(seed)
  wind = random_wind(seed)
  calms = calm.find_calms(wind)
  depth = [-0.12, 0.12][rng.below(2)] * 25.0.pow(rng.float())
  circle = ring_past(calms[rng.below(calms.size)].point, depth, edit rng)
  if calms.any(calm => circle.depth(calm.point).to_degrees().abs() < 0.115) { return }

  Reading { arrows, count, .. } = read(circle, wind, calms, calms)
  walked = models.count_by_walking(wind, circle.center.point, circle.radius)
  expect count == :known(walked)
  var total = 0.0
  for at, arrow in arrows {
    next = arrows[(at + 1) % arrows.size]
    on_dial = (next.place + next.bearing - arrow.place - arrow.bearing + pi).floor_mod(tau) - pi
    expect on_dial.abs() <= pi / 2.0 and (next.bearing - arrow.bearing).cos() >= 0.0
    total += on_dial
  }

  expect arrows.size >= 24 and (total / tau).round().to_int() == walked
}
