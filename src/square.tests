import random
import ./samples { Standoff, nearly_calm_ring, point_at, whirl }
import ./scene { Pose }

fn unrest_of(winds: [Wind], center: Vector, radius: F64) -> F64? {
  (try Square.around(center, radius, winds)).unrest(winds)
}

fn stays_quiet(winds: [Wind], center: Vector, radius: F64) -> Bool {
  unrest_of(winds, center, radius) is some(share) and share < steady_throughout
}

// Were some distance to fail, the squares along a calm point's path would be halved without end.
test "a square is quiet at any distance from a lone calm point" {
  wind = Wind { gusts: [whirl(point_at(0.0, 0.0), inflow: each(0.0, 30.0, 90.0))] }
  for step in 0..60 {
    center = point_at(0.03 * F64(step), 0.04 * F64(step))
    expect unrest_of([wind], center, 0.005) is some(share) and share < steady_at_once
  }
}

test "a nearly calm line needs no tiny squares" {
  ring = nearly_calm_ring()
  latitude = List
      .filled_by(3000, step => 85.0 - 0.01 * F64(step))
      .min_by(north => ring.share_at(point_at(north, 0.0)).length())
    else panic("there are some")
  for longitude in 0..360 by 10 {
    expect stays_quiet([ring], point_at(latitude, F64(longitude)), 0.01)
  }
}

test "a square that holds a pair is never quiet, nor one in which it comes and goes" (seed: u32) {
  var rng = random.new(seed)
  standoff = Standoff.draw(edit rng, 0.2)
  (paired, radius) = (standoff.scene().wind_at(0.0), 0.01 + 0.04 * rng.float())
  center = sphere.unit(
    standoff.calm + point_at(180.0 * rng.float() - 90.0, 360.0 * rng.float()) * (radius / 2.0)
  )
  weaker = Standoff {
    ..standoff,
    breeze: Pose { ..standoff.breeze, strength: standoff.breeze.strength * 0.99 },
  }.scene().wind_at(0.0)

  expect not stays_quiet([paired], center, radius)
  expect not stays_quiet([weaker, paired, weaker], center, radius)
}

test "nothing can be told where the gusts cancel" {
  center = point_at(10.0, 20.0)
  wind = Wind { gusts: [whirl(center), whirl(center, strength: -1.0)] }
  expect unrest_of([wind], point_at(0.0, 0.0), 0.05) is none
}
