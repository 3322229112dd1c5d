import random
import ./models { newton }
import ./samples {
  Standoff, degrees_apart, east_breeze, nearly_calm_ring, point_at, random_wind, whirl,
}

// A plain model: walks a circle in small steps, and adds up how far the wind turns. The circle is
// flattened onto the plane that touches the globe at its center.
fn turns_around(wind: Wind, center: Vector, radius: F64) -> Int {
  right = center.unit_perpendicular() else panic("a center has length 1")
  up = center.cross(right)
  steps = 4000
  bearings = List.filled_by(steps + 1, step => {
    angle = tau * F64(step) / F64(steps)
    velocity = wind.at(sphere.unit(center + (right * angle.cos() + up * angle.sin()) * radius))
    velocity.dot(up).atan2(velocity.dot(right))
  })

  var total = 0.0
  for step in 0..steps {
    total += (bearings[step + 1] - bearings[step] + pi).floor_mod(tau) - pi
  }

  (total / tau).round().to_int() else panic("the wind is finite")
}

fn has_knot(knots: [Knot], point: Vector, winding: Int) -> Bool {
  knots.any(knot => knot.winding == winding and degrees_apart(knot.point, point) < 0.01)
}

test "a lone whirl is calm at its center and opposite, wherever it is on the chart" {
  center = each(
    point_at(90.0, 0.0),
    point_at(0.0, 180.0),
    point_at(-33.0, 71.0),
    chart_axis.point,
    chart(1.0, pi / 2.0 - 1e-5).point,
    chart(0.0, 0.3).point,
    chart(pi, 0.0).point,
  )
  knots = find_knots(Wind { gusts: [whirl(center, radius: each(2.0, 40.0, 180.0))] })
  expect knots.size == 2
  expect has_knot(knots, center, 1) and has_knot(knots, center * -1.0, 1)
}

test "each knot is calm, and winds as the plain model says" (seed: u32) {
  wind = random_wind(seed)
  knots = find_knots(wind)
  for knot in knots {
    expect turns_around(wind, knot.point, resolution / 2.0) == knot.winding
  }
}

// Only a pair that's within `resolution` may go unreported, and a circle around it winds 0 times.
test "no calm point that Newton's method can find is missed" (seed: u32) {
  wind = random_wind(seed)
  knots = find_knots(wind)
  for start in sphere.even_points(150) {
    calm = newton(wind, start) else continue
    expect knots.any(knot => (knot.point - calm).length() < resolution)
      or turns_around(wind, calm, resolution * 1.5) == 0
  }
}

test "a newborn pair is found while it's still a fraction of a degree apart" {
  breeze = east_breeze(0.0, 0.0, radius: 180.0)
  var weak = 0.5, strong = 2.0
  for _ in 0..30 {
    strength = (weak + strong) / 2.0
    knots = find_knots(Wind { gusts: [breeze, whirl(point_at(0.0, 0.0), 20.0, strength)] })
    if knots.size == 2 { weak = strength } else { strong = strength }
  }

  pair = find_knots(Wind { gusts: [breeze, whirl(point_at(0.0, 0.0), 20.0, strong)] })
    .filter(knot => degrees_apart(knot.point, point_at(0.0, 0.0)) < 30.0)
  expect pair.map(knot => knot.winding).sorted() == [-1, 1]
  expect degrees_apart(pair[0].point, pair[1].point) < 0.2
}

test "a pair is found as soon as it can be told apart, however flat the wind is" (seed: u32) {
  var rng = random.new(seed)
  for parting in [0.15, 0.3, 0.6, 1.0, 2.0, 3.0] {
    standoff = Standoff.draw(edit rng, parting)
    knots = find_knots(standoff.scene().wind_at(0.0))
    pair = knots.filter(knot => degrees_apart(knot.point, standoff.calm) < 1.5 * parting)
    expect pair.map(knot => knot.winding).sorted() == [-1, 1]
    expect pair.any(knot => degrees_apart(knot.point, standoff.calm) < 0.01)
  }
}

// The inflow blows north across the whole equator, so no point on it stays calm.
test "a nearly calm equator isn't taken for a row of calm points" {
  radius = each(2.0, 40.0, 180.0)
  (north, south) = (point_at(90.0, 0.0), point_at(-90.0, 0.0))
  inflow = whirl(north, radius, strength: 1e-10, inflow: 90.0)
  knots = find_knots(Wind { gusts: [whirl(north, radius), whirl(south, radius), inflow] })
  expect knots.size == 2 and has_knot(knots, north, 1) and has_knot(knots, south, 1)
}

// The whirls blow along the equator on both sides, so it's calm where nothing blows across it.
test "a nearly calm equator has a calm point wherever the wind across it turns back" (seed: u32) {
  set_time_limit(120s)
  var rng = random.new(seed)
  (north, faintness) = (point_at(90.0, 0.0), 1e-4 * 1e-3.pow(rng.float()))
  faint = List.filled_by(1 + rng.below(6), _ => {
    center = point_at(40.0 * rng.float() - 20.0, 90.0 * rng.float())
    whirl(center, 5.0 + 60.0 * rng.float(), faintness * (rng.float() - 0.5), 90.0 * rng.float())
  })

  wind = Wind { gusts: faint + [whirl(north), whirl(north * -1.0)] }
  (knots, across) = (find_knots(wind), Wind { gusts: faint })
  turns = List
    .filled_by(3600, step => F64(step) / 10.0)
    .filter(east => across.at(point_at(0.0, east)).z * across.at(point_at(0.0, east + 0.1)).z < 0.0)
    .map(east => point_at(0.0, east + 0.05))
  if turns.any(a => turns.count(b => degrees_apart(a, b) < 1.0) > 1) { return }
  expect knots.size == turns.size + 2
  for turn in turns {
    expect knots.any(knot => degrees_apart(knot.point, turn) < 0.5)
  }
}

// The breeze blows into this ring on one side and out on the other, and along it in between.
test "a small, nearly calm ring has one pair" {
  knots = find_knots(nearly_calm_ring())
  on_ring = knots.filter(knot => knot.point.z.abs() < 0.999)
  expect knots.size == 4 and on_ring.map(knot => knot.winding).sorted() == [-1, 1]
}

test "winds that cancel everywhere leave the two calm points of the faintest breeze" {
  center = point_at(10.0, 20.0)
  breeze = east_breeze(0.0, 0.0, strength: 1e-8)
  knots = find_knots(Wind { gusts: [whirl(center), breeze, whirl(center, strength: -1.0)] })
  expect knots.size == 2
  expect has_knot(knots, point_at(0.0, 90.0), 1) and has_knot(knots, point_at(0.0, -90.0), 1)
}
