import random
import ./models { kind_by_watching, newton }
import ./samples {
  degrees_apart, east_breeze, nearly_calm_ring, point_at, random_wind, whirl, wreath,
}
import ./scene_file { parse }
import ./sphere { Compass, Place }
import ./wind { Gust }

fn label_near(wind: Wind, point: Vector, degrees: F64 = 0.01) -> Text {
  calm = find_calms(wind).first_where(each => degrees_apart(each.point, point) < degrees)
  calm?.label() else "nothing"
}

test "a lone breeze blows from a source to a sink" {
  wind = Wind { gusts: [east_breeze(0.0, 0.0)] }
  expect label_near(wind, point_at(0.0, -90.0)) == "source +1"
  expect label_near(wind, point_at(0.0, 90.0)) == "sink +1"
}

test "a spiral is a whirl until it flows in or out faster than it turns" {
  center = point_at(each(90.0, 12.0), 40.0)
  strength = each(1.0, -1.0, 0.001)
  for (inflow, expected) in [
    (-90.0, "source +1"),
    (-46.0, "source +1"),
    (-45.001, "source +1"),
    (-45.0, "whirl +1"),
    (-44.0, "whirl +1"),
    (0.0, "whirl +1"),
    (44.0, "whirl +1"),
    (45.0, "whirl +1"),
    (45.001, "sink +1"),
    (46.0, "sink +1"),
    (90.0, "sink +1"),
  ] {
    expect label_near(Wind { gusts: [whirl(center, 30.0, strength, inflow)] }, center) == expected
  }
}

test "an inflow of 45 is a whirl anywhere, even if another spiral takes most of it away" (
  seed: u32,
) {
  var rng = random.new(seed)
  center = point_at(rng.float() * 180.0 - 90.0, rng.float() * 360.0)
  (radius, inflow) = (2.0 * 90.0.pow(rng.float()), [45.0, -45.0][rng.below(2)])
  for taken in [0.0, 0.9, 0.999] {
    gusts: List<Gust> = [whirl(center, radius, 1.0, inflow), whirl(center, radius, -taken, -inflow)]
    expect find_calms(Wind { gusts }).map(calm => calm.kind) == [Kind.whirl, Kind.whirl]
  }
}

test "each point is calm, and its kind is what the air around it is seen to do" (seed: u32) {
  wind = random_wind(seed)
  for calm in find_calms(wind) {
    center = newton(wind, calm.point) else panic("there's no calm point near this one")
    expect degrees_apart(center, calm.point) < 0.001
    if kind_by_watching(wind, center) is some(name) { expect calm.kind.name == name }
  }
}

test "watching the air tells each kind from the others" {
  center = point_at(0.0, 0.0)
  for (inflow, name) in [(-90.0, "source"), (-50.0, "source"), (40.0, "whirl"), (50.0, "sink")] {
    expect kind_by_watching(Wind { gusts: [whirl(center, inflow: inflow)] }, center) == name
  }

  twins = Wind { gusts: [whirl(point_at(0.0, -30.0), 20.0), whirl(point_at(0.0, 30.0), 20.0)] }
  expect kind_by_watching(twins, center) == "saddle"
}

test "two whirls that turn the same way have a saddle between them" {
  wind = Wind { gusts: [whirl(point_at(0.0, -30.0), 20.0), whirl(point_at(0.0, 30.0), 20.0)] }
  expect label_near(wind, point_at(0.0, 0.0)) == "saddle -1"
  expect label_near(wind, point_at(0.0, 30.0), degrees: 2.0) == "whirl +1"
}

test "whirls with no inflow make no source or sink, even on a nearly calm ring" {
  expect find_calms(nearly_calm_ring()).map(calm => calm.kind.name).sorted()
    == ["saddle", "whirl", "whirl", "whirl"]
}

fn random_compass(edit rng: random.Rng) -> Compass {
  Place { latitude: rng.float() * 180.0 - 90.0, longitude: rng.float() * 360.0 }.compass()
}

// The whirls cancel along a circle, and the breeze blows straight along it. No air crosses it.
test "where no air goes round there's no whirl, however nearly the gusts cancel" (seed: u32) {
  set_time_limit(120s)
  var rng = random.new(seed)
  Compass { point, east, north } = random_compass(edit rng)
  (radius, strength) = (20.0 + 160.0 * rng.float(), 1e-5.pow(rng.float()))
  breeze = Gust.breeze(point, (90.0 + 90.0 * rng.float()).to_radians(), strength, east)
  wind = Wind { gusts: [whirl(north, radius), whirl(north * -1.0, radius), breeze] }
  expect label_near(wind, east * -1.0, degrees: 0.1) == "source +1"
  expect label_near(wind, east, degrees: 0.1) == "sink +1"
}

test "where no air flows in or out there's no source or sink, however nearly they cancel" (
  seed: u32,
) {
  set_time_limit(120s)
  var rng = random.new(seed)
  (axis, aside) = (random_compass(edit rng).point, random_compass(edit rng).point)
  faint = whirl(aside, 180.0, 1e-10.pow(rng.float()))
  wind = Wind { gusts: [whirl(axis, 10.0), whirl(axis, 90.0, strength: -0.5), faint] }
  expect find_calms(wind).all(calm => calm.kind is :whirl | :saddle)
}

// Looks can be as close as 1e-8 of the loop, so any blur in the change would show as a flicker.
test "a spiral that tightens changes its kind sharply, and alike wherever it is" (seed: u32) {
  set_time_limit(120s)
  var rng = random.new(seed), loose = 20.0, tight = 70.0
  (here, push) = (random_compass(edit rng), 0.1 + 0.3 * rng.float())
  while tight - loose > 1e-10 {
    inflow = (loose + tight) / 2.0
    if spiral_label(here, push, inflow) == "whirl +1" { loose = inflow } else { tight = inflow }
  }

  for place in [here, random_compass(edit rng)] {
    for power in 1..=9 {
      expect spiral_label(place, push, loose - 0.1.powi(power)) == "whirl +1"
      expect spiral_label(place, push, tight + 0.1.powi(power)) == "sink +1"
    }
  }
}

// The breeze pushes the calm point off the whirl's center.
fn spiral_label(place: Compass, push: F64, inflow: F64) -> Text {
  breeze = Gust.breeze(place.point, 1.0, push, place.east)
  wind = Wind { gusts: [whirl(place.point, inflow: inflow), breeze] }
  label_near(wind, place.point, degrees: 10.0)
}

// The first two cancel along a circle, and the third blows across that everywhere.
test "a dipole is a source and a sink in one place" {
  across = east_breeze(0.0, -90.0, strength: 1e-9)
  wind = Wind { gusts: [east_breeze(0.0, 0.0, 40.0), east_breeze(0.0, 180.0, 40.0), across] }
  calms = find_calms(wind)
  expect calms.map(calm => calm.label()) == ["source +1", "sink +1"]
  expect calms.all(calm => degrees_apart(calm.point, point_at(0.0, 90.0)) < 0.1)
}

test "a very flat calm point is a few saddles, close together" {
  count = each(6, 12, 24)
  calms = find_calms(parse(wreath("whirl", count).join("\n")).wind_at(0.0))
  saddles = calms.filter(calm => calm.kind is :saddle)
  expect saddles.size == count - 2 and calms.size == 2 * count - 2
  expect saddles.all(calm => calm.point.z.abs() > 0.95)
}

test "the labels don't depend on how faint the wind is" {
  center = point_at(30.0, 0.0)
  wind = Wind { gusts: [whirl(center, 2.0, strength: each(1e-6, 1e-12, 1e-250), inflow: 60.0)] }
  expect label_near(wind, center) == "sink +1"
  expect label_near(wind, center * -1.0) == "source +1"
}

// Both breezes blow along the whirl's axis, and they cancel along a circle through its two ends.
// So they bring neither speed nor slope to those, however much they bring to the places around.
test "gusts that add nothing at a whirl's center or opposite it change neither label" (seed: u32) {
  set_time_limit(120s)
  var rng = random.new(seed)
  compass = Place { latitude: rng.float() * 180.0 - 90.0, longitude: rng.float() * 360.0 }.compass()
  center = compass.point
  breezes = [1.0, -1.0].map(sense => {
    place = sphere.rotate(compass.east, center, (rng.float() * 360.0).to_radians())
    radius = (20.0 + 160.0 * rng.float()).to_radians()
    speed =
      Wind { gusts: [Gust.breeze(place, radius, 1.0, center)] }.at(place.cross(center)).length()
    Gust.breeze(place, radius, sense / speed, center)
  })

  inflow = [0.0, 30.0, -40.0, 50.0, -60.0][rng.below(5)]
  faint = whirl(center, 180.0, 1e-8.pow(rng.float()), inflow)
  for point in [center, center * -1.0] {
    expect label_near(Wind { gusts: breezes + [faint] }, point)
      == label_near(Wind { gusts: [faint] }, point)
  }
}

test "spirals that all but cancel each other still get the right labels" {
  beside = point_at(10.0, each(1e-5, 1e-8, 1e-9))
  for (inflow, kinds) in [(44.0, [Kind.whirl, Kind.whirl]), (46.0, [Kind.sink, Kind.source])] {
    first = whirl(point_at(10.0, 0.0), 40.0, 1.0, inflow)
    calms = find_calms(Wind { gusts: [first, whirl(beside, 40.0, -1.0, -inflow)] })
    expect calms.map(calm => calm.kind) == kinds
  }
}
