import ./samples { degrees_apart, east_breeze, point_at, whirl }

fn label_near(wind: Wind, point: Vector, degrees: F64 = 0.01) -> Text {
  calm = find_calms(wind).first_where(each => degrees_apart(each.point, point) < degrees)
  calm?.label() else "nothing"
}

test "a lone breeze blows from a source to a sink" {
  wind = Wind { gusts: [east_breeze(0.0, 0.0)] }
  expect label_near(wind, point_at(0.0, -90.0)) == "source +1"
  expect label_near(wind, point_at(0.0, 90.0)) == "sink +1"
}

test "a spiral is a whirl until it flows in or out faster than it turns" {
  center = point_at(each(90.0, 12.0), 40.0)
  strength = each(1.0, -1.0, 0.001)
  for (inflow, expected) in [
    (-90.0, "source +1"),
    (-46.0, "source +1"),
    (-44.0, "whirl +1"),
    (0.0, "whirl +1"),
    (44.0, "whirl +1"),
    (46.0, "sink +1"),
    (90.0, "sink +1"),
  ] {
    expect label_near(Wind { gusts: [whirl(center, 30.0, strength, inflow)] }, center) == expected
  }
}

test "two whirls that turn the same way have a saddle between them" {
  wind = Wind { gusts: [whirl(point_at(0.0, -30.0), 20.0), whirl(point_at(0.0, 30.0), 20.0)] }
  expect label_near(wind, point_at(0.0, 0.0)) == "saddle -1"
  expect label_near(wind, point_at(0.0, 30.0), degrees: 2.0) == "whirl +1"
}

test "whirls with no inflow make no source or sink, even on a calm ring" {
  north = point_at(90.0, 0.0)
  wind = Wind { gusts: [whirl(north, 10.0), whirl(north, 90.0, strength: -0.5)] }
  expect find_calms(wind).map(calm => calm.kind.name).sorted()
    == ["saddle", "whirl", "whirl", "whirl"]
}

test "a dipole is a source and a sink in one place" {
  wind = Wind { gusts: [east_breeze(0.0, 0.0, 40.0), east_breeze(0.0, 180.0, 40.0)] }
  calms = find_calms(wind)
  expect calms.map(calm => calm.label()) == ["source +1", "sink +1"]
  expect calms.all(calm => degrees_apart(calm.point, point_at(0.0, 90.0)) < 0.1)
}
