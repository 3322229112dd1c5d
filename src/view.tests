import ./samples { point_at }

const near: View = View { eye: Compass.at(0.0, 0.0), center: vec2(100.0, 100.0), radius: 100.0 }

test "north is up and east is to the right, from both sides" {
  far = near.from_behind(vec2(300.0, 100.0))
  expect rounded(near.project(point_at(30.0, 0.0))) == vec2(100.0, 50.0)
  expect rounded(near.project(point_at(0.0, 30.0))) == vec2(150.0, 100.0)
  expect rounded(far.project(point_at(30.0, 180.0))) == vec2(300.0, 50.0)
  expect rounded(far.project(point_at(0.0, 210.0))) == vec2(350.0, 100.0)
  for point in sphere.even_points(100) { expect near.shows(point) != far.shows(point) }
}

test "a line breaks where it goes behind the globe" {
  longitudes = [0.0, 10.0, 30.0, 120.0, 240.0, 330.0, 360.0]
  expect near.line(longitudes.map(east => point_at(0.0, east))) == "M100 100l50 0M50 100l50 0"
}

test "a path keeps its corners, and a place where it doubles back" {
  expect path_through([vec2(0.0, 0.0), vec2(1.0, 0.0), vec2(2.04, 0.0), vec2(2.0, -3.26)])
    == "M0 0l2 0 0 -3.3"
  expect path_through([vec2(0.0, 0.0), vec2(5.0, 0.0), vec2(1.0, 0.0)]) == "M0 0l5 0 -4 0"
}

test "a ribbon is outlined down one side and up the other" {
  side = point_at(90.0, 0.0) * 0.02
  ribs = [Rib { middle: point_at(0.0, 0.0), side }, Rib { middle: point_at(0.0, 30.0), side }]
  expect near.ribbon(ribs) == "M100 98l50 0 0 4 -50 0"
}
