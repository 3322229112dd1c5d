import vectors { vec2 }
import ./samples { degrees_apart, east_breeze, point_at, random_wind }
import ./sphere { Compass }

fn comets_on_equator(beat: F64, strength: F64 = 1.0) -> List<Comet> {
  wind = Wind { gusts: [east_breeze(0.0, 30.0, 180.0, strength)] }
  points = List.filled_by(61, degrees => point_at(0.0, F64(degrees)))
  comets_along(points, Hair { id: 0, root: 0 }, wind, 4.0, beat)
}

fn head_of(comet: Comet) -> F64 {
  sphere.Place.of(comet.ribs[comet.ribs.size - 1].middle).longitude
}

test "comets run downwind, and faster in a stronger wind" {
  expect head_of(comets_on_equator(0.2)[0]) < head_of(comets_on_equator(0.3)[0])
  expect head_of(comets_on_equator(0.3, strength: 0.1)[0]) < head_of(comets_on_equator(0.3)[0])
}

test "a comet stays on its streak, and is widest near its head" {
  comet = comets_on_equator(0.3)[1]
  expect comet.ribs.all(rib => rib.middle.z == 0.0 and rib.middle.length().is_near(1.0, 1e-4))
  widest = comet.ribs.find_max_by(rib => rib.side.length()) else panic("a comet has ribs")
  expect widest > comet.ribs.size * 3 / 4
}

test "a whole beat later, the picture is the same" (seed: u32) {
  frame = comb.comb([random_wind(seed)], 20.0)[0]
  views = [View { eye: Compass.at(0.3, 0.0), center: vec2(0.0, 0.0), radius: 100.0 }]
  picture = draw(frame, 20.0, 0.25, views).text()
  expect picture == draw(frame, 20.0, 3.25, views).text()
  expect picture != draw(frame, 20.0, 0.75, views).text()
  expect not picture.contains("NaN")
}
