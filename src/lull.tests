import random
import ./samples { calm_circle, calm_everywhere, point_at, random_wind, whirl, wreath }
import ./scene_file { parse }

fn clarity_of(lines: [Text]) -> Clarity { clarity(parse(lines.join("\n")).wind_at(0.0)) }

test "a calm circle of any size is found" (seed: u32) {
  var rng = random.new(seed)
  expect clarity_of(calm_circle(edit rng)) == :calm_line
}

test "a faint breeze is enough to break a calm" (seed: u32) {
  var rng = random.new(seed)
  gusts = if seed % 2 == 0 { calm_circle(edit rng) } else { calm_everywhere(edit rng) }
  expect clarity_of(gusts + ["breeze at 12.3N 45.6W toward 78 radius 180 strength 1e-5"]) == :clear
}

test "gusts that cancel everywhere leave no wind" (seed: u32) {
  var rng = random.new(seed)
  expect clarity_of(calm_everywhere(edit rng)) == :no_wind
}

test "gusts that are placed at random don't cancel" (seed: u32) {
  expect clarity(random_wind(seed)) == :clear
}

test "a wind that's only weak or far away is clear" {
  shape = each("whirl", "breeze")
  faint = "{shape} at 30N 0E radius {each(2, 180)} strength {each("1", "1e-12", "1e-250")}"
  expect clarity_of([faint, "50% strength 1"]) == :clear
}

test "calm lines that cross are found" {
  expect clarity_of(wreath("breeze toward N", each(4, 6, 12))) == :calm_line
}

// The strengths are chosen so that both the wind and its slope are 0 on one parallel.
test "a line is found even if the wind blows the same way on both sides" {
  north = point_at(90.0, 0.0)
  radii = [20.0, 50.0, 120.0]
  speeds = [50.0, 50.001, 49.999].map(latitude => {
    own = radii.map(radius => Wind { gusts: [whirl(north, radius)] }.at(point_at(latitude, 0.0)).y)
    vec3(own[0], own[1], own[2])
  })

  strengths = sphere.unit(speeds[0].cross(speeds[1] - speeds[2]))
  gusts = List.filled_by(3, index => whirl(north, radii[index], strengths.component(index)))
  expect clarity(Wind { gusts }) == :calm_line
}

test "a very flat calm point isn't a line" {
  gust = "whirl radius {each(10, 40, 90)}"
  expect clarity_of(wreath(gust, each(4, 6, 8))) == :clear
  expect clarity_of(wreath(gust, each(12, 18, 24))) == :blurred
}
