import ./calm
import ./samples { degrees_apart, random_scene, random_wind }
import ./scene { Scene }
import ./scene_file { parse }

fn winds_of(scene: Scene, count: Int) -> List<Wind> {
  List.filled_by(count, frame => scene.wind_at(F64(frame) / F64(count)))
}

fn points_of(frame: Frame) -> List<Vector> {
  frame.coat.streaks.flat_map(spots => spots.map(spot => spot.point()))
}

test "no streak comes within half a spacing of another" (seed: u32) {
  for frame in comb(winds_of(random_scene(seed), 2), 15.0) {
    streaks = frame.coat.streaks.map(spots => spots.map(spot => spot.point()))
    for index, points in streaks {
      others = streaks[..index].flat_map(each => each)
      expect points.all(a => others.all(b => a.dot(b) < 7.499.to_radians().cos()))
    }
  }
}

test "a streak keeps off its own earlier turns, and ends only for a reason" (seed: u32) {
  spacing = [6.0, 12.0, 30.0][seed % 3]
  (wind, step) = (random_wind(seed), 1.5)
  frame = comb([wind], spacing)[0]
  (streaks, hairs) = (frame.coat.streaks.map(spots => spots.map(spot => spot.point())), frame.hairs)
  turn = (spacing / step).round().to_int_clamped(1, 100)
  for index, points in streaks {
    for at in turn + 1..points.size by 3 {
      expect not comes_within(points[..at - turn], points[at], spacing / 2.0 - 0.001)
    }

    others = streaks[..index].flat_map(each => each)
    for (line, sense) in [(points, 1.0), (points.reversed(), -1.0)] {
      end = line[line.size - 1]
      grown = if sense > 0.0 { points.size - 1 - hairs[index].root } else { hairs[index].root }
      heading = sphere.unit(wind.at(end)) * sense
      next = sphere.unit(end + heading * step.to_radians())
      is_crowded =
        comes_within(others + line[..max(line.size - turn, 0)], next, spacing / 2.0 + 0.4)
      is_bent = bends_ahead(wind, end, heading * step.to_radians())
      expect is_crowded or is_bent or grown == 8 * turn
    }
  }
}

// A bend is too tight if two directions within a step differ by 11.5 degrees. Then one of them
// differs by half that from the first. It may be off to one side, where two winds run together.
fn bends_ahead(wind: Wind, point: Vector, step: Vector) -> Bool {
  [-12.0, 0.0, 12.0].any(aside => [0.5, 1.0].any(share => {
    probe = sphere.unit(point + sphere.rotate(step, point, aside.to_radians()) * share)
    degrees_apart(wind.at(probe), wind.at(point)) > 5.7
  }))
}

fn comes_within(points: [Vector], target: Vector, degrees: F64) -> Bool {
  least = degrees.to_radians().cos()
  points.any(point => point.dot(target) > least)
}

// A streak can't follow the tight bends around a calm point, so there may be less there.
test "no patch is left bald" (seed: u32) {
  for frame in comb(winds_of(random_scene(seed), 2), 10.0) {
    (points, calms) = (points_of(frame), calm.find_calms(frame.wind))
    for probe in sphere.even_points(300) {
      is_sheltered = calms.any(each => degrees_apart(each.point, probe) < 20.0)
      limit = if is_sheltered { 20.0 } else { 14.0 }
      expect points.any(point => point.dot(probe) > limit.to_radians().cos())
    }
  }
}

test "the streaks are as long in all as lines one spacing apart would be" (seed: u32) {
  frame = comb([random_wind(seed)], 8.0)[0]
  length = F64(frame.coat.streaks.sum(spots => spots.size - 1)) * streak.step_length(8.0)
  covered = length * 8.0.to_radians() / 12.566
  expect 0.85 < covered < 1.25
}

test "in a steady wind the streaks stand still" {
  frames = comb(List.filled(3, random_wind(7)), 10.0)
  for frame in frames {
    expect frame.coat.streaks == frames[0].coat.streaks and frame.hairs == frames[0].hairs
    expect frame.hairs.all(hair => hair.vigor == 1.0)
  }
}

test "most hairs live on from frame to frame, over the end of the loop too, and the rest fade" {
  scene = parse("breeze at 0N 0E radius 180\nwhirl at 20N 0E radius 30\n50% at 20N 50E strength 2")
  frames = comb(winds_of(scene, 60), 12.0)
  for index, frame in frames {
    (previous, next) = (frames[(index + 59) % 60], frames[(index + 1) % 60])
    for neighbor in [previous, next] {
      lost = frame.hairs.filter(hair => not neighbor.hairs.any(other => other.id == hair.id))
      expect lost.size * 5 < frame.hairs.size
      expect lost.all(hair => hair.vigor == 0.25)
    }
  }
}
