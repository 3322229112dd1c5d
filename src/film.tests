import random
import ./brief
import ./calm { Calm, Kind }
import ./ledger { Tracked }
import ./picture { Picture }
import ./samples { degrees_apart, passing_storm }
import ./scene_file { parse }

fn settings_for(frame_count: Int, turns: Int = 1) -> Settings {
  Settings {
    frame_count,
    seconds: 12.0,
    spacing: 25.0,
    facing: Place { latitude: 20.0, longitude: 10.0 },
    turns,
  }
}

fn film_of(text: Str, frame_count: Int, min_life: brief.Percent = 0.0) -> Film {
  scene = parse(text)
  var followed = story.follow(scene, frame_count)
  brief.leave_out(edit followed, min_life)
  Film(scene.title, followed, settings_for(frame_count))
}

test "the globe and the comets end the loop where they began" {
  settings = settings_for(each(1, 7, 180), turns: each(-2, 0, 1, Int.max_value()))
  expect degrees_apart(settings.views_at(1.0)[0].eye.point, settings.facing.point()) < 1e-9
  expect settings.beats() >= 1.0 and settings.beats().floor() == settings.beats()
}

test "the globe turns east, so the near side moves to the right" {
  settings = settings_for(10)
  near = settings.views_at(0.05)[0]
  expect near.project(settings.facing.point()).x > near.center.x
}

test "a title can't break the file" {
  film = film_of("title <b> & \u{1} more\nwhirl at 0N 0E", 1)
  svg = film.document(film.draw(0))
  expect svg.contains("&lt;b&gt; &amp; ") and not svg.contains("\u{1}")
}

test "in every frame, the labels that are drawn add up to two, as the tally says" {
  film = film_of(passing_storm, 4)
  for index in 0..4 {
    svg = film.draw(index).text()
    expect svg.count(" +1</text>") - svg.count(" −1</text>") == 2
    for label in [">#1 source +1<", ">#2 sink +1<"] { expect svg.count(label) == 1 }
    storm = if index == 0 { 0 } else { 1 }
    for label in [
      ">#3 whirl +1<",
      ">#4 saddle −1<",
      ">1 whirl + 1 source + 1 sink − 1 saddle = 2<",
    ] {
      expect svg.count(label) == storm
    }
  }
}

test "however calm points crowd together, anywhere on the rim, each label is in view" (seed: u32) {
  var rng = random.new(seed)
  views = settings_for(1).views_at(0.0)
  eye = views[0].eye
  for degrees in 0..360 by 5 {
    middle = sphere.rotate(eye.east, eye.point, F64(degrees).to_radians())
    points = List.filled_by(1 + rng.below(8), _ => {
      offset = vectors.vec3(rng.float() - 0.5, rng.float() - 0.5, rng.float() - 0.5) * 0.4
      calm = Calm { point: sphere.unit(middle + offset), kind: Kind.all[rng.below(4)] }
      Tracked { id: 10.pow(rng.below(6)), calm }
    })

    Picture { svg: marks.draw(points, views, label_room).text(), eye }.expect_labels_in_view()
  }
}

test "a long title is set smaller, so that it fits" {
  expect film_of("title Short\nwhirl at 0N 0E", 1).document("").contains("font-size=\"27\"")
  expect film_of("title {"Long ".repeat(30)}\nwhirl at 0N 0E", 1)
    .document("")
    .contains("font-size=\"14\"")
}

test "a frame with no wind has the streaks of the wind just after it" {
  film = film_of("whirl at 30N 0E strength 0\n50% strength 1", 4)
  for spots in film.frames[0].coat.streaks {
    distances = spots.map(spot => degrees_apart(spot.point(), point_at(30, 0)))
    expect distances.all(distance => distance.is_near(distances[0], 0.01))
  }

  expect film.frames[0].coat.streaks.size == film.frames[1].coat.streaks.size
}

test "a ring adds to a frame, and changes nothing that's there without it" {
  plain = film_of(passing_storm, 3)
  ringed = film_of("ring at 0N 0E radius 9\n19.2% radius 12\n19.21% at 30N 0E\n{passing_storm}", 3)
  expect ringed.story.events == plain.story.events
  for index in 0..3 {
    census = ringed.story.censuses[index]
    added = ringed.draw_ring(index, ringed.settings.views_at(census.time)).text()
    expect added.contains("class='ring'") and added.contains("class='dial'")
    expect ringed.draw(index).text().replace(added, "") == plain.draw(index).text()
  }
}

// The first storm's pair lives for 17% of the loop, and its last ripple is gone by frame 8. The
// second's lives for 29%.
const two_storms = """
  whirl at 90N 0E radius 120
  whirl at 30N 40W radius 25 strength 0
    15% strength -2
    30% strength 0
    40% strength 0
    65% strength -2
    90% strength 0
  """

test "a pair that's left out isn't drawn or counted, and the rest is as it was" {
  set_time_limit(120s)
  (whole, cut) = (film_of(two_storms, 24), film_of(two_storms, 24, min_life: 20.0))
  for part in [">#3 whirl", "saddle symbol", "saddle trail", "whirl ripple", "saddle ripple"] {
    expect any index in 0..8 { whole.draw(index).text().contains(part) }
  }

  for index in 0..24 {
    (before, after) = (whole.draw(index).text(), cut.draw(index).text())
    staying = whole.story.censuses[index].points.filter(point => point.id is not 3 | 4)
    eye = cut.settings.views_at(F64(index) / 24.0)[0].eye
    picture = Picture { svg: cut.document(cut.draw(index)), eye }
    picture.expect_marks(ledger.calms_of(staying))
    picture.expect_counts(ledger.calms_of(staying))
    if index >= 8 {
      expect after == before
      continue
    }

    // The streaks come before the shade, and the traces after it.
    expect after.cut_text("url(#shade)").0 == before.cut_text("url(#shade)").0
    expect not after.contains("saddle") and not after.contains("ripple")
    expect after.count("whirl trail") == before.count("whirl trail") - before.count("saddle trail")
    expect after.contains(">#1 whirl +1<") and after.contains(">#2 whirl +1<")
  }
}
