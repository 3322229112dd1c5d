// The saved pictures show the scene's wind, and play as a loop.
import random
import server/scenarios { read_file, run_command, write_file }
import /src/calm
import /src/main { report_of, with_scenes }
import /src/picture { Picture }
import /src/reports { two_whirls, whole_report }
import /src/samples { random_scene, scene_text }
import /src/sphere { Place }

test "each saved frame shows the scene's wind at its time, as the options ask" (seed: u32)
    with scenarios {
  set_time_limit(120s)

  // The second pose comes early, so that the loop isn't the same backward.
  var scene = random_scene(seed), rng = random.new(seed)
  for edit role in scene.roles { role.poses[1].time = 0.25 }
  (spacing, turns) = (8.0 + 8.0 * rng.float(), rng.below(5) - 2)
  (latitude, longitude) =
    ([90.0, -90.0, 180.0 * rng.float() - 90.0][rng.below(3)], 360.0 * rng.float() - 180.0)
  options = "--spacing {spacing} --turns {turns} --latitude {latitude} --longitude {longitude}"
  with_scenes(() => {
    _ = report_of(scene_text(scene), "-o film --frames 3 {options}")
    animation = read_file("film/loop.svg") else panic("it wasn't saved")
    for frame in 0..3 {
      time = F64(frame) / 3.0
      svg = read_file("film/frame-000{frame}.svg") else panic("it wasn't saved")
      eye = Place { latitude, longitude: longitude - 360.0 * F64(turns) * time }.compass()
      (picture, wind) = (Picture { svg, eye }, scene.wind_at(time))
      picture.expect_streaks_to_follow(wind)
      picture.expect_even_streaks(spacing)
      picture.expect_comets_on_streaks()
      picture.expect_marks(calm.find_calms(wind))
      picture.expect_labels_in_view()
      picture.expect_counts(calm.find_calms(wind))

      drawing = svg.cut_text("<path class='grid'").1 else panic("it has a grid")
      expect animation.split_text("<animate ")
        .list()[frame + 1]
        .contains(drawing.trim_suffix("</svg>\n"))
    }
  })
}

test "a label that's crowded at the edge of the globe isn't cut off" with scenarios {
  scene = """
    breeze at 90S 120E toward N
    whirl at 0N 0E radius 11 strength -1
    whirl at 0N 0E
    """
  with_scenes(() => {
    _ = report_of(scene, "-o film --frames 1 --spacing 30 --latitude 0 --longitude 90")
    svg = read_file("film/frame-0000.svg") else panic("it wasn't saved")
    Picture { svg, eye: Place { latitude: 0.0, longitude: 90.0 }.compass() }.expect_labels_in_view()
  })
}

test "the report and every picture have the title, with any # in it" with scenarios {
  scene = """
    title Drain #1
    # the steepest spiral that is still a whirl

    whirl at 90N 0E inflow 45   # a tie
    """
  with_scenes(() => {
    expect report_of(scene, "-o film --frames 2 --spacing 30")
      == whole_report(two_whirls(), title: "Drain #1")
    for name in ["frame-0000.svg", "frame-0001.svg", "loop.svg"] {
      expect read_file("film/{name}") is some(svg) and svg.contains(">Drain #1</text>")
    }
  })
}

test "loop.svg shows each frame in turn, with no gap" with scenarios {
  with_scenes(() => {
    expect run_command("spin -o film --frames 4 --spacing 30 --seconds 2.5").exit_code == 0
    svg = read_file("film/loop.svg") else panic("it wasn't saved")
    times = svg.split_text("keyTimes=\"").list()[1..].map(rest => rest.cut('"').0)
    expect times == [
      "0;0.000000;0.250000", "0;0.250000;0.500000", "0;0.500000;0.750000", "0;0.750000;1.000000",
    ]
    expect svg.count("dur=\"2.5s\" repeatCount=\"indefinite\"") == 4
  })
}

test "a shorter run removes the frames that are left over, and nothing else" with scenarios {
  with_scenes(() => {
    expect run_command("spin -o film --frames 3 --spacing 30").exit_code == 0
    others = ["film/frame-7.svg", "film/0007.svg", "film/frame-0007.png", "film/frame-10007.svg"]
    for name in others { write_file(name, "mine") }
    expect read_file("film/frame-0002.svg") is not none

    expect run_command("spin -o film --frames 2 --spacing 30").exit_code == 0
    expect read_file("film/frame-0001.svg") is some(svg) and svg.starts_with("<svg")
    expect read_file("film/frame-0002.svg") is none
    for name in others { expect read_file(name) == "mine" }
  })
}
