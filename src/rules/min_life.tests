// `--min-life` leaves out the points that are brief, unless a partner stays.
import random
import server/scenarios { read_file, run_command }
import /src/main { report_of, with_scenes }
import /src/reports { storm_events, two_whirls, whole_report, with_ring }
import /src/samples { TwelveSeeds }
import ./ring { expect_ring_report }

// Its pair, #3 and #4, lives from 40.85% to 43.15%.
const flash = """
  whirl at 90N 0E radius 120
  whirl at 30N 40W radius 25 strength 0
    40% strength 0
    42% strength -2
    44% strength 0
  """

// #3 and #4 appear, and then #5 and #6. #3 cancels with #6, which lives for only 1.78%, and #5 with
// #4, which lives for 12.48%.
const swapping_storms = """
  whirl at 90N 0E radius 120
  whirl at 30N 40W radius 12 strength 0
    40% strength 0
    45% strength -2
    50% strength 0
  whirl at 30N 15W radius 12 strength 0
    43% strength 0
    48% strength -2
    60% strength 0
  """

// Two storms pass close together, so that they often swap partners, and cross a ring.
fn passing_storms(edit rng: random.Rng) -> Text {
  var text = "whirl at 90N 0E radius 120\nring at 25N 15E radius {5 + rng.below(20)}\n"
  text.add("50%\n75% radius 90\n")
  for _ in 0..2 {
    start = 35 + rng.below(10)
    text.add("""
      whirl at 30N {rng.below(40)}E radius 12 strength 0 inflow {rng.below(181) - 90}
        {start}% strength 0
        {start + 4}% strength -2
        {start + 6 + rng.below(10)}% strength 0

      """)
  }

  text
}

// Works out from a whole report's words which numbers to leave out. A point has to be brief, and so
// does each that it's linked to by a time and a place.
fn numbers_to_leave_out(text: Str, min_life: Int) -> List<Text> {
  lines = text.lines().filter(line => line.contains(" appears at") or line.contains(" cancels at"))
  rows = lines.map(line => line.words().map(word => "{word}"))
  var numbers = List<Text>()
  for birth in rows.filter(row => row[4] == "appears") {
    end = rows.first_where(row => row[1] == birth[1] and row[4] == "cancels") else continue
    times = [birth[0], end[0]].filter_map(time => time.trim_suffix("%").to_float())
    if times[1] - times[0] < F64(min_life) - 0.005 { numbers.push(birth[1]) }
  }

  for _ in rows {
    for row in rows {
      partners = rows.filter(other => other[0] == row[0] and other[4..] == row[4..])
      if partners.any(other => not numbers.has(other[1])) { numbers.retain(each => each != row[1]) }
    }
  }

  numbers
}

// A crossing's count is cut off.
fn lines_of_points(text: Str) -> List<Text> {
  text.lines().filter(line => line.contains("  #")).map(line => "{line.cut(',').0}")
}

test "--min-life takes only a number from 0 to 100, and --help describes it" with scenarios {
  with_scenes(() => {
    for value in ["100.5", "-0.01", "NaN", "Infinity", "5%", "few", ""] {
      result = run_command("spin --min-life {value}")
      expect result.exit_code == 2 and result.stdout == "" and result.stderr.contains("--min-life")
    }

    expect run_command("--help").stdout.contains("--min-life N      leave out calm points")
  })
}

test "a pair is left out if it lives for less than --min-life" with scenarios {
  set_time_limit(120s)
  with_scenes(() => {
    expect report_of(flash, "--min-life 5") == whole_report(two_whirls(), left_out: "#3 #4")
    for min_life in ["2.3", "0"] {
      expect report_of(flash, "--min-life {min_life}") == whole_report(
        two_whirls(),
        storm_events("40.85", "43.15", "14.2N 40.0W"),
        counts: "2 to 4",
      )
    }
  })
}

test "a point that's left out has no change of kind, and the rest keep their numbers"
    with scenarios {
  set_time_limit(120s)
  scene = """
    whirl at 90N 0E radius 120
    whirl at 30N 40W radius 25 strength 0 inflow 30
      10% strength 0
      12% strength -2
      14% strength 0
      40% strength 0
      60% strength -2
      80% strength 0
    """
  short = """
    10.86%  #3 sink +1 appears at 16.9N 31.2W
    10.86%  #4 saddle -1 appears at 16.9N 31.2W
    10.87%  #3 sink +1 becomes a whirl at 18.1N 32.0W
    13.13%  #3 whirl +1 becomes a sink at 18.1N 32.0W
    13.14%  #3 sink +1 cancels at 16.9N 31.2W
    13.14%  #4 saddle -1 cancels at 16.9N 31.2W
    """
  long = """
    48.62%  #5 sink +1 appears at 16.9N 31.2W
    48.62%  #6 saddle -1 appears at 16.9N 31.2W
    48.66%  #5 sink +1 becomes a whirl at 18.1N 32.0W
    71.34%  #5 whirl +1 becomes a sink at 18.1N 32.0W
    71.38%  #5 sink +1 cancels at 16.9N 31.2W
    71.38%  #6 saddle -1 cancels at 16.9N 31.2W
    """
  with_scenes(() => {
    expect report_of(scene, "--min-life 2.28")
      == whole_report(two_whirls(), "{short}\n{long}", counts: "2 to 4")
    expect report_of(scene, "--min-life 2.29")
      == whole_report(two_whirls(), long, counts: "2 to 4", left_out: "#3 #4")
    expect report_of(scene, "--min-life 25") == whole_report(two_whirls(), left_out: "#3 #4 #5 #6")
  })
}

test "the points of the start and the end stay, however brief" with scenarios {
  set_time_limit(120s)
  scene = """
    whirl at 90N 0E radius 120
    whirl at 30N 40W radius 25 strength -2
      2% strength 0
      48% strength 0
      50% strength -2
      52% strength 0
      98% strength 0
    """
  start = """
    3 whirls - 1 saddle = 2
      #1 whirl +1 at 82.5N 140.0E
      #2 saddle -1 at 20.4S 40.0W
      #3 whirl +1 at 26.4N 40.0W
      #4 whirl +1 at 80.1S 40.0W
    """
  events = """
    1.15%  #3 whirl +1 cancels at 14.2N 40.0W
    1.15%  #2 saddle -1 cancels at 14.2N 40.0W
    98.85%  #7 whirl +1 appears at 14.2N 40.0W
    98.85%  #8 saddle -1 appears at 14.2N 40.0W
    """
  expected = whole_report(start, events, counts: "2 to 4", left_out: "#5 #6")
  with_scenes(() => { expect report_of(scene, "--min-life 100") == expected })
}

test "a brief point stays if a partner does" with scenarios {
  set_time_limit(120s)
  with_scenes(() => {
    expect report_of(swapping_storms, "--frames 15 --min-life 12.48")
      == report_of(swapping_storms, "--frames 15")
    expect report_of(swapping_storms, "--frames 15 --min-life 12.49")
      == whole_report(two_whirls(), left_out: "#3 #4 #5 #6")
  })
}

test "points that stay for a partner's sake have all their lines" with scenarios {
  set_time_limit(120s)
  events = """
    42.21%  #3 whirl +1 appears at 22.8N 40.0W
    42.21%  #4 saddle -1 appears at 22.8N 40.0W
    45.61%  #5 whirl +1 appears at 26.7N 20.4W
    45.61%  #6 saddle -1 appears at 26.7N 20.4W
    47.39%  #3 whirl +1 cancels at 26.7N 34.6W
    47.39%  #6 saddle -1 cancels at 26.7N 34.6W
    54.69%  #5 whirl +1 cancels at 22.8N 15.0W
    54.69%  #4 saddle -1 cancels at 22.8N 15.0W
    """
  with_scenes(() => {
    expect report_of(swapping_storms, "--frames 15 --min-life 10")
      == whole_report(two_whirls(), events, counts: "2 to 6")
  })
}

test "--min-life takes just the brief points' lines out of a random report" (seed: TwelveSeeds)
    with scenarios {
  set_time_limit(120s)
  var rng = random.new(seed)
  (scene, min_life) = (passing_storms(edit rng), 4 + rng.below(8))
  with_scenes(() => {
    whole = report_of(scene, "--frames 25")
    cut = report_of(scene, "--frames 25 --min-life {min_life}")
    numbers = numbers_to_leave_out(whole, min_life)
    expect lines_of_points(cut)
      == lines_of_points(whole).filter(line => not numbers.any(each => line.contains("{each} ")))
    expect cut.contains("Left out as brief: {numbers.join(" ")}\n") != numbers.is_empty()
  })
}

test "the ring's lines come after the points that are left out" with scenarios {
  set_time_limit(120s)
  expected = """
    The ring at the start: count 0, around nothing
      67.38%  #1 whirl +1 enters, count 1
      82.62%  #1 whirl +1 leaves, count 0
    """
  expect_ring_report(
    "{flash}\nring at 10N 40W radius 45\n50%\n75% radius 90",
    expected,
    "--min-life 5",
  )
}

// The saddle leaves the first ring and returns. The pair appears and cancels astride the second.
test "a brief pair is left out even if it crosses the ring, and has no crossing" with scenarios {
  set_time_limit(120s)
  (place, start) = each(
    ("30N 40W radius 22", "count 0, around nothing"),
    ("90N 0E radius 75.8", "count 1, around #1"),
  )
  expected = "The ring at the start: {start}\nNothing enters or leaves."
  expect_ring_report("{flash}\nring at {place}", expected, "--frames 12 --min-life 5")
}

test "a report with a ring still names the pair that's left out" with scenarios {
  set_time_limit(120s)
  ring = "The ring at the start: count 0, around nothing\nNothing enters or leaves."
  with_scenes(() => {
    expect report_of("{flash}\nring at 30N 40W radius 22", "--frames 12 --min-life 5")
      == with_ring(whole_report(two_whirls(), left_out: "#3 #4"), ring)
  })
}

// Frame 5 is at 41.67%, when the pair is there.
test "the dial doesn't count a pair that's left out, and gives no count while it's astride"
    with scenarios {
  set_time_limit(120s)
  (place, whole, cut) = each(
    ("10N 40W radius 45", "count 0 = 1 whirl − 1 saddle", "count 0, nothing inside"),
    ("30N 40W radius 85", "count 1 = 2 whirls − 1 saddle", "count 1 = 1 whirl"),
    ("30N 40W radius 22", "count 1 = 1 whirl", "a brief pair is astride the ring"),
  )
  with_scenes(() => {
    for (min_life, caption) in [(0, whole), (5, cut)] {
      options = "-o film --frames 12 --spacing 30 --min-life {min_life}"
      _ = report_of("{flash}\nring at {place}", options)
      expect read_file("film/frame-0005.svg") is some(svg) and svg.contains(">{caption}<")
      expect read_file("film/frame-0006.svg") is some(next) and next.contains(">count ")
    }
  })
}
