// These tests run the real main on a simulated machine. Those in rules/ use its helpers too.
import server/scenarios { CommandResult, read_file, run_command, write_file }
import ./reports { source_and_sink, storm_events, two_whirls, whole_report }
import ./samples { passing_storm, storm_at_start }

// Starts a machine that has the scene files storm, spin and bad.
pub fn with_scenes(body: fn()) {
  storm = "title A passing storm\n{passing_storm}"
  files = [("storm", storm), ("spin", "whirl at 90N 0E"), ("bad", "whirl at 0N 0E\n50% radius 0")]
  scenarios.run(main, autostart: false, files: files.map(x => (x.0, x.1.bytes)), body)
}

pub fn report_of(text: Str, options: Str = "") -> Text {
  write_file("scene", text)
  result = run_command("scene {options}")
  expect result.exit_code == 0
  result.stdout
}

test "a steady wind's report" with scenarios {
  expected = whole_report(two_whirls())
  with_scenes(() => {
    expect run_command("spin --frames 1") == CommandResult { stdout: expected }
  })
}

test "a changing wind's report" with scenarios {
  events = """
    19.18%  #3 whirl +1 appears at 11.7N 0.0E
    19.18%  #4 saddle -1 appears at 11.7N 0.0E
    80.82%  #3 whirl +1 cancels at 11.7N 0.0E
    80.82%  #4 saddle -1 cancels at 11.7N 0.0E
    """
  expected = whole_report(source_and_sink, events, counts: "2 to 4", title: "A passing storm")
  with_scenes(() => {
    expect run_command("storm --frames 2") == CommandResult { stdout: expected }
  })
}

test "each failure has a message and an exit code" with scenarios {
  with_scenes(() => {
    expect run_command("bad") == CommandResult {
      exit_code: 2,
      stderr: "hairy-globe: bad:2: radius must be from 2 to 180, but found 0\n",
    }

    expect run_command("gone")
      == CommandResult { exit_code: 1, stderr: "hairy-globe: \"gone\": no such file or folder\n" }
    for option in ["--frames 0", "--spacing 0.5", "--seconds 0", "--latitude 91", "--turns 0.5"] {
      expect run_command("spin {option}").exit_code == 2
    }

    expect run_command("spin --frames 1 -o storm").exit_code == 1
  })
}

test "an instant with no wind adds no event" with scenarios {
  set_time_limit(120s)
  with_scenes(() => {
    standing = whole_report(two_whirls("30.0N 0.0E", "30.0S 180.0E"))
    expect report_of("whirl at 30N 0E strength 0\n50% strength 1") == standing
    expect report_of("whirl at 30N 0E\n50% strength -1", "--frames 8") == standing

    meeting = """
      whirl at 0N 40W radius 20
        50% at 0N 0E
      whirl at 0N 40E radius 20 strength -1
        50% at 0N 0E
      """
    expect report_of(meeting) == whole_report(two_whirls("0.0N 40.3W", "0.0N 40.3E"))
  })
}

test "when a breeze reverses, its source and sink change their kinds where they stand"
    with scenarios {
  events = """
    25.00%  #1 source +1 becomes a sink at 0.0N 90.0W
    25.00%  #2 sink +1 becomes a source at 0.0N 90.0E
    75.00%  #1 sink +1 becomes a source at 0.0N 90.0W
    75.00%  #2 source +1 becomes a sink at 0.0N 90.0E
    """
  expected = whole_report(source_and_sink, events)
  with_scenes(() => {
    expect report_of("breeze at 0N 0E radius 180\n50% strength -1") == expected
  })
}

test "a storm's report is the same for a rehearsal as for the film" with scenarios {
  set_time_limit(120s)
  scene = "whirl at 90N 0E radius 120\nwhirl at 30N 40W radius 25 strength 0\n30% strength -2"
  with_scenes(() => {
    expect report_of(scene, each("", "--frames 24"))
      == whole_report(two_whirls(), storm_events("12.74", "70.28", "14.2N 40.0W"), counts: "2 to 4")
  })
}

test "both lines of a pair give the place where the two meet" with scenarios {
  scene = "whirl at 90N 0E radius 90\nwhirl at 50N 20W radius 25 strength 0\n30% strength -2"
  with_scenes(() => {
    expect report_of(scene, "--frames 7")
      == whole_report(two_whirls(), storm_events("13.85", "67.69", "34.6N 20.0W"), counts: "2 to 4")
  })
}

// For 0.11% of the loop the source is gone, and then another is where it was.
test "a source that cancels and soon returns has a new number" with scenarios {
  set_time_limit(120s)
  (options, counts) = each(("", "2 to 4"), ("--frames 1", "2"))
  scene = """
    breeze at 0N 0E radius 20 strength 0.2
    whirl at 0N 65E radius 120 inflow -90
      50% strength -3
    """
  start = """
    1 source + 1 sink = 2
      #1 sink +1 at 0.0N 115.0W
      #2 source +1 at 0.0N 65.0E
    """
  events = """
    13.96%  #3 source +1 appears at 0.0N 0.7W
    13.96%  #4 saddle -1 appears at 0.0N 0.7W
    16.26%  #2 source +1 cancels at 0.0N 53.8E
    16.26%  #4 saddle -1 cancels at 0.0N 53.8E
    16.37%  #5 source +1 appears at 0.0N 53.8E
    16.37%  #6 saddle -1 appears at 0.0N 53.8E
    18.51%  #3 source +1 cancels at 0.0N 0.7W
    18.51%  #6 saddle -1 cancels at 0.0N 0.7W
    81.49%  #7 source +1 appears at 0.0N 0.7W
    81.49%  #8 saddle -1 appears at 0.0N 0.7W
    83.63%  #5 source +1 cancels at 0.0N 53.8E
    83.63%  #8 saddle -1 cancels at 0.0N 53.8E
    83.74%  #9 source +1 appears at 0.0N 53.8E
    83.74%  #10 saddle -1 appears at 0.0N 53.8E
    86.04%  #7 source +1 cancels at 0.0N 0.7W
    86.04%  #10 saddle -1 cancels at 0.0N 0.7W
    """
  expected = whole_report(start, events, counts)
  with_scenes(() => { expect report_of(scene, options) == expected })
}

test "a pair in a faint wind is told from its first moment to its last" with scenarios {
  set_time_limit(120s)
  scene = """
    breeze at 0N 0E radius 25 strength 0.15
    whirl at 0N 80E radius 120 strength 3 inflow -90
      50% strength -1
    """
  start = """
    1 source + 1 sink = 2
      #1 sink +1 at 0.0N 100.0W
      #2 source +1 at 0.0N 80.0E
    """
  events = """
    31.76%  #3 source +1 appears at 0.0N 1.8W
    31.76%  #4 saddle -1 appears at 0.0N 1.8W
    33.66%  #2 source +1 cancels at 0.0N 69.6E
    33.66%  #4 saddle -1 cancels at 0.0N 69.6E
    33.71%  #5 source +1 appears at 0.0N 69.6E
    33.71%  #6 saddle -1 appears at 0.0N 69.6E
    35.73%  #3 source +1 cancels at 0.0N 1.8W
    35.73%  #6 saddle -1 cancels at 0.0N 1.8W
    64.27%  #7 source +1 appears at 0.0N 1.8W
    64.27%  #8 saddle -1 appears at 0.0N 1.8W
    66.29%  #5 source +1 cancels at 0.0N 69.6E
    66.29%  #8 saddle -1 cancels at 0.0N 69.6E
    66.34%  #9 source +1 appears at 0.0N 69.6E
    66.34%  #10 saddle -1 appears at 0.0N 69.6E
    68.24%  #7 source +1 cancels at 0.0N 1.8W
    68.24%  #10 saddle -1 cancels at 0.0N 1.8W
    """
  expected = whole_report(start, events, counts: "2 to 4")
  with_scenes(() => { expect report_of(scene) == expected })
}

test "a label begins with the report's number, which starts afresh with each loop" with scenarios {
  with_scenes(() => {
    text = report_of(storm_at_start, "-o film --frames 4 --spacing 30")
    for (frame, labels) in [
      (0, ["#1 source +1", "#2 saddle -1", "#3 whirl +1", "#4 sink +1"]),
      (3, ["#1 source +1", "#6 saddle -1", "#5 whirl +1", "#4 sink +1"]),
    ] {
      svg = read_file("film/frame-000{frame}.svg") else panic("it wasn't saved")
      for label in labels {
        expect text.contains(label) and svg.contains(">{label.replace("-", "−")}<")
      }
    }
  })
}

test "a source and a sink beside a nearly calm line aren't labeled as whirls" with scenarios {
  set_time_limit(120s)
  start = """
    2 whirls + 1 source + 1 sink - 2 saddles = 2
      #1 saddle -1 at 0.0N 180.0E
      #2 whirl +1 at 90.0N 0.0E
      #3 source +1 at 0.0N 90.0W
      #4 whirl +1 at 90.0S 0.0E
      #5 saddle -1 at 8.1S 0.0E
      #6 sink +1 at 0.0N 90.0E
    """
  expected = whole_report(start, counts: "6")
  with_scenes(() => {
    expect report_of("whirl at 90N 0E\nwhirl at 90S 0E\nbreeze at 0N 0E radius 5") == expected
  })
}

test "a source and a sink keep their kinds next to an instant's calm line" with scenarios {
  set_time_limit(240s)
  turn = each("50% toward N", "2% toward N\n98% toward N")
  start = """
    1 source + 1 sink = 2
      #1 sink +1 at 90.0N 0.0E
      #2 source +1 at 90.0S 0.0E
    """
  expected = whole_report(start)
  with_scenes(() => {
    expect report_of("breeze at 45N 0E\n{turn}\nbreeze at 45N 180E\n{turn}") == expected
  })
}

test "one change of kind gets one line, though its mirror image happens with it" with scenarios {
  set_time_limit(240s)
  scene = """
    whirl at 30N 0E
    whirl at 30N 90E
    whirl at 30N 180E
    whirl at 30N 90W
    breeze at 90N 0E strength 0
      50% strength 1
    """
  with_scenes(() => {
    changes = report_of(scene).lines().filter(line => line.contains(" becomes "))
    expect changes.map(line => "{line.trim().cut(' ').0} {line.cut('+').1 else ""}").sorted() == [
      "41.84% 1 becomes a sink at 63.5N 16.6E",
      "41.84% 1 becomes a source at 63.5N 16.6W",
      "58.16% 1 becomes a whirl at 63.5N 16.6E",
      "58.16% 1 becomes a whirl at 63.5N 16.6W",
    ]
  })
}

test "a pair that appears in a sudden change is listed where it meets" with scenarios {
  set_time_limit(120s)
  scene = """
    breeze at 0N 0E radius 180
    whirl at 10N 0E radius 20 strength 0
      40% strength 0
      40.00000001% strength 3
    """
  events = """
    40.00%  #3 whirl +1 appears at 22.0N 0.0E
    40.00%  #4 saddle -1 appears at 22.0N 0.0E
    77.66%  #3 whirl +1 cancels at 22.0N 0.0E
    77.66%  #4 saddle -1 cancels at 22.0N 0.0E
    """
  expected = whole_report(source_and_sink, events, counts: "2 to 4")
  with_scenes(() => { expect report_of(scene) == expected })
}
