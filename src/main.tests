// These tests run the real main on a simulated machine. Those in rules/ use its helpers too.
import server/scenarios { CommandResult, run_command, write_file }
import ./reports { source_and_sink, two_whirls, whole_report }
import ./samples { passing_storm }

const readme: Str = embed "../README.md"

// Starts a machine that has the scene files storm, spin and bad.
pub fn with_scenes(body: fn()) {
  storm = "title A passing storm\n{passing_storm}"
  files = [("storm", storm), ("spin", "whirl at 90N 0E"), ("bad", "whirl at 0N 0E\n50% radius 0")]
  scenarios.run(main, autostart: false, files: files.map(x => (x.0, x.1.bytes)), body)
}

pub fn report_of(text: Str, options: Str = "") -> Text {
  write_file("scene", text)
  result = run_command("scene {options}")
  expect result.exit_code == 0
  result.stdout
}

// Returns the indented lines between two paragraphs, without their indent.
fn readme_block(before: Str, after: Str) -> Text {
  (_, some(rest)) = readme.cut_text("{before}\n\n") else panic("README.md has those words")
  rest.cut_text("\n{after}").0.lines().map(line => "{line.trim_prefix("    ")}\n").join("")
}

test "a steady wind's report" with scenarios {
  expected = whole_report(two_whirls())
  with_scenes(() => {
    expect run_command("spin --frames 1") == CommandResult { stdout: expected }
  })
}

test "a changing wind's report" with scenarios {
  events = """
    19.18%  #3 whirl +1 appears at 11.7N 0.0E
    19.18%  #4 saddle -1 appears at 11.7N 0.0E
    80.82%  #3 whirl +1 cancels at 11.7N 0.0E
    80.82%  #4 saddle -1 cancels at 11.7N 0.0E
    """
  expected = whole_report(source_and_sink, events, counts: "2 to 4", title: "A passing storm")
  with_scenes(() => {
    expect run_command("storm --frames 2") == CommandResult { stdout: expected }
  })
}

test "the first scene in README.md has the report that's shown there" with scenarios {
  with_scenes(() => {
    expect report_of(readme_block("fades again.", "Build the command"))
      == readme_block("percentages of the loop:", "The storm can't")
  })
}

test "each failure has a message and an exit code" with scenarios {
  with_scenes(() => {
    expect run_command("bad") == CommandResult {
      exit_code: 2,
      stderr: "hairy-globe: bad:2: radius must be from 2 to 180, but found 0\n",
    }

    expect run_command("gone")
      == CommandResult { exit_code: 1, stderr: "hairy-globe: \"gone\": no such file or folder\n" }
    for option in ["--frames 0", "--spacing 0.5", "--seconds 0", "--latitude 91", "--turns 0.5"] {
      expect run_command("spin {option}").exit_code == 2
    }

    expect run_command("spin --frames 1 -o storm").exit_code == 1
  })
}

test "a move to the opposite side, or a missing scene, gets a message and no report"
    with scenarios {
  (name, exit_code, words) =
    each(("scene.wind", 2, "opposite"), ("missing.wind", 1, "missing.wind"))
  with_scenes(() => {
    write_file("scene.wind", "whirl at 30N 40W\n50% at 30S 140E")
    result = run_command(name)
    expect result.exit_code == exit_code and result.stdout == "" and result.stderr.contains(words)
  })
}
