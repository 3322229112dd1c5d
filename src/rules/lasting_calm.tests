// A scene is refused if its gusts cancel for a stretch of time, and not if they only come close.
import random
import server/scenarios { CommandResult, read_file, run_command, write_file }
import /src/main { with_scenes }
import /src/reports { whole_report }
import /src/samples { calm_circle, calm_everywhere, calm_parallel }

test "gusts that cancel for a stretch of time are refused, and the folder is left alone"
    with scenarios {
  (text, words) = each(
    (calm_parallel, "along a line"),
    ("breeze at 0N 0E\nbreeze at 0N 180E", "along a line"),
    ("whirl at 30N 0E\n40% strength 0\n60% strength 0", "no wind"),
  )
  with_scenes(() => {
    expect run_command("spin -o film --frames 2 --spacing 30").exit_code == 0
    names = ["film/frame-0000.svg", "film/frame-0001.svg", "film/loop.svg"]
    saved = names.map(name => read_file(name))

    write_file("calm", text)
    result = run_command("calm -o film --frames 1 --spacing 30")
    expect result.exit_code == 2 and result.stdout == "" and result.stderr.contains(words)
    expect names.map(name => read_file(name)) == saved
  })
}

// A breeze hides the calm for all but 1% of the loop.
test "any calm that lasts is refused, with its kind and a time when it's so" (seed: u32)
    with scenarios {
  var rng = random.new(seed)
  is_line = rng.below(4) > 0
  gusts = if is_line { calm_circle(edit rng) } else { calm_everywhere(edit rng) }
  start = 1.0 + rng.float() * 97.0
  breeze = "breeze at 10S 70W\n{start}% strength 0\n{start + 1.0}% strength 0"
  with_scenes(() => {
    write_file("calm", "{gusts.join("\n")}\n{breeze}")
    result = run_command("calm --frames {1 + rng.below(9)}")
    expect result.exit_code == 2 and result.stdout == ""
    expect result.stderr.contains("along a line") == is_line
    expect result.stderr.contains("no wind") != is_line
    percent = result.stderr.cut('%').0.cut_last(' ').1?.to_float() else panic("it gives no time")
    expect start <= percent <= start + 1.0
  })
}

test "a scene that only comes close to a calm line is drawn" with scenarios {
  start = """
    3 whirls - 1 saddle = 2
      #1 whirl +1 at 42.4N 0.0E
      #2 whirl +1 at 19.9N 0.0E
      #3 saddle -1 at 2.0S 0.0E
      #4 whirl +1 at 21.1S 180.0E
    """
  expected = whole_report(start, counts: "4")
  with_scenes(() => {
    write_file("close", "whirl at 20N 0E radius 15\nwhirl at 21N 0E radius 60 strength -0.5")
    expect run_command("close") == CommandResult { stdout: expected }
  })
}
