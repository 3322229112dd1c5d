import ./scene_file { parse }

fn refusal(text: Str) -> Text {
  scene = parse(text) catch _ { panic("the scene is well formed") }
  _ = Weather.of(scene) catch calm { return calm.message() }
  "none"
}

test "a refusal says what's wrong, when, and what to do" {
  expect refusal("breeze at 0N 0E\nbreeze at 0N 180E")
    == "the gusts cancel along a line at 0.13% of the loop and for a while around it, so move a gust a little or add a breeze"
  expect refusal("whirl at 30N 0E\n40% strength 0\n60% strength 0")
    == "there's no wind at 40.13% of the loop and for a while around it, so change a strength, move a gust a little or add a breeze"
}

test "a line is refused if it moves, or has no label on it, or comes and goes" {
  expect refusal(
    each(
      "whirl at 90N 0E radius 30 strength -1\n50% at 10N 0E\nwhirl at 90N 0E radius 120\n50% at 10N 0E",
      "breeze at 0N 0E\n50% at 40N 0E\nbreeze at 0N 180E",
      "whirl at 90N 0E\nwhirl at 90S 0E",
      "whirl at 20N 0E radius 15\nwhirl at 20N 0E radius 60 strength 0\n50% strength -0.5",
    )
  ).contains("along a line")
}

test "a stretch is refused if it runs over the end of the loop" {
  expect refusal("whirl at 0N 0E strength 0\n0.5% strength 0\n50% strength 1\n99.5% strength 0")
    .contains("no wind at 0.13%")
}

test "an instant isn't refused, even at the time of a check, and nor is a faint stretch" {
  expect refusal(
    each(
      "whirl at 30N 0E\n40.13% strength 0\n60% strength 1",
      "whirl at 30N 0E radius 2\n40% strength 1e-30\n60% strength 1e-30",
    )
  ) == "none"
}
