import ./samples { passing_storm }
import ./scene_file { parse }

test "a passing storm adds a bar above the axis and one below, for as long as it lasts" {
  scene = parse(passing_storm)
  bars = bars_of(story.follow(scene, 10))
  expect bars.sorted_by(bar => bar.row) == [
    Bar { row: -1, kind: :saddle, first: 2, end: 9 },
    Bar { row: 0, kind: :source, first: 0, end: 10 },
    Bar { row: 1, kind: :sink, first: 0, end: 10 },
    Bar { row: 2, kind: :whirl, first: 2, end: 9 },
  ]
}

test "the chart marks each quarter of the loop, where the cursor stands at that time" {
  svg = draw(story.follow(parse("whirl at 0N 0E"), 3)).text()
  for (percent, x) in [(0, 190), (25, 415), (50, 640), (75, 865), (100, 1090)] {
    expect svg.contains("x='{x}' y='717.5'>{percent}%</text>")
    expect cursor(F64(percent) / 100.0).text().contains("d='M{x} ")
  }
}
