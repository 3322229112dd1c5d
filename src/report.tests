import ./samples { point_at }

fn tally_of(kinds: [Kind]) -> Text {
  calms = kinds.map(kind => Calm { point: point_at(0.0, 0.0), kind })
  if calms.sum(calm => calm.winding()) == 2 { tally(calms) } else { panic("they must total 2") }
}

test tally_of {
  [:sink, :sink]                                      => "2 sinks = 2"
  [:saddle, :sink, :source, :sink]                    => "1 source + 2 sinks - 1 saddle = 2"
  [:saddle, :whirl, :saddle, :whirl, :source, :whirl] => "3 whirls + 1 source - 2 saddles = 2"
}

test "a place is named as in a scene file, at the poles and the date line too" {
  expect place_name(point_at(-12.34, -56.78)) == "12.3S 56.8W"
  expect place_name(point_at(-0.01, -179.99)) == "0.0N 180.0E"
  expect place_name(point_at(89.99, 77.0)) == "90.0N 0.0E"
}
