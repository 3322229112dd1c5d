import ./samples { point_at }

fn calms_at(places: [(Kind, F64)]) -> List<Calm> {
  places.map(((kind, east)) => Calm { point: point_at(0.0, east), kind })
}

test "a pair that comes again gets new ids, and the others keep theirs in any order" {
  var ledger = Ledger(calms_at([(:whirl, 0.0), (:whirl, 180.0)]))
  for (time, calms) in [
    (0.2, calms_at([(:saddle, 90.0), (:whirl, 179.0), (:sink, 90.5), (:whirl, 1.0)])),
    (0.4, calms_at([(:source, 2.0), (:whirl, 179.0)])),
    (0.6, calms_at([(:source, 2.0), (:whirl, 179.0), (:saddle, 90.0), (:sink, 90.5)])),
  ] {
    ledger.record(time, calms, matching.match_up(calms_of(ledger.points), calms))
  }

  expect ledger.points.map(point => point.id) == [1, 2, 5, 6]
  expect ledger.events.map(event => "{event.time} {event.point.id} {event.change}") == [
    "0.2 3 appears",
    "0.2 4 appears",
    "0.4 3 cancels",
    "0.4 4 cancels",
    "0.4 1 becomes(source)",
    "0.6 5 appears",
    "0.6 6 appears",
  ]
}
