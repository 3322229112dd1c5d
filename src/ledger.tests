import ./samples { point_at }

fn calms_at(places: [(Kind, F64)]) -> List<Calm> {
  places.map(((kind, east)) => Calm { point: point_at(0.0, east), kind })
}

fn Ledger.move_on(edit self, time: F64, calms: [Calm]) {
  origins = matching.match_up(calms_of(@points), calms)
  gone = matching.pairs_gone(calms_of(@points), origins)
  @record(time, calms, origins, gone, matching.pairs_new(calms, origins))
}

test "a pair that comes again gets new ids, and the others keep theirs in any order" {
  var ledger = Ledger(calms_at([(:whirl, 0.0), (:whirl, 180.0)]))
  for (time, calms) in [
    (0.2, calms_at([(:saddle, 90.0), (:whirl, 179.0), (:sink, 90.5), (:whirl, 1.0)])),
    (0.4, calms_at([(:source, 2.0), (:whirl, 179.0)])),
    (0.6, calms_at([(:source, 2.0), (:whirl, 179.0), (:saddle, 90.0), (:sink, 90.5)])),
  ] {
    ledger.move_on(time, calms)
  }

  expect ledger.points.map(point => point.id) == [1, 2, 6, 5]
  expect ledger.events.map(event => "{event.time} {event.point.id} {event.change}") == [
    "0.2 3 appears",
    "0.2 4 appears",
    "0.4 3 cancels",
    "0.4 4 cancels",
    "0.4 1 becomes(source)",
    "0.6 5 appears",
    "0.6 6 appears",
  ]
}

test "pairs that come or go together are listed one by one, each with its +1 first" {
  steady = calms_at([(:whirl, 0.0), (:whirl, 180.0)])
  pairs = calms_at([(:saddle, 90.0), (:saddle, 50.0), (:sink, 50.5), (:source, 90.5)])
  var ledger = Ledger(steady)
  ledger.move_on(0.2, pairs + steady)
  expect ledger.points.map(point => point.id) == [6, 4, 3, 5, 1, 2]
  ledger.move_on(0.4, steady)
  expect ledger.events.map(event => event.point.id) == [3, 4, 5, 6, 3, 4, 5, 6]
  expect partners_in(ledger.events).map(pair => (pair.plus.point.id, pair.minus.point.id))
    == [(3, 4), (5, 6), (3, 4), (5, 6)]
}
