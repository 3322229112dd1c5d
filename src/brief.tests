import ./calm { Calm, Kind }
import ./ledger { Change, Tracked }
import ./samples { point_at }

// Each line has a time in percent, and the ids of a whirl and its saddle.
fn events_of(lines: [(F64, Change, Int, Int)]) -> List<Event> {
  lines.flat_map(((percent, change, whirl, saddle)) => {
    [(whirl, Kind.whirl), (saddle, Kind.saddle)].map(((id, kind)) => {
      point = Tracked { id, calm: Calm { point: point_at(0.0, 0.0), kind } }
      Event { time: percent / 100.0, point, change }
    })
  })
}

fn chosen(events: [Event], min_life: Percent) -> List<Int> {
  choose(events, min_life).keys().sorted()
}

fn typed(hundredths: Int) -> F64 {
  "{hundredths / 100}.{(hundredths % 100).zero_pad(2)}".to_float() else panic("it's a number")
}

test "a pair that lives for exactly the least life stays, whatever that is" {
  for span in 0..10_000 {
    start = span * 7919 % (10_000 - span)
    events = events_of([(typed(start), :appears, 3, 4), (typed(start + span), :cancels, 3, 4)])
    expect chosen(events, typed(span)).is_empty() and chosen(events, typed(span + 1)) == [3, 4]
  }
}

test "a life goes by the times as they're printed" {
  expect chosen(events_of([(10.004, :appears, 3, 4), (11.996, :cancels, 3, 4)]), 2.0).is_empty()
  expect chosen(events_of([(9.996, :appears, 3, 4), (12.004, :cancels, 3, 4)]), 2.001) == [3, 4]
  expect chosen(events_of([(2.675, :appears, 3, 4), (3.125, :cancels, 3, 4)]), 0.46).is_empty()
}

test "a point that's there at the start or the end stays" {
  expect chosen(events_of([(0.1, :cancels, 3, 4), (99.9, :appears, 5, 6)]), 100.0).is_empty()
}

test "points that swap partners are left out all together, or not at all" {
  events = events_of([
    (10.0, :appears, 3, 4),
    (11.0, :appears, 5, 6),
    (12.0, :cancels, 3, 6),
    (13.0, :appears, 7, 8),
    (13.5, :appears, 9, 10),
    (14.0, :cancels, 5, 8),
    (14.5, :cancels, 9, 10),
    (15.0, :cancels, 7, 4),
  ])
  expect chosen(events, 5.0) == [9, 10]
  expect chosen(events, 5.01) == [3, 4, 5, 6, 7, 8, 9, 10]
}

test "a brief saddle stays if it hands over from a point of the start to one of the end" {
  expect chosen(events_of([(10.0, :appears, 3, 4), (10.1, :cancels, 1, 4)]), 100.0).is_empty()
}
