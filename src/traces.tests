import ./calm { Calm }
import ./samples { point_at }
import ./ledger { Change, Tracked }

fn event_at(time: F64, change: Change) -> Event {
  calm = Calm { point: point_at(0.0, 0.0), kind: :whirl }
  Event { time, point: Tracked { id: 1, calm }, change }
}

test "a birth's ripple spreads and a death's closes in, over the end of the loop too" {
  change = each(Change.appears, Change.cancels)
  event = event_at(0.98, change)
  expect ripple(event, 0.97) is none and ripple(event, 0.04) is none
  (early, _) = ripple(event, 0.99) else panic("it has just begun")
  (late, _) = ripple(event, 0.01) else panic("it isn't over")
  expect (late > early) == (change is :appears)
}

test "a point that stands still has no trail, and a leap isn't drawn" {
  expect tapered(List.filled(5, point_at(10.0, 10.0))).is_empty()
  ribs = tapered([0.0, 2.0, 4.0, 100.0, 102.0].map(east => point_at(0.0, east)))
  expect ribs.map(rib => rib.middle) == [0.0, 2.0, 4.0].map(east => point_at(0.0, east))
  expect ribs[2].side.length() < ribs[1].side.length()
}
