// Why the points that are left out total 0 in every frame.
part of brief

// What the events up to `time` add to the total of the points with these ids.
spec fn added_by(events: [Event], time: F64, ids: [Int]) -> Int {
  events.sum(event => added(event, time, ids))
}

spec fn added(event: Event, time: F64, ids: [Int]) -> Int {
  if not (event.time <= time and ids.has(event.point.id)) { return 0 }
  match event.change {
    :appears => event.point.calm.winding()
    :cancels => -event.point.calm.winding()
    :becomes(_) => 0
  }
}

spec fn total_with(points: [Tracked], ids: [Int]) -> Int {
  points.sum(point => if ids.has(point.id) { point.calm.winding() } else { 0 })
}

proof fn pairs_add_nothing(ends: [Event], pairs: [Partners], time: F64, ids: Set<Int>) {
  require ledger.are_paired_off(ends, pairs) and parts_no_pair(ids, pairs)
  claim added_by(ends, time, ids.keys()) == 0

  if pairs.size > 0 {
    last = pairs.size - 1
    pairs_add_nothing(ends[..2 * last], pairs[..last], time, ids)
    prove added(pairs[last].plus, time, ids.keys()) + added(pairs[last].minus, time, ids.keys())
      == 0
  }
}

proof fn frame_is_balanced(
  start: [Tracked],
  events: [Event],
  time: F64,
  points: [Tracked],
  ids: Set<Int>,
) {
  require ledger.accounts_for(start, events, time, points) and ledger.come_in_pairs(events)
  require every id: Int { ledger.times_given(start, events, id) <= 1 }
  require every id in ids {
    any event in events { event.change is :appears and event.point.id == id }
  }

  require added_by(events, time, ids.keys()) == 0
  claim ledger.total_of(points, ids) == 0

  prove every point in start { not ids.has(point.id) } by {
    prove ledger.times_given(start, events, point.id) <= 1
  }

  prove total_with(start, ids.keys()) == 0

  events_give_total(start, events, time, points, ids.keys())
}

// The ledger accounts for each id and kind, so this adds them up an id at a time.
proof fn events_give_total(
  start: [Tracked],
  events: [Event],
  time: F64,
  points: [Tracked],
  ids: [Int],
) {
  require ledger.accounts_for(start, events, time, points) and ledger.come_in_pairs(events)
  claim total_with(points, ids) == total_with(start, ids) + added_by(events, time, ids)

  if ids.last() is some(id) {
    rest = ids[..ids.size - 1]
    events_give_total(start, events, time, points, rest)
    one_more_held(start, ids)
    one_more_held(points, ids)
    one_more_gained(events, time, ids)
  }
}

proof fn one_more_held(points: [Tracked], ids: [Int]) {
  require ids.size > 0

  spec rest = ids[..ids.size - 1]
  spec id = ids[ids.size - 1]
  claim total_with(points, ids)
    == total_with(points, rest)
      + if rest.has(id) {
        0
      } else {
        ledger.held(points, Name { id, kind: :whirl })
          + ledger.held(points, Name { id, kind: :source })
          + ledger.held(points, Name { id, kind: :sink })
          - ledger.held(points, Name { id, kind: :saddle })
      }
}

proof fn one_more_gained(events: [Event], time: F64, ids: [Int]) {
  require ids.size > 0 and every event in events { ledger.keeps_winding(event) }

  spec rest = ids[..ids.size - 1]
  spec id = ids[ids.size - 1]
  claim added_by(events, time, ids)
    == added_by(events, time, rest)
      + if rest.has(id) {
        0
      } else {
        ledger.gained_by(events, time, Name { id, kind: :whirl })
          + ledger.gained_by(events, time, Name { id, kind: :source })
          + ledger.gained_by(events, time, Name { id, kind: :sink })
          - ledger.gained_by(events, time, Name { id, kind: :saddle })
      }
}
