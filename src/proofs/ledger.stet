// Why recording one more step keeps a ledger's claims.
part of ledger

// `events` has a cancellation for each of the first `count` points that has no match.
spec fn are_cancellations(
  events: [Event],
  time: F64,
  before: [Tracked],
  origins: [Int?],
  count: Int,
) -> Bool {
  0 <= count <= before.size
    and (every event in events {
      identical(event.time, time) and event.change is :cancels and any from in 0..count {
        not origins.has(from) and identical(event.point, before[from])
      }
    })
    and events.sum(event => winding_if(event, :cancels))
      == range_list(0, count)
        .sum(from => if origins.has(from) { 0 } else { before[from].calm.winding() })
    and every name: Name {
      events.sum(event => gain(event, name)) + held(before[..count], name)
        == matched(before, origins, count, name)
    }
}

// How many of the first `count` points have this name and a match.
spec fn matched(before: [Tracked], origins: [Int?], count: Int, name: Name) -> Int {
  range_list(0, count)
    .sum(from => if origins.has(from) { is_named_at(before, from, name) } else { 0 })
}

// The same for all of them, but counted from the other side.
spec fn inherited(before: [Tracked], origins: [Int?], name: Name) -> Int {
  origins.sum(origin => if origin is some(from) { is_named_at(before, from, name) } else { 0 })
}

spec fn is_named_at(points: [Tracked], at: Int, name: Name) -> Int {
  Int(0 <= at < points.size and is_named(points[at], name))
}

// `next` covers the first `count` of `calms`.
spec fn are_successors(
  next: Successors,
  time: F64,
  before: [Tracked],
  calms: [Calm],
  origins: [Int?],
  last_id: Int,
  count: Int,
) -> Bool {
  0 <= count <= calms.size
    and origins.size == calms.size
    and next.points.size == count
    and next.last_id >= last_id
    and (every to, point in next.points { identical(point.calm, calms[to]) })
    and (every event in next.events {
      identical(event.time, time) and event.change is not :cancels and keeps_winding(event)
    })
    and (every event in next.events {
      if event.change is :appears {
        any to in 0..count {
          origins[to] is none and identical(event.point.calm, calms[to])
        }
      }
    })
    and next.events.sum(event => winding_if(event, :appears))
      == range_list(0, count).sum(to => if origins[to] is none { calms[to].winding() } else { 0 })
    and (every id: Int {
      times_born(next.events, id) <= Int(last_id < id <= next.last_id)
    })
    and every name: Name {
      held(next.points, name)
        == inherited(before, origins[..count], name) + next.events.sum(event => gain(event, name))
    }
}

proof fn matched_are_inherited(before: [Tracked], origins: [Int?], name: Name) {
  require every to, origin in origins {
    if origin is some(from) {
      0 <= from < before.size and every other in 0..to { origins[other] != from }
    }
  }

  claim matched(before, origins, before.size, name) == inherited(before, origins, name)

  if origins.size > 0 {
    rest = origins[..origins.size - 1]
    matched_are_inherited(before, rest, name)
    if origins[origins.size - 1] is some(last) {
      sum_differs_at(
        range_list(0, before.size),
        last,
        from => if origins.has(from) { is_named_at(before, from, name) } else { 0 },
        from => if rest.has(from) { is_named_at(before, from, name) } else { 0 },
      )
    }
  }
}

proof fn step_is_sound(
  ledger: Ledger,
  time: F64,
  calms: [Calm],
  origins: [Int?],
  ended: [Event],
  next: Successors,
) {
  require ledger.time < time and matching.is_sound(calms_of(ledger.points), calms, origins)
  require are_cancellations(ended, time, ledger.points, origins, ledger.points.size)
  require are_successors(next, time, ledger.points, calms, origins, ledger.last_id, calms.size)

  spec news = ended + next.events
  spec all = ledger.events + news
  claim every event in all { event.time <= time }
  claim accounts_for(ledger.start, all, time, next.points)
  claim come_in_pairs(all)
  claim renumbers_none(all)
  claim every id: Int {
    times_given(ledger.start, all, id) <= Int(id <= next.last_id)
  }

  claim every earlier: F64 {
    every name: Name {
      if earlier < time {
        gained_by(all, earlier, name) == gained_by(ledger.events, earlier, name)
      }
    }
  }

  prove every name: Name {
    held(next.points, name) == held(ledger.points, name) + news.sum(event => gain(event, name))
  } by {
    matched_are_inherited(ledger.points, origins, name)
  }

  prove every name: Name {
    gained_by(news, time, name) == news.sum(event => gain(event, name))
  }

  prove every name: Name {
    gained_by(ledger.events, time, name) == gained_by(ledger.events, ledger.time, name)
  }

  prove ended.sum(event => winding_if(event, :cancels)) == 0
  prove next.events.sum(event => winding_if(event, :appears)) == 0
  prove every at: F64 {
    total_at(ended, at, :appears) == 0 and total_at(ended, at, :cancels) == 0
  }

  prove every at: F64 {
    total_at(next.events, at, :appears) == 0 and total_at(next.events, at, :cancels) == 0
  }
}

pub proof fn rest_total(points: [Tracked], ids: Set<Int>) {
  claim points.filter(point => not ids.has(point.id)).sum(point => point.calm.winding())
    == points.sum(point => point.calm.winding()) - total_of(points, ids)
}
