// Numbers the calm points, and lists what becomes of them.
part proofs/ledger

import ./calm { Calm, Kind }
import ./matching { Pair }
import ./sphere { Vector }

// A calm point keeps its id for as long as it lasts. Ids count from 1.
pub data Tracked { id: Int, calm: Calm }

// Such as "#4 saddle -1", in the report and in the pictures.
pub fn Tracked.label(self) -> Text { "#{@id} {@calm.label()}" }

pub type Change = appears | cancels | becomes(Kind)

// For `becomes`, `point` is as it was before. `meeting` is where it meets its partner, if it does.
pub data Event { time: F64, point: Tracked, change: Change, meeting: Vector? = none }

pub fn Event.place(self) -> Vector { @meeting else @point.calm.point }

// The events of two calm points that appear together, or cancel together.
pub data Partners { plus: Event, minus: Event }
  where plus.time == minus.time
    and plus.change == minus.change
    and plus.point.calm.winding() == -minus.point.calm.winding()

// Takes a ledger's events, or those of whole pairs. It lists each that appears or cancels next to
// its partner, and no other module should rely on that.
pub fn partners_in(events: [Event]) -> List<Partners> {
  claim are_paired_off(events.filter(event => event.change is :appears | :cancels), result)

  ends = events.filter(event => event.change is :appears | :cancels)
  if ends.size % 2 != 0 { panic("each has a partner") }
  List.filled_by(ends.size / 2, at => Partners { plus: ends[2 * at], minus: ends[2 * at + 1] })
}

// Each of `ends` is in just one of `pairs`.
pub spec fn are_paired_off(ends: [Event], pairs: [Partners]) -> Bool {
  ends.size == 2 * pairs.size and every at, pair in pairs {
    identical(pair.plus, ends[2 * at]) and identical(pair.minus, ends[2 * at + 1])
  }
}

// `events` lead from `start`, at time 0, to `points`, at `time`.
pub type Ledger {
  pub readonly start: List<Tracked>,
  pub readonly time: F64 = 0.0,
  pub readonly points: List<Tracked>,
  pub readonly events: List<Event> = [],
  last_id: Int,
}
  claim every event in @events { event.time <= @time }
  claim accounts_for(@start, @events, @time, @points)
  claim come_in_pairs(@events)
  claim renumbers_none(@events)
  claim every id: Int { times_given(@start, @events, id) <= Int(id <= @last_id) }

// The events up to `time` turn `start` into `points`, with the right id and kind for each.
pub spec fn accounts_for(start: [Tracked], events: [Event], time: F64, points: [Tracked]) -> Bool {
  every name: Name {
    held(points, name) == held(start, name) + gained_by(events, time, name)
  }
}

pub data Name { id: Int, kind: Kind }

spec fn is_named(point: Tracked, name: Name) -> Bool {
  point.id == name.id and point.calm.kind == name.kind
}

pub spec fn held(points: [Tracked], name: Name) -> Int {
  points.count(point => is_named(point, name))
}

// The total of the winding numbers of the points that have these ids.
pub spec fn total_of(points: [Tracked], ids: Set<Int>) -> Int {
  points.sum(point => if ids.has(point.id) { point.calm.winding() } else { 0 })
}

pub spec fn gained_by(events: [Event], time: F64, name: Name) -> Int {
  events.sum(event => if event.time <= time { gain(event, name) } else { 0 })
}

spec fn gain(event: Event, name: Name) -> Int {
  own = Int(is_named(event.point, name))
  match event.change {
    :appears => own
    :cancels => -own
    :becomes(kind) => Int(event.point.id == name.id and kind == name.kind) - own
  }
}

// Those that appear at one time total 0, and so do those that cancel. One that changes its kind
// keeps its winding number.
pub spec fn come_in_pairs(events: [Event]) -> Bool {
  (every time: F64 {
    total_at(events, time, :appears) == 0 and total_at(events, time, :cancels) == 0
  }) and every event in events { keeps_winding(event) }
}

spec fn total_at(events: [Event], time: F64, change: Change) -> Int {
  events.sum(event => if event.time == time { winding_if(event, change) } else { 0 })
}

spec fn winding_if(event: Event, change: Change) -> Int {
  if event.change == change { event.point.calm.winding() } else { 0 }
}

pub spec fn keeps_winding(event: Event) -> Bool {
  if event.change is :becomes(kind) {
    kind != event.point.calm.kind and kind.winding == event.point.calm.winding()
  }
}

// No calm point cancels just as one with its winding number appears close by.
pub spec fn renumbers_none(events: [Event]) -> Bool {
  every gone in events {
    every new in events {
      if gone.change is :cancels
          and new.change is :appears
          and gone.time == new.time
          and gone.point.calm.winding() == new.point.calm.winding() {
        not matching.is_near(gone.point.calm, new.point.calm)
      }
    }
  }
}

pub spec fn times_given(start: [Tracked], events: [Event], id: Int) -> Int {
  start.count(point => point.id == id) + times_born(events, id)
}

spec fn times_born(events: [Event], id: Int) -> Int {
  events.count(event => event.change is :appears and event.point.id == id)
}

pub fn Ledger.new(calms: [Calm]) -> Ledger {
  claim identical(calms_of(result.points), calms) and identical(result.start, result.points)
  claim result.time == 0.0

  var points = List<Tracked>()
  for index, calm in calms { points.push(Tracked { id: index + 1, calm }) }

  Ledger { start: points, points, last_id: points.size }
}

pub fn calms_of(points: [Tracked]) -> List<Calm> { points.map(point => point.calm) }

// Moves on to a later time. `origins` says which of the ledger's points each of `calms` was.
// `gone` pairs off the rest of its points, and `new` the rest of `calms`. Those are listed and
// numbered pair by pair, with the +1 first.
pub fn Ledger.record(
  edit self,
  time: F64,
  calms: [Calm],
  origins: [Int?],
  gone: [Pair],
  new: [Pair],
) {
  proved require @time < time and matching.is_sound(calms_of(@points), calms, origins)
  claim @time == time and identical(calms_of(@points), calms) and identical(@start, old @start)
  claim keeps_past(old self, self)

  ended = cancellations(time, @points, origins, gone)
  next = successors(time, @points, calms, origins, new, @last_id)
  proof step_is_sound(self, time, calms, origins, ended, next)
  @events.append(ended + next.events)
  (@time, @points, @last_id) = (time, next.points, next.last_id)
}

// Numbers the calm points of a later time without moving on to it, so it leaves no trace.
pub fn Ledger.glimpse(self, time: F64, calms: [Calm], origins: [Int?]) -> List<Tracked> {
  proved require @time <= time and matching.is_one_to_one(calms_of(@points), calms, origins)
  proved require matching.only_drifts(calms_of(@points), calms, origins)
  claim identical(calms_of(result), calms) and accounts_for(@start, @events, time, result)

  var points = List<Tracked>()
  for to, calm in calms {
    invariant identical(calms_of(points), calms[..to])
    invariant every name: Name {
      held(points, name) == inherited(@points, origins[..to], name)
    }

    from = origins[to] else panic("each has a match")
    points.push(Tracked { id: @points[from].id, calm })
  }

  prove every name: Name { inherited(@points, origins, name) == held(@points, name) } by {
    matched_are_inherited(@points, origins, name)
  }

  prove every name: Name {
    gained_by(@events, time, name) == gained_by(@events, @time, name)
  }

  points
}

// Nothing has changed in what had happened before the time of `after`.
pub spec fn keeps_past(before: Ledger, after: Ledger) -> Bool {
  every time: F64 {
    every name: Name {
      if time < after.time {
        gained_by(after.events, time, name) == gained_by(before.events, time, name)
      }
    }
  }
}

fn cancellations(time: F64, before: [Tracked], origins: [Int?], gone: [Pair]) -> List<Event> {
  claim are_cancellations(result, time, before, origins, before.size)

  var events = List<Event>()
  for from, point in before {
    invariant are_cancellations(events, time, before, origins, from)

    if not origins.has(from) {
      events.push(Event { time, point, change: :cancels, meeting: meeting_of(gone, from) })
    }
  }

  ids = in_order(gone).map(from => before[from].id)
  events.sorted_by(event => ids.find(event.point.id) else panic("it has a partner"))
}

fn in_order(pairs: [Pair]) -> List<Int> { pairs.flat_map(pair => [pair.plus, pair.minus]) }

fn meeting_of(pairs: [Pair], index: Int) -> Vector? {
  pair = pairs.first_where(each => each.plus == index or each.minus == index)
    else panic("it has a partner")
  pair.meeting
}

// The calm points with their ids, and which of them have just appeared or changed their kinds.
type Successors { points: List<Tracked> = [], events: List<Event> = [], last_id: Int }

fn successors(
  time: F64,
  before: [Tracked],
  calms: [Calm],
  origins: [Int?],
  new: [Pair],
  last_id: Int,
) -> Successors {
  proved require matching.is_one_to_one(calms_of(before), calms, origins)
  claim are_successors(result, time, before, calms, origins, last_id, calms.size)

  order = in_order(new)
  var next = Successors { last_id: last_id + order.size }
  for to, calm in calms {
    invariant are_successors(next, time, before, calms, origins, last_id, to)
    invariant next.last_id == last_id + order.size
    invariant every event in next.events {
      if event.change is :appears {
        last_id < event.point.id <= next.last_id and order[event.point.id - last_id - 1] < to
      }
    }

    if origins[to] is some(from) {
      point = before[from]
      next.points.push(Tracked { id: point.id, calm })
      if calm.kind != point.calm.kind {
        next.events.push(Event { time, point, change: :becomes(calm.kind) })
      }
    } else {
      rank = order.find(to) else panic("it has a partner")
      point = Tracked { id: last_id + 1 + rank, calm }
      next.points.push(point)
      next.events.push(Event { time, point, change: :appears, meeting: meeting_of(new, to) })
    }
  }

  next.events.sort_by(event => max(event.point.id, last_id))
  next
}
