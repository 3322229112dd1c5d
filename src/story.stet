// Follows the calm points around the loop, as they appear, drift and cancel.
import ./calm { Calm }
import ./scene { Scene }
import ./sphere { Vector }
import ./weather { Weather }

// A calm point keeps its id for as long as it lasts. Ids count from 1.
pub data Tracked { id: Int, calm: Calm }

// All the calm points at one time.
pub type Census { pub readonly time: F64, pub readonly points: List<Tracked> }
  claim @points.sum(point => point.calm.winding()) == 2

pub type Change = appears | cancels | becomes(calm.Kind)

// For `becomes`, `point` is as it was before.
pub data Event { time: F64, point: Tracked, change: Change }

// `censuses` has one for each frame, and then one for the end of the loop. That one has the same
// calm points as the first, in the same order, though their ids may differ.
pub data Story { censuses: List<Census>, events: List<Event> }

// Between two looks, a calm point may drift this far, in radians, and still be recognized.
const max_drift = 0.05

// However few frames there are, we look this often, and up to this often when something happens.
const longest_step = 1.0 / 200.0
const shortest_step = 1e-5

// Fails if the scene has no calm points to follow for a stretch of time.
pub fn follow(scene: Scene, frame_count: Int) -> Story {
  require frame_count >= 1

  weather = Weather.of(scene)
  first = Census.of(0.0, calm.find_calms(weather.wind_at(0.0)), index => index + 1)
  var follower = Follower { latest: first, last_id: first.points.size }
  var censuses: List<Census> = [first]
  for frame in 1..=frame_count {
    time = F64(frame) / F64(frame_count)
    follower.advance(weather, time, follower.latest.calms_at(weather, time))
    censuses.push(follower.latest)
  }

  Story { censuses, events: follower.events }
}

// Returns where a calm point of a frame is, and then where it was in up to `count` earlier frames.
// Before the first frame comes the last.
pub fn Story.trail(self, frame: Int, point: Tracked, count: Int) -> List<Vector> {
  var trail: List<Vector> = [point.calm.point], at = frame, id = point.id
  for _ in 0..count {
    if at == 0 {
      index = @censuses[0].points.find_where(each => each.id == id) else panic("it's in this frame")
      at = @censuses.size - 1
      id = @censuses[at].points[index].id
    }

    at -= 1
    earlier = @censuses[at].points.first_where(each => each.id == id) else break
    trail.push(earlier.calm.point)
  }

  trail
}

fn Census.of(time: F64, calms: [Calm], id_of: fn(Int) -> Int) -> Census {
  proved require calms.sum(calm => calm.winding()) == 2

  var points = List<Tracked>()
  for index, calm in calms { points.push(Tracked { id: id_of(index), calm }) }

  Census { time, points }
}

// Returns the calm points at another time. The search is slow if the wind is nearly calm along a
// line, so it isn't repeated while the wind stays the same.
fn Census.calms_at(self, weather: Weather, time: F64) -> List<Calm> {
  claim result.sum(calm => calm.winding()) == 2

  wind = weather.wind_at(time)
  if wind == weather.wind_at(@time) {
    @points.map(point => point.calm)
  } else {
    calm.find_calms(wind)
  }
}

type Follower { latest: Census, last_id: Int, events: List<Event> = [] }

// Moves on to `time`, when the calm points are `calms`. If anything more than a short drift has
// happened, it looks halfway first, which pins down when that was.
fn Follower.advance(edit self, weather: Weather, time: F64, calms: [Calm]) {
  proved require calms.sum(calm => calm.winding()) == 2

  before = @latest.points.map(point => point.calm)
  origins = match_up(before, calms)
  step = time - @latest.time
  if step > longest_step or (step > shortest_step and not only_drifts(before, calms, origins)) {
    halfway = time - step / 2.0
    @advance(weather, halfway, @latest.calms_at(weather, halfway))
    @advance(weather, time, calms)
    return
  }

  ids = @record_events(time, calms, origins)
  @latest = Census.of(time, calms, index => ids[index])
}

// Returns an id for each of `calms`.
fn Follower.record_events(edit self, time: F64, calms: [Calm], origins: [Int?]) -> List<Int> {
  for index, point in @latest.points {
    if not origins.has(index) { @events.push(Event { time, point, change: :cancels }) }
  }

  var ids = List<Int>()
  for index, calm in calms {
    if origins[index] is some(origin) {
      point = @latest.points[origin]
      ids.push(point.id)
      if calm.kind != point.calm.kind {
        @events.push(Event { time, point, change: :becomes(calm.kind) })
      }
    } else {
      @last_id += 1
      ids.push(@last_id)
      @events.push(Event { time, point: Tracked { id: @last_id, calm }, change: :appears })
    }
  }

  ids
}

fn only_drifts(before: [Calm], after: [Calm], origins: [Int?]) -> Bool {
  if before.size != after.size { return false }
  for index, calm in after {
    origin = origins[index] else return false
    if calm.kind != before[origin].kind or distance(before[origin], calm) > max_drift {
      return false
    }
  }

  true
}

fn distance(a: Calm, b: Calm) -> F64 { sphere.angle_between(a.point, b.point) }

// Returns, for each of `after`, which of `before` it was, if any. Only equal winding numbers match,
// nearest first. As the wind dies away for an instant, a calm point can leap across the globe. So
// distant ones match too, for as long as those that are left over couldn't cancel each other.
fn match_up(before: [Calm], after: [Calm]) -> List<Int?> {
  var pairs = List<(F64, Int, Int)>()
  for from, earlier in before {
    for to, later in after {
      if earlier.winding() == later.winding() { pairs.push((distance(earlier, later), from, to)) }
    }
  }

  var origins = List<Int?>.filled(after.size, none), left_over = before.sum(calm => calm.winding())
  for (apart, from, to) in pairs.sorted_by(pair => pair.0) {
    if origins[to] is not none or origins.has(from) { continue }
    if apart <= max_drift or left_over.sign() == before[from].winding() {
      origins[to] = from
      left_over -= before[from].winding()
    }
  }

  origins
}
