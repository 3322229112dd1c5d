// Follows the calm points around the loop, as they appear, drift and cancel.
import ./calm { Calm }
import ./matching { distance, has_jump, match_up, max_drift, only_drifts }
import ./scene { Scene }
import ./sphere { Vector }
import ./weather { Weather }
import ./wind { Wind }

// A calm point keeps its id for as long as it lasts. Ids count from 1.
pub data Tracked { id: Int, calm: Calm }

// The wind that's shown at one time, and all its calm points.
pub type Census {
  pub readonly time: F64,
  pub readonly wind: Wind,
  pub readonly points: List<Tracked>,
}
  claim @points.sum(point => point.calm.winding()) == 2

pub type Change = appears | cancels | becomes(calm.Kind)

// For `becomes`, `point` is as it was before.
pub data Event { time: F64, point: Tracked, change: Change }

// The calm point with this id was somewhere else after an instant of calm, and took no route there.
pub data Leap { time: F64, id: Int }

// `censuses` has one for each frame, and then one for the end of the loop. That one has the same
// calm points as the first, in the same order, though their ids may differ.
pub data Story { censuses: List<Census>, events: List<Event>, leaps: List<Leap> }

// However few frames there are, we look this often, and up to this often when something happens.
const longest_step = 1.0 / 200.0
const shortest_step = 1e-5

// Where the gusts nearly cancel, a calm point can cross the globe within the shortest step. Then we
// look up to this often, until nothing jumps.
const racing_step = 1e-11

// Fails if the scene has no calm points to follow for a stretch of time.
pub fn follow(scene: Scene, frame_count: Int) -> Story {
  require frame_count >= 1

  weather = Weather.of(scene)
  wind = weather.wind_at(0.0)
  start = Look { time: 0.0, wind, calms: calm.find_calms(wind) }
  first = Census.of(start, index => index + 1)
  var follower = Follower { latest: first, last_id: first.points.size }
  var censuses: List<Census> = [first]
  for frame in 1..=frame_count {
    time = F64(frame) / F64(frame_count)
    look = if frame == frame_count {
      Look { ..copy start, time }
    } else {
      follower.latest.look_at(weather, time)
    }

    follower.advance(weather, look)
    censuses.push(follower.latest)
  }

  Story { censuses, events: follower.events, leaps: follower.leaps }
}

// Returns where a calm point of a frame is, and then where it was in up to `count` earlier frames.
// Before the first frame comes the last. It stops at a leap.
pub fn Story.trail(self, frame: Int, point: Tracked, count: Int) -> List<Vector> {
  var trail: List<Vector> = [point.calm.point], at = frame, id = point.id
  for _ in 0..count {
    if at == 0 {
      index = @censuses[0].points.find_where(each => each.id == id) else panic("it's in this frame")
      at = @censuses.size - 1
      id = @censuses[at].points[index].id
    }

    at -= 1
    (from, to) = (@censuses[at].time, @censuses[at + 1].time)
    if @leaps.any(leap => leap.id == id and from < leap.time <= to) { break }
    earlier = @censuses[at].points.first_where(each => each.id == id) else break
    trail.push(earlier.calm.point)
  }

  trail
}

// A census whose calm points have no ids yet.
type Look { time: F64, wind: Wind, calms: List<Calm> }
  claim @calms.sum(calm => calm.winding()) == 2

fn Census.of(look: Look, id_of: fn(Int) -> Int) -> Census {
  var points = List<Tracked>()
  for index, calm in look.calms { points.push(Tracked { id: id_of(index), calm }) }

  Census { time: look.time, wind: look.wind, points }
}

// Looks at another time. The search is slow if the wind is nearly calm along a line, so it isn't
// repeated while the wind stays the same.
fn Census.look_at(self, weather: Weather, time: F64) -> Look {
  wind = weather.wind_at(time, @wind)
  calms = if wind == @wind { @points.map(point => point.calm) } else { calm.find_calms(wind) }
  Look { time, wind, calms }
}

type Follower { latest: Census, last_id: Int, events: List<Event> = [], leaps: List<Leap> = [] }

// Moves on to `look`. If anything more than a short drift has happened, it looks halfway first,
// which pins down when that was.
fn Follower.advance(edit self, weather: Weather, look: Look) {
  before = @latest.points.map(point => point.calm)
  origins = match_up(before, look.calms)
  step = look.time - @latest.time
  needs_closer_look = if step > shortest_step {
    step > longest_step or not only_drifts(before, look.calms, origins)
  } else {
    step > racing_step
      and has_jump(before, look.calms, origins)
      and not weather.touches_lull(@latest.time, look.time)
  }

  if needs_closer_look {
    @advance(weather, @latest.look_at(weather, look.time - step / 2.0))
    @advance(weather, look)
    return
  }

  ids = @record_events(look.time, look.calms, origins)
  for index, calm in look.calms {
    if origins[index] is some(origin)
        and distance(before[origin], calm) > max_drift
        and weather.has_lull(@latest.time, look.time) {
      @leaps.push(Leap { time: look.time, id: ids[index] })
    }
  }

  @latest = Census.of(look, index => ids[index])
}

// Returns an id for each of `calms`.
fn Follower.record_events(edit self, time: F64, calms: [Calm], origins: [Int?]) -> List<Int> {
  for index, point in @latest.points {
    if not origins.has(index) { @events.push(Event { time, point, change: :cancels }) }
  }

  var ids = List<Int>()
  for index, calm in calms {
    if origins[index] is some(origin) {
      point = @latest.points[origin]
      ids.push(point.id)
      if calm.kind != point.calm.kind {
        @events.push(Event { time, point, change: :becomes(calm.kind) })
      }
    } else {
      @last_id += 1
      ids.push(@last_id)
      @events.push(Event { time, point: Tracked { id: @last_id, calm }, change: :appears })
    }
  }

  ids
}
