// Chooses when to look, between two looks that have been taken.
import ./drift { Fix }
import ./look { Look }
import ./matching { has_jump, max_drift, only_drifts }
import ./scene { Scene, instant }
import ./sphere
import ./weather { Weather }

// However few frames there are, we look this often, and up to this often when something happens.
pub const longest_step = 1.0 / 200.0
pub const shortest_step = 1e-5

// While calm points jump, we look up to this often. A gust's change that's `sudden`, or quicker,
// would have too few such steps, so it's taken as an instant.
const finest_step = instant / 400.0
pub const sudden = instant / 10.0

// However quickly a gust goes from one pose to its next, we look this many times on the way, but no
// more often than the shortest step.
const looks_in_change = 10.0

pub const most_frames = 10_000

// Returns a time between two looks at which to look as well, if they leave anything open. It isn't
// given the frames, so they can't sway it.
pub fn closer_time(weather: Weather, due: [F64], from: Look, to: Look, origins: [Int?]) -> F64? {
  proved require 0.0 <= from.time < to.time <= 1.0
  claim if result is some(time) { from.time < time < to.time }

  step = to.time - from.time
  quickest = weather.scene.quickest_change(from.time, to.time)
  longest = min(longest_step, quickest / looks_in_change)
  if step > max(longest, shortest_step) { return halfway(from.time, to.time) }
  if due.first_where(each => from.time < each < to.time) is some(time) { return time }
  is_eventful = not only_drifts(from.calms, to.calms, origins)
  if step > shortest_step {
    is_open = is_eventful or has_mix_up(weather.scene, from, to, origins)
    return if is_open { halfway(from.time, to.time) } else { none }
  }

  // Whatever their number, no frame may come between an event and the look that finds it.
  if is_eventful and any_frame_between(from.time, to.time) is some(time) { return time }

  // Where the gusts nearly cancel, a calm point can cross the globe within the shortest step. Then
  // we look closer until nothing jumps, and until the wind changes evenly across each event.
  if step <= finest_step or step <= instant and quickest < sudden { return none }
  is_racing = has_jump(from.calms, to.calms, origins)
    or is_eventful and step > quickest / 1000.0
    or has_mix_up(weather.scene, from, to, origins)
  if is_racing and not weather.has_lull(from.time, to.time) {
    halfway(from.time, to.time)
  } else {
    none
  }
}

// Whether a calm point, carried from one look to the other, turns out to be another than its match,
// or rushes away from it until it's too fast to carry.
pub fn has_mix_up(scene: Scene, from: Look, to: Look, origins: [Int?]) -> Bool {
  if from.wind.is_same(to.wind) { return false }
  for index, calm in to.calms {
    origin = origins[index] else continue
    last = drift.carry(scene, Fix { time: from.time, point: from.calms[origin].point }, to.time)
    is_astray = if last.time == to.time {
      not last.is_at(calm.point) and to.calms.any(other => last.is_at(other.point))
    } else {
      sphere.angle_between(last.point, calm.point) > max_drift
    }

    if is_astray { return true }
  }

  false
}

// Of the times between these two that some number of frames would show, returns the middlemost.
fn any_frame_between(from: F64, to: F64) -> F64? {
  claim if result is some(time) { from < time < to }

  middle = (from + to) / 2.0
  List
    .filled_by(most_frames, index => (middle * F64(index + 1)).round() / F64(index + 1))
    .filter(time => from < time < to)
    .min_by(time => (time - middle).abs())
}

fn halfway(from: F64, to: F64) -> F64 {
  proved require 0.0 <= from < to <= 1.0 and to - from > finest_step
  claim from < result < to

  to - (to - from) / 2.0
}
