// Chooses when to look. A step is cut in two for as long as it leaves anything open, and the
// shorter it is, the more it takes to cut it again.
import ./scene { instant }
import ./step { Step }
import ./weather { Weather }

// However few frames there are, we look this often, and up to this often when something happens.
pub const longest_step = 1.0 / 200.0
pub const shortest_step = 1e-5

// While calm points race, we look up to this often. Times are too coarse for less.
const finest_step = instant / 400.0

// A gust's change that's quicker than this would have too few such steps, so it's an instant.
pub const sudden = instant / 10.0

// However quickly a gust goes from one pose to its next, we look this many times on the way, but no
// more often than the shortest step.
const steps_in_change = 10.0

// Over one of this many parts of a gust's change, the wind changes evenly.
const even_parts_of_change = 1000.0

pub const most_frames = 10_000

// Returns a time within the step at which to look as well, if it needs one. `due` has the
// forecast's times. This isn't given the frames, so they can't sway it.
pub fn closer_time(weather: Weather, due: [F64], step: Step) -> F64? {
  proved require 0.0 <= step.from.time < step.to.time <= 1.0
  claim if result is some(time) { step.from.time < time < step.to.time }

  quickest = weather.scene.quickest_change(step.from.time, step.to.time)
  match scale_of(step.length(), quickest) {
    :too_long => halfway(step)
    :ordinary => first_due(due, step) else halfway_if(not step.is_plain(weather.scene), step)
    :short => first_due(due, step)
      else frame_before_event(step)
      else halfway_if(is_race(weather, step, quickest), step)
    :finest => first_due(due, step) else frame_before_event(step)
  }
}

// A short step times an event well enough for the report, and the finest can't usefully be halved.
type Scale = too_long | ordinary | short | finest

// `quickest` is the time that the quickest change of a gust takes, of those under way in the step.
fn scale_of(length: F64, quickest: F64) -> Scale {
  longest = max(min(longest_step, quickest / steps_in_change), shortest_step)
  finest = if quickest < sudden { instant } else { finest_step }
  if length > longest {
    :too_long
  } else if length > shortest_step {
    :ordinary
  } else if length > finest {
    :short
  } else {
    :finest
  }
}

fn first_due(due: [F64], step: Step) -> F64? {
  due.first_where(time => step.from.time < time < step.to.time)
}

// Whatever their number, no frame may come between an event and the look that finds it.
fn frame_before_event(step: Step) -> F64? {
  if step.is_eventful() { any_frame_between(step.from.time, step.to.time) } else { none }
}

// Of the times between these two that some number of frames would show, returns the middlemost.
fn any_frame_between(from: F64, to: F64) -> F64? {
  claim if result is some(time) { from < time < to }

  middle = (from + to) / 2.0
  List
    .filled_by(most_frames, index => (middle * F64(index + 1)).round() / F64(index + 1))
    .filter(time => from < time < to)
    .min_by(time => (time - middle).abs())
}

// Where the gusts nearly cancel, a calm point can cross the globe within the shortest step. Then we
// look closer until nothing jumps, and until the wind changes evenly across each event. That's no
// use if they do cancel, since then the wind itself may jump.
fn is_race(weather: Weather, step: Step, quickest: F64) -> Bool {
  is_unsettled = step.has_jump()
    or step.is_eventful() and step.length() > quickest / even_parts_of_change
    or step.has_mix_up(weather.scene)
  is_unsettled and not weather.has_lull(step.from.time, step.to.time)
}

fn halfway_if(is_needed: Bool, step: Step) -> F64? {
  proved require 0.0 <= step.from.time < step.to.time <= 1.0 and step.length() > finest_step

  if is_needed { halfway(step) } else { none }
}

fn halfway(step: Step) -> F64 {
  proved require 0.0 <= step.from.time < step.to.time <= 1.0 and step.length() > finest_step
  claim step.from.time < result < step.to.time

  step.to.time - step.length() / 2.0
}
