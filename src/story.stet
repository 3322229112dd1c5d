// Follows the calm points around the loop, as they appear, drift and cancel.
part dash

import ./calm { Calm }
import ./drift { Fix }
import ./forecast
import ./ledger { Event, Ledger, Tracked }
import ./lull
import ./matching { Pair, distance, has_jump, match_up, max_drift, only_drifts }
import ./scene { Scene, instant }
import ./sphere { Vector }
import ./weather { Weather, cancels_twice_running, has_no_lasting_calm, shows }
import ./wind { Wind }

// The wind that's shown at one time, and all its calm points.
pub type Census {
  pub readonly time: F64,
  pub readonly wind: Wind,
  pub readonly points: List<Tracked>,
}
  claim @points.sum(point => point.calm.winding()) == 2
  claim are_calms_of(@wind, ledger.calms_of(@points))

// The wind's calm points can be counted, and these are the ones that the search finds in it.
spec fn are_calms_of(wind: Wind, calms: [Calm]) -> Bool {
  lull.clarity(wind).is_countable and identical(calms, calm.find_calms(wind))
}

// The calm point with this id was somewhere else after an instant of calm, and took no route there.
pub data Leap { time: F64, id: Int }

// `censuses` has one for each frame, and then one for the end of the loop. That one has the same
// calm points as the first, in the same order, though their ids may differ. `looks` has one for
// each time that the story looked, from 0 to 1. `left_out` has the ids of the points that the
// report and the pictures don't show. The other fields still have those.
pub type Story {
  pub readonly weather: Weather,
  pub readonly censuses: List<Census>,
  pub readonly looks: List<Census>,
  pub readonly events: List<Event>,
  pub readonly leaps: List<Leap>,
  pub readonly left_out: Set<Int> = Set(),
}
  claim has_no_lasting_calm(@weather.scene)
  claim @censuses.size >= 2
  claim every frame, census in @censuses[..@censuses.size - 1] {
    is_frame(@weather.scene, frame, @censuses.size - 1, census)
  }
  // The loop ends with the very wind that it began with.
  claim @censuses[@censuses.size - 1].time == 1.0
  claim identical(@censuses[@censuses.size - 1].wind, @censuses[0].wind)
  claim every census in @censuses {
    ledger.accounts_for(@censuses[0].points, @events, census.time, census.points)
  }
  claim ledger.come_in_pairs(@events)
  claim ledger.renumbers_none(@events)
  // No id is given to two calm points, even at different times.
  claim every id: Int { ledger.times_given(@censuses[0].points, @events, id) <= 1 }
  claim every census in @censuses { ledger.total_of(census.points, @left_out) == 0 }

// Frames are evenly spaced in time, and each has the scene's wind.
spec fn is_frame(scene: Scene, frame: Int, frame_count: Int, census: Census) -> Bool {
  census.time == F64(frame) / F64(frame_count) and shows(scene, census.time, census.wind)
}

// However few frames there are, we look this often, and up to this often when something happens.
const longest_step = 1.0 / 200.0
pub const shortest_step = 1e-5

// While calm points jump, we look up to this often. A gust's change that's `sudden`, or quicker,
// would have too few such steps, so it's taken as an instant.
const finest_step = instant / 400.0
const sudden = instant / 10.0

// However quickly a gust goes from one pose to its next, we look this many times on the way, but no
// more often than the shortest step.
const looks_in_change = 10.0

const most_frames = 10_000

// Fails if the scene has no calm points to follow for a stretch of time.
pub fn follow(scene: Scene, frame_count: Int) -> Story {
  require 1 <= frame_count <= most_frames
  claim if succeeds {
    identical(result.weather.scene, scene) and result.censuses.size == frame_count + 1
  }

  claim if fails { cancels_twice_running(scene) }

  weather = Weather.of(scene)
  wind = weather.wind_at(0.0)
  start = Look { time: 0.0, wind, calms: calm.find_calms(wind) }
  var follower = Follower(weather, frame_count, start)
  follower.advance(Look { ..start, time: 1.0 })
  follower.finish()
}

fn time_of(frame: Int, frame_count: Int) -> F64 {
  proved require 0 <= frame < frame_count <= most_frames
  claim result == F64(frame) / F64(frame_count) and 0.0 <= result < 1.0
  claim frame == 0 or F64(frame - 1) / F64(frame_count) < result

  F64(frame) / F64(frame_count)
}

pub fn Story.leave_out(edit self, take ids: Set<Int>) {
  proved require every census in @censuses { ledger.total_of(census.points, ids) == 0 }

  @left_out = ids
}

pub fn Story.is_shown(self, id: Int) -> Bool { not @left_out.has(id) }

pub fn Story.shown_points(self, frame: Int) -> List<Tracked> {
  claim result.sum(point => point.calm.winding()) == 2

  points = @censuses[frame].points
  proof ledger.rest_total(points, @left_out)
  points.filter(point => @is_shown(point.id))
}

pub fn Story.shown_events(self) -> List<Event> {
  @events.filter(event => @is_shown(event.point.id))
}

// Returns where a calm point of a frame is, and then where it was in up to `count` earlier frames.
// Before the first frame comes the last. It stops at a leap.
pub fn Story.trail(self, frame: Int, point: Tracked, count: Int) -> List<Vector> {
  var trail: List<Vector> = [point.calm.point], at = frame, id = point.id
  for _ in 0..count {
    if at == 0 {
      index = @censuses[0].points.find_where(each => each.id == id) else panic("it's in this frame")
      at = @censuses.size - 1
      id = @censuses[at].points[index].id
    }

    at -= 1
    (from, to) = (@censuses[at].time, @censuses[at + 1].time)
    if @leaps.any(leap => leap.id == id and from < leap.time <= to) { break }
    earlier = @censuses[at].points.first_where(each => each.id == id) else break
    trail.push(earlier.calm.point)
  }

  trail
}

// Returns the last look up to `time`, whose numbers and kinds still hold then.
pub fn Story.look_before(self, time: F64) -> read Census {
  @looks[@looks.partition_point(look => look.time <= time) - 1]
}

// A census whose calm points have no ids yet.
type Look { time: F64, wind: Wind, calms: List<Calm> }
  claim @calms.sum(calm => calm.winding()) == 2
  claim are_calms_of(@wind, @calms)

// Looks at another time. The search is slow if the wind is nearly calm along a line, so it isn't
// repeated while the wind stays the same.
fn Look.look_at(self, weather: Weather, time: F64) -> Look {
  claim identical(result.time, time) and shows(weather.scene, time, result.wind)

  wind = weather.wind_at(time, @wind)
  calms = if wind.is_same(@wind) { @calms } else { calm.find_calms(wind) }
  Look { time, wind, calms }
}

// Says where each of these pairs of its calm points meets. They aren't there in `other`, which is
// just before or after. Across an instant of calm, or while the gusts cancel, they don't meet.
fn Look.with_meetings(self, weather: Weather, take pairs: List<Pair>, other: Look) -> List<Pair> {
  if pairs.is_empty() or weather.has_lull(min(@time, other.time), max(@time, other.time)) {
    return pairs
  }

  for edit pair in pairs {
    (plus, minus) = (@calms[pair.plus], @calms[pair.minus])
    if distance(plus, minus) < matching.max_parting {
      pair.meeting = @meeting(weather.scene, plus.point, minus.point, other)
    }
  }

  pairs
}

// The two go on for a little while after they're too close to be told apart.
fn Look.meeting(self, scene: Scene, plus: Vector, minus: Vector, other: Look) -> Vector {
  // Times are too coarse for a pair this quick, so it's carried for a thousand such steps instead.
  if (other.time - @time).abs() < 100.0 * instant {
    return drift.meeting(plus, minus, 0.0, 1000.0, steps => @wind.mix(other.wind, steps))
  }

  end = if other.time > @time {
    min(@time + longest_step, 1.0)
  } else {
    max(@time - longest_step, 0.0)
  }

  drift.meeting(plus, minus, @time, end, time => scene.wind_at(time))
}

// `due` has the times at which the forecast says to look. `censuses` has one for each frame up to
// the latest look.
type Follower {
  weather: Weather,
  due: List<F64>,
  frame_count: Int,
  latest: Look,
  ledger: Ledger,
  censuses: List<Census>,
  looks: List<Census>,
  leaps: List<Leap> = [],
}
  claim 0.0 <= @latest.time == @ledger.time
  claim identical(@latest.calms, ledger.calms_of(@ledger.points))
  claim 1 <= @censuses.size <= @frame_count <= most_frames
  claim identical(@censuses[0].points, @ledger.start)
  claim @censuses.size == @frame_count or @latest.time < F64(@censuses.size) / F64(@frame_count)
  claim every frame, census in @censuses { is_frame(@weather.scene, frame, @frame_count, census) }
  claim every census in @censuses {
    census.time <= @ledger.time
      and ledger.accounts_for(@ledger.start, @ledger.events, census.time, census.points)
  }

fn Follower.new(weather: Weather, frame_count: Int, start: Look) -> Follower {
  proved require 1 <= frame_count <= most_frames
  proved require start.time == 0.0 and shows(weather.scene, start.time, start.wind)
  claim identical(result.weather, weather) and result.frame_count == frame_count
  claim identical(result.latest, start) and identical(result.censuses[0].wind, start.wind)

  ledger = Ledger(start.calms)
  first = Census { time: start.time, wind: start.wind, points: ledger.points }
  due = forecast.times_to_look(weather)
  Follower { weather, due, frame_count, latest: start, ledger, censuses: [first], looks: [first] }
}

// Moves on to `look`, by way of any closer looks that it takes to pin down what happens. Those
// don't depend on the frames, unless one shows something that they've missed.
fn Follower.advance(edit self, look: Look) {
  proved require @latest.time < look.time <= 1.0
  proved require look.time == 1.0 or shows(@weather.scene, look.time, look.wind)
  claim identical(@latest, look) and identical(@censuses[0], old @censuses[0])
  claim identical(@weather, old @weather) and @frame_count == old @frame_count

  origins = match_up(@latest.calms, look.calms)
  if closer_time(@weather, @due, @latest, look, origins) is some(time) {
    @advance(@latest.look_at(@weather, time))
    @advance(look)
    return
  }

  var passed = List<Census>()
  while @frame_time(@censuses.size + passed.size) is some(time) and time < look.time {
    invariant identical(self, old self) and @are_next_frames(passed, look.time)
    invariant @censuses.size + passed.size == @frame_count
      or @latest.time < F64(@censuses.size + passed.size) / F64(@frame_count)

    seen = @latest.look_at(@weather, time)
    sources = match_up(@latest.calms, seen.calms)
    if not only_drifts(@latest.calms, seen.calms, sources)
        or has_mix_up(@weather.scene, @latest, seen, sources) {
      @advance(seen)
      @advance(look)
      return
    }

    points = @ledger.glimpse(time, seen.calms, sources)
    passed.push(Census { time, wind: seen.wind, points })
  }

  // A mixed look is never a frame. No frame is ever within a step that has a jump.
  if passed.is_empty() {
    for mixed in dash_looks(@weather, @latest, look, origins) { @record(mixed, passed) }
  }

  @record(look, passed)
}

// These are the frames after those in `censuses`. They come before `end`, and have the ledger's ids
// and kinds.
spec fn Follower.are_next_frames(self, passed: [Census], end: F64) -> Bool {
  @censuses.size + passed.size <= @frame_count and every at, census in passed {
    is_frame(@weather.scene, @censuses.size + at, @frame_count, census)
      and census.time < end
      and ledger.accounts_for(@ledger.start, @ledger.events, census.time, census.points)
  }
}

fn Follower.frame_time(self, frame: Size) -> F64? {
  if frame < @frame_count { time_of(frame, @frame_count) } else { none }
}

// Moves straight on to `look`. `passed` has the frames on the way.
fn Follower.record(edit self, look: Look, passed: [Census]) {
  proved require @latest.time < look.time <= 1.0
  proved require look.time == 1.0
    or shows(@weather.scene, look.time, look.wind)
    or @censuses.size + passed.size == @frame_count
    or look.time < F64(@censuses.size + passed.size) / F64(@frame_count)
  proved require @are_next_frames(passed, look.time)
  proved require @censuses.size + passed.size == @frame_count
    or look.time <= F64(@censuses.size + passed.size) / F64(@frame_count)
  claim identical(@latest, look) and identical(@censuses[0], old @censuses[0])
  claim identical(@weather, old @weather) and @frame_count == old @frame_count

  origins = match_up(@latest.calms, look.calms)
  is_on_frame = @frame_time(@censuses.size + passed.size) == look.time
  gone = @latest.with_meetings(@weather, matching.pairs_gone(@latest.calms, origins), look)
  new = look.with_meetings(@weather, matching.pairs_new(look.calms, origins), @latest)
  @ledger.record(look.time, look.calms, origins, gone, new)
  @censuses.extend(passed)
  prove every frame, census in @censuses { is_frame(@weather.scene, frame, @frame_count, census) }
  if is_on_frame {
    prove look.time == F64(@censuses.size) / F64(@frame_count) and look.time < 1.0
    @censuses.push(Census { time: look.time, wind: look.wind, points: @ledger.points })
  }

  // A calm point that has still gone far, after so close a look, took no route.
  for index, calm in look.calms {
    if origins[index] is some(origin) and distance(@latest.calms[origin], calm) > max_drift {
      @leaps.push(Leap { time: look.time, id: @ledger.points[index].id })
    }
  }

  @looks.push(Census { time: look.time, wind: look.wind, points: @ledger.points })
  @latest = look
}

fn Follower.finish(take self) -> Story {
  proved require has_no_lasting_calm(@weather.scene)
  proved require @latest.time == 1.0 and identical(@latest.wind, @censuses[0].wind)
  claim identical(result.weather, @weather) and result.censuses.size == @frame_count + 1

  Follower { weather, frame_count, latest, ledger, censuses, looks, leaps, .. } = take self

  // No frame is left, since each comes before the end of the loop.
  prove censuses.size == frame_count or time_of(censuses.size, frame_count) < 1.0
  end = Census { time: 1.0, wind: latest.wind, points: ledger.points }
  Story { weather, censuses: censuses + [end], looks, events: ledger.events, leaps }
}

// Returns a time between two looks at which to look as well, if they leave anything open. It isn't
// given the frames, so they can't sway it.
fn closer_time(weather: Weather, due: [F64], from: Look, to: Look, origins: [Int?]) -> F64? {
  proved require 0.0 <= from.time < to.time <= 1.0
  claim if result is some(time) { from.time < time < to.time }

  step = to.time - from.time
  quickest = weather.scene.quickest_change(from.time, to.time)
  longest = min(longest_step, quickest / looks_in_change)
  if step > max(longest, shortest_step) { return halfway(from.time, to.time) }
  if due.first_where(each => from.time < each < to.time) is some(time) { return time }
  is_eventful = not only_drifts(from.calms, to.calms, origins)
  if step > shortest_step {
    is_open = is_eventful or has_mix_up(weather.scene, from, to, origins)
    return if is_open { halfway(from.time, to.time) } else { none }
  }

  // Whatever their number, no frame may come between an event and the look that finds it.
  if is_eventful and any_frame_between(from.time, to.time) is some(time) { return time }

  // Where the gusts nearly cancel, a calm point can cross the globe within the shortest step. Then
  // we look closer until nothing jumps, and until the wind changes evenly across each event.
  if step <= finest_step or step <= instant and quickest < sudden { return none }
  is_racing = has_jump(from.calms, to.calms, origins)
    or is_eventful and step > quickest / 1000.0
    or has_mix_up(weather.scene, from, to, origins)
  if is_racing and not weather.has_lull(from.time, to.time) {
    halfway(from.time, to.time)
  } else {
    none
  }
}

// Whether a calm point, carried from one look to the other, turns out to be another than its match,
// or rushes away from it until it's too fast to carry.
fn has_mix_up(scene: Scene, from: Look, to: Look, origins: [Int?]) -> Bool {
  if from.wind.is_same(to.wind) { return false }
  for index, calm in to.calms {
    origin = origins[index] else continue
    last = drift.carry(scene, Fix { time: from.time, point: from.calms[origin].point }, to.time)
    is_astray = if last.time == to.time {
      not last.is_at(calm.point) and to.calms.any(other => last.is_at(other.point))
    } else {
      sphere.angle_between(last.point, calm.point) > max_drift
    }

    if is_astray { return true }
  }

  false
}

// Of the times between these two that some number of frames would show, returns the middlemost.
fn any_frame_between(from: F64, to: F64) -> F64? {
  claim if result is some(time) { from < time < to }

  middle = (from + to) / 2.0
  List
    .filled_by(most_frames, index => (middle * F64(index + 1)).round() / F64(index + 1))
    .filter(time => from < time < to)
    .min_by(time => (time - middle).abs())
}

fn halfway(from: F64, to: F64) -> F64 {
  proved require 0.0 <= from < to <= 1.0 and to - from > finest_step
  claim from < result < to

  to - (to - from) / 2.0
}
