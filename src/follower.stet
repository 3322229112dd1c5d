// Follows the calm points around the loop, from one look to the next, and fills in the frames.
part of story

// Fails if the scene has no calm points to follow for a stretch of time.
pub fn follow(scene: Scene, frame_count: Int) -> Story {
  require 1 <= frame_count <= most_frames
  claim if succeeds {
    identical(result.weather.scene, scene) and result.censuses.size == frame_count + 1
  }

  claim if fails { cancels_twice_running(scene) }

  weather = Weather.of(scene)
  start = Look(0.0, weather.wind_at(0.0))
  var follower = Follower(weather, frame_count, start)
  follower.advance(start.with_time(1.0))
  follower.finish()
}

fn time_of(frame: Int, frame_count: Int) -> F64 {
  proved require 0 <= frame < frame_count <= most_frames
  claim result == F64(frame) / F64(frame_count) and 0.0 <= result < 1.0
  claim frame == 0 or F64(frame - 1) / F64(frame_count) < result

  F64(frame) / F64(frame_count)
}

// `due` has the times at which the forecast says to look. `censuses` has one for each frame up to
// the latest look.
type Follower {
  weather: Weather,
  due: List<F64>,
  frame_count: Int,
  journal: Journal,
  censuses: List<Census>,
}
  claim 1 <= @censuses.size <= @frame_count <= most_frames
  claim identical(@censuses[0].points, @journal.ledger.start)
  claim is_before_frame(@journal.latest.time, @censuses.size, @frame_count)
  claim every frame, census in @censuses { is_frame(@weather.scene, frame, @frame_count, census) }
  claim every census in @censuses {
    census.time <= @journal.ledger.time
      and ledger.accounts_for(
        @journal.ledger.start, @journal.ledger.events, census.time, census.points,
      )
  }

// `frame` is the count itself once every frame has been passed.
spec fn is_before_frame(time: F64, frame: Int, frame_count: Int) -> Bool {
  frame == frame_count or time < F64(frame) / F64(frame_count)
}

fn Follower.new(weather: Weather, frame_count: Int, start: Look) -> Follower {
  proved require 1 <= frame_count <= most_frames
  proved require start.time == 0.0 and shows(weather.scene, start.time, start.wind)
  claim identical(result.weather, weather) and result.frame_count == frame_count
  claim identical(result.journal.latest, start) and identical(result.censuses[0].wind, start.wind)

  journal = Journal(start)
  due = forecast.times_to_look(weather)
  Follower { weather, due, frame_count, journal, censuses: [journal.census()] }
}

// Moves on to `look`, by way of any closer looks that it takes to pin down what happens. Those
// don't depend on the frames, unless one shows something that they've missed.
fn Follower.advance(edit self, look: Look) {
  proved require @journal.latest.time < look.time <= 1.0
  proved require look.time == 1.0 or shows(@weather.scene, look.time, look.wind)
  claim identical(@journal.latest, look) and identical(@censuses[0], old @censuses[0])
  claim identical(@weather, old @weather) and @frame_count == old @frame_count

  step = Step(@journal.latest, look)
  if pace.closer_time(@weather, @due, step) is some(time) {
    @advance(@journal.latest.look_at(@weather, time))
    @advance(look)
    return
  }

  var passed = List<Census>()
  while @frame_time(@censuses.size + passed.size) is some(time) and time < look.time {
    invariant identical(self, old self) and @are_next_frames(passed, look.time)
    invariant is_before_frame(@journal.latest.time, @censuses.size + passed.size, @frame_count)

    seen = @journal.latest.look_at(@weather, time)
    to_frame = Step(@journal.latest, seen)
    if not to_frame.is_plain(@weather.scene) {
      @advance(seen)
      @advance(look)
      return
    }

    points = @journal.ledger.glimpse(time, seen.calms, to_frame.origins)
    passed.push(Census { time, wind: seen.wind, points })
  }

  // No frame is ever within a step that has a jump.
  if passed.is_empty() {
    for mixed in dash.looks(@weather, step) { @record_mixed(mixed) }
  }

  @record(look, passed)
}

// These are the frames after those in `censuses`. They come before `end`, and have the ledger's ids
// and kinds.
spec fn Follower.are_next_frames(self, passed: [Census], end: F64) -> Bool {
  @censuses.size + passed.size <= @frame_count and every at, census in passed {
    is_frame(@weather.scene, @censuses.size + at, @frame_count, census)
      and census.time < end
      and ledger.accounts_for(
        @journal.ledger.start, @journal.ledger.events, census.time, census.points,
      )
  }
}

fn Follower.frame_time(self, frame: Size) -> F64? {
  if frame < @frame_count { time_of(frame, @frame_count) } else { none }
}

// Moves straight on to a look at the scene's own wind, which may be a frame. `passed` has the
// frames on the way.
fn Follower.record(edit self, look: Look, passed: [Census]) {
  proved require @journal.latest.time < look.time <= 1.0
  proved require look.time == 1.0 or shows(@weather.scene, look.time, look.wind)
  proved require @are_next_frames(passed, look.time)
  proved require @censuses.size + passed.size == @frame_count
    or look.time <= F64(@censuses.size + passed.size) / F64(@frame_count)
  claim identical(@journal.latest, look) and identical(@censuses[0], old @censuses[0])
  claim identical(@weather, old @weather) and @frame_count == old @frame_count

  is_on_frame = @frame_time(@censuses.size + passed.size) == look.time
  @journal.record(@weather, look)
  @censuses.extend(passed)
  prove every frame, census in @censuses { is_frame(@weather.scene, frame, @frame_count, census) }
  if is_on_frame {
    prove look.time == F64(@censuses.size) / F64(@frame_count) and look.time < 1.0
    @censuses.push(@journal.census())
  }
}

// Moves straight on to one of dash.stet's looks. Its wind isn't the scene's, so it's never a frame.
fn Follower.record_mixed(edit self, look: Look) {
  proved require @journal.latest.time < look.time
    and is_before_frame(look.time, @censuses.size, @frame_count)
  claim identical(@journal.latest, look) and identical(@censuses, old @censuses)
  claim identical(@weather, old @weather) and @frame_count == old @frame_count

  @journal.record(@weather, look)
}

fn Follower.finish(take self) -> Story {
  proved require has_no_lasting_calm(@weather.scene)
  proved require @journal.latest.time == 1.0 and identical(@journal.latest.wind, @censuses[0].wind)
  claim identical(result.weather, @weather) and result.censuses.size == @frame_count + 1

  Follower { weather, frame_count, journal, censuses, .. } = take self

  // No frame is left, since each comes before the end of the loop.
  prove censuses.size == frame_count or time_of(censuses.size, frame_count) < 1.0
  end = journal.census()
  Journal { ledger, looks, leaps, .. } = take journal
  Story { weather, censuses: censuses + [end], looks, events: ledger.events, leaps }
}
