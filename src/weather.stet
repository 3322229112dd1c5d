// A scene whose calm points can always be counted. Its gusts never cancel for long, and when they
// do for an instant, it gives the wind just after that.
import ./lull { Clarity }
import ./printed_time
import ./scene { Scene }
import ./wind { Wind }

pub type Weather { pub readonly scene: Scene }
  claim every check in 0..check_count { not lasts_from(@scene, check) }

// The gusts cancel at `time`, and for a stretch around it.
pub data LastingCalm { time: F64, is_line: Bool }

pub fn LastingCalm.message(self) -> Text {
  when = "at {printed_time.text(@time)} of the loop and for a while around it"
  if @is_line {
    "the gusts cancel along a line {when}, so move a gust a little or add a breeze"
  } else {
    "there's no wind {when}, so change a strength, move a gust a little or add a breeze"
  }
}

// Time is divided into ticks, which are short beside the story's shortest step.
const ticks_in_loop = 400_000

// A calm that lasts for 1% of the loop is sure to be there at two checks in a row. They're at odd
// times, such as 0.13% and 0.53%, so that two instants don't pass for a stretch.
const first_check = 520
const check_interval = 1600
const check_count = ticks_in_loop / check_interval

// The gusts cancel at this check and at the next.
spec fn lasts_from(scene: Scene, check: Int) -> Bool {
  cancels_at(scene, first_check + check * check_interval)
    and cancels_at(scene, first_check + (check + 1) * check_interval)
}

spec fn cancels_at(scene: Scene, tick: Int) -> Bool {
  not lull.clarity(scene.wind_at(time_of(tick.floor_mod(ticks_in_loop)))).is_countable
}

// The only reason to refuse a scene is that its gusts cancel at two times, 0.4% of the loop apart.
pub spec fn cancels_twice_running(scene: Scene) -> Bool {
  any check in -1..check_count { lasts_from(scene, check) }
}

// There's no 1% of the loop, wherever it starts, in which the gusts cancel at every tick.
pub spec fn has_no_lasting_calm(scene: Scene) -> Bool {
  every start in 0..ticks_in_loop {
    any tick in start..start + ticks_in_loop / 100 { not cancels_at(scene, tick) }
  }
}

proof fn no_calm_lasts(weather: Weather, start: Int) {
  require 0 <= start < ticks_in_loop
  claim any tick in start..start + ticks_in_loop / 100 { not cancels_at(weather.scene, tick) }

  one_is_countable(weather, (start - first_check).ceil_div(check_interval))
}

// The checks go on round the loop.
proof fn one_is_countable(weather: Weather, check: Int) {
  claim not lasts_from(weather.scene, check)

  prove not lasts_from(weather.scene, check.floor_mod(check_count))
}

fn time_of(tick: Int) -> F64 {
  claim 0.0 <= result < 1.0

  F64(tick.floor_mod(ticks_in_loop)) / F64(ticks_in_loop)
}

fn tick_of(time: F64) -> Int {
  claim (F64(result) - time * F64(ticks_in_loop)).abs() < 1.001

  (time * F64(ticks_in_loop)).floor().to_int(0, ticks_in_loop) else panic("a time is in the loop")
}

pub fn Weather.of(scene: Scene) -> Weather {
  claim if succeeds {
    identical(result.scene, scene) and has_no_lasting_calm(scene)
  }

  claim if fails { cancels_twice_running(scene) }

  var passed: Wind? = none

  // Of any two checks in a row, this visits one.
  for pair in 0..check_count / 2 {
    invariant if passed is some(wind) { lull.clarity(wind).is_countable }
    invariant every check in -1..2 * pair - 1 { not lasts_from(scene, check) }

    tick = first_check + 2 * pair * check_interval
    wind = scene.wind_at(time_of(tick))
    if passed is some(earlier) and wind.is_same(earlier) { continue }
    clarity = lull.clarity(wind)
    if clarity.is_countable {
      passed = wind
    } else if not clarity_at(scene, tick - check_interval).is_countable
        or not clarity_at(scene, tick + check_interval).is_countable {
      prove lasts_from(scene, 2 * pair - 1) or lasts_from(scene, 2 * pair)
      fail LastingCalm { time: time_of(tick), is_line: clarity is :calm_line }
    }
  }

  prove lasts_from(scene, check_count - 1) == lasts_from(scene, -1)
  weather = Weather { scene }
  prove every start in 0..ticks_in_loop {
    any tick in start..start + ticks_in_loop / 100 { not cancels_at(scene, tick) }
  } by {
    no_calm_lasts(weather, start)
  }

  weather
}

// Returns the wind to show at `time`. To save work in a steady wind, pass an earlier answer.
pub fn Weather.wind_at(self, time: F64, earlier: Wind? = none) -> Wind {
  proved require if earlier is some(wind) { lull.clarity(wind).is_countable }
  claim lull.clarity(result).is_countable
  claim shows(@scene, time, result)

  wind = @scene.wind_at(time)
  if earlier is some(shown) and wind.is_same(shown) { return wind }
  clarity = lull.clarity(wind)
  if clarity is :clear { return wind }

  // One of the next two checks is countable. If neither is clear, the blur isn't just an instant's.
  soon = tick_of(time) + 2
  check = first_check + (soon - first_check).round_up(check_interval)
  proof one_is_countable(self, (check - first_check) / check_interval)
  prove not cancels_at(@scene, check) or not cancels_at(@scene, check + check_interval)
  (end, goal) = [check, check + check_interval]
      .map(tick => (tick, clarity_at(@scene, tick)))
      .max_by(pair => (Int(pair.1), -pair.0))
    else panic("there are two")
  prove goal.is_countable and goal == clarity_at(@scene, end)
  if not clarity.is_worse_than(goal) { return wind }
  tick = @first_tick(soon, end, goal)
  prove tick_of(time) < tick < tick_of(time) + ticks_in_loop / 100
  prove is_wind_at(@scene, tick, @scene.wind_at(time_of(tick)))
  @scene.wind_at(time_of(tick))
}

// `wind` is the scene's own wind at `time`. Or else the gusts all but cancel then, and it's the
// scene's wind less than 1% of the loop later.
pub spec fn shows(scene: Scene, time: F64, wind: Wind) -> Bool {
  opaque

  identical(wind, scene.wind_at(time))
    or lull.clarity(scene.wind_at(time)) is not :clear
      and any tick in tick_of(time) + 1..tick_of(time) + ticks_in_loop / 100 {
        is_wind_at(scene, tick, wind)
      }
}

spec fn is_wind_at(scene: Scene, tick: Int, wind: Wind) -> Bool {
  0 <= tick <= 2 * ticks_in_loop and identical(wind, scene.wind_at(time_of(tick)))
}

// Whether the gusts cancel at either end of a short step, or at a pose during it, which is where
// one wind can give way to another. Then the wind that's shown may jump, however short the step is.
pub fn Weather.has_lull(self, from: F64, to: F64) -> Bool {
  (@scene.pose_times().filter(time => from < time < to) + [from, to]).any(
    time => lull.clarity(@scene.wind_at(time)) is not :clear
  )
}

// Returns the first tick from `start` that's as clear as `goal`, which `end` is.
fn Weather.first_tick(self, start: Int, end: Int, goal: Clarity) -> Int {
  proved require start <= end and not clarity_at(@scene, end).is_worse_than(goal)
  claim start <= result <= end and not clarity_at(@scene, result).is_worse_than(goal)

  if not clarity_at(@scene, start).is_worse_than(goal) { return start }
  var worse = start, good = end
  while good - worse > 1 {
    middle = (worse + good) / 2
    if clarity_at(@scene, middle).is_worse_than(goal) { worse = middle } else { good = middle }
  }

  good
}

fn clarity_at(scene: Scene, tick: Int) -> Clarity { lull.clarity(scene.wind_at(time_of(tick))) }
