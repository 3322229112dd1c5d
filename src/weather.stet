// A scene whose calm points can always be counted. Its gusts never cancel for long, and when they
// do for an instant, it gives the wind just after that.
import ./lull { Clarity }
import ./scene { Scene }
import ./wind { Wind }

pub type Weather { scene: Scene }

// The gusts cancel at `time`, and for a stretch around it.
pub data LastingCalm { time: F64, is_line: Bool }

pub fn LastingCalm.message(self) -> Text {
  when = "at {(@time * 100.0).to_fixed(2)}% of the loop and for a while around it"
  if @is_line {
    "the gusts cancel along a line {when}, so move a gust a little or add a breeze"
  } else {
    "there's no wind {when}, so change a strength, move a gust a little or add a breeze"
  }
}

// Time is divided into ticks, which are short beside the story's shortest step.
const ticks_in_loop = 400_000

// A calm that lasts for 1% of the loop is sure to be there at two checks in a row. They're at odd
// times, such as 0.13% and 0.53%, so that two instants don't pass for a stretch.
const first_check = 520
const check_interval = 1600

fn time_of(tick: Int) -> F64 { F64(tick.floor_mod(ticks_in_loop)) / F64(ticks_in_loop) }

pub fn Weather.of(scene: Scene) -> Weather {
  weather = Weather { scene }
  var passed: Wind? = none

  // Of any two checks in a row, this visits one.
  for tick in first_check..ticks_in_loop by 2 * check_interval {
    wind = scene.wind_at(time_of(tick))
    if wind == passed { continue }
    clarity = lull.clarity(wind)
    neighbors = [tick - check_interval, tick + check_interval]
    if clarity.is_countable {
      passed = wind
    } else if neighbors.any(neighbor => not weather.clarity_at(neighbor).is_countable) {
      fail LastingCalm { time: time_of(tick), is_line: clarity is :calm_line }
    }
  }

  weather
}

// Returns the wind to show at `time`. To save work in a steady wind, pass an earlier answer.
pub fn Weather.wind_at(self, time: F64, earlier: Wind? = none) -> Wind {
  wind = @scene.wind_at(time)
  if wind == earlier { return wind }
  clarity = lull.clarity(wind)
  if clarity is :clear { return wind }

  // One of the next two checks is countable. If neither is clear, the blur isn't just an instant's.
  soon = ((time * F64(ticks_in_loop)).floor().to_int() else panic("a time is finite")) + 2
  check = first_check + (soon - first_check).round_up(check_interval)
  (end, goal) = [check, check + check_interval]
      .map(tick => (tick, @clarity_at(tick)))
      .max_by(pair => (Int(pair.1), -pair.0))
    else panic("there are two")
  if not clarity.is_worse_than(goal) { return wind }
  @scene.wind_at(time_of(@first_tick(soon, end, goal)))
}

// Whether the gusts cancel at the end of a short step, or at a pose during it. One wind can only
// give way to another at a pose.
pub fn Weather.has_lull(self, from: F64, to: F64) -> Bool {
  times = @scene.roles.flat_map(role => role.poses.map(pose => pose.time))
  (times.filter(time => from < time < to) + [to]).any(
    time => lull.clarity(@scene.wind_at(time)) is not :clear
  )
}

// The same, or at the step's start. Then the wind that's shown may jump, however short the step is.
pub fn Weather.touches_lull(self, from: F64, to: F64) -> Bool {
  @has_lull(from, to) or lull.clarity(@scene.wind_at(from)) is not :clear
}

// Returns the first tick from `start` that's as clear as `goal`, which `end` is.
fn Weather.first_tick(self, start: Int, end: Int, goal: Clarity) -> Int {
  if not @clarity_at(start).is_worse_than(goal) { return start }
  var worse = start, good = end
  while good - worse > 1 {
    middle = (worse + good) / 2
    if @clarity_at(middle).is_worse_than(goal) { worse = middle } else { good = middle }
  }

  good
}

fn Weather.clarity_at(self, tick: Int) -> Clarity { lull.clarity(@scene.wind_at(time_of(tick))) }
