// Says when to look, so as to see every calm point however briefly it lives.
//
// A pair can only meet, to appear or to cancel, where the wind is calm and has no slope in some
// direction. So this halves stretches of time and quarters cells of the globe, and drops each cell
// as soon as that's ruled out in it for a whole stretch.
import parallel
import vectors { vec3 }
import ./scene { instant }
import ./sphere { Vector }
import ./square { Square, steady_at_once, steady_throughout }
import ./weather { Weather }
import ./wind { Wind }

// The time between two poses is cut into this many stretches, to begin with.
const first_stretches = 10

// In radians. A pair that fits in such a cell is far too close to be told apart.
const smallest_radius = 0.0005

// An instant of calm takes in the times as near to it as this.
const lull_margin = 1e-5

// Returns a time between each two at which a pair may meet, in order.
pub fn times_to_look(weather: Weather) -> List<F64> {
  scene = weather.scene
  var ends = (scene.pose_times() + [1.0]).sorted_by(time => time), stretches = List<(F64, F64)>()
  ends.dedup()
  for at in 1..ends.size {
    (from, to) = (ends[at - 1], ends[at])
    share = (to - from) / scene.quickest_change(from, to)
    count = (share * F64(first_stretches)).ceil().to_int(1, first_stretches)
      else panic("this is all or part of a change")
    cuts = List.filled_by(count, part => from + (to - from) * F64(part) / F64(count)) + [to]
    for part in 0..count { stretches.push((cuts[part], cuts[part + 1])) }
  }

  findings = parallel.map(stretches, ((from, to)) => {
    var found = Findings {}
    watch(weather, from, to, cube_faces(), edit found)
    found
  })

  meetings = findings.flat_map(found => found.meetings).sorted_by(time => time)
  lulls = findings.flat_map(found => found.lulls)
  var times = List<F64>()
  for at in 1..meetings.size {
    (from, to) = (meetings[at - 1], meetings[at])
    if to - from > 10.0 * instant { times.push((from + to) / 2.0) }
  }

  times.filter(time => not lulls.any(lull => lull.is_near(time, lull_margin)))
}

// The times at which a pair may meet, and those of them at which the gusts all but cancel.
type Findings { meetings: List<F64> = [], lulls: List<F64> = [] }

// Looks for meetings in `cells`, from one time to another.
fn watch(weather: Weather, from: F64, to: F64, cells: [Cell], edit found: Findings) {
  middle = (from + to) / 2.0
  winds = [from, middle, to].map(time => weather.scene.wind_at(time))
  if winds.all(wind => wind.is_same(winds[0])) { return }

  // A lone gust never has a saddle.
  if winds.all(wind => wind.gusts.count(gust => gust.blows()) <= 1) { return }

  // As a wind dies away, there'd be no end to the halving.
  if lull_margin / 2.0 <= to - from < lull_margin and weather.has_lull(from, to) {
    found.add(middle, true)
    return
  }

  if to - from < instant {
    found.add(middle, weather.has_lull(from, to))
    return
  }

  var survey = Survey {}
  for cell in cells { survey.add(winds, cell) }
  if survey.may_meet { found.add(middle, survey.has_lull) }
  if not survey.changing.is_empty() {
    watch(weather, from, middle, survey.changing, edit found)
    watch(weather, middle, to, survey.changing, edit found)
  }
}

fn Findings.add(edit self, time: F64, is_lull: Bool) {
  @meetings.push(time)
  if is_lull { @lulls.push(time) }
}

// What the cells of one stretch come to. Those in `changing` need a shorter one.
type Survey { changing: List<Cell> = [], may_meet: Bool = false, has_lull: Bool = false }

fn Survey.add(edit self, winds: [Wind], cell: Cell) {
  match judge(winds, cell) {
    :quiet => {}
    :too_wide => for quarter in cell.quarters() { @add(winds, quarter) }
    :too_long => @changing.push(cell)
    :may_meet => @may_meet = true
    :lull => (@may_meet, @has_lull) = (true, true)
  }
}

type Verdict = quiet | too_wide | too_long | may_meet | lull

// Takes the winds at the start, the middle and the end of a stretch. The stretch is what's too long
// if each of them alone would pass.
fn judge(winds: [Wind], cell: Cell) -> Verdict {
  point = sphere.unit(cell.center)
  radius = (cell.right + cell.up).length() / cell.center.length()
  if winds.any(wind => radius > wind.smooth_distance(point)) { return :too_wide }
  if not winds.all(wind => wind.is_smooth_since(winds[1], point)) { return :too_long }

  around = Square.around(point, radius, winds) else return :lull
  if around.unrest(winds) is some(share) and share < steady_throughout { return :quiet }
  shares = winds.filter_map(wind => around.unrest([wind]))
  if shares.is_empty() { return :lull }
  if radius > smallest_radius and shares.any(share => share >= steady_at_once) { return :too_wide }
  if shares.any(share => share < steady_at_once) { :too_long } else { :may_meet }
}

// Part of a cube round the globe. `right` and `up` lead from its center to its sides.
type Cell { center: Vector, right: Vector, up: Vector }

fn cube_faces() -> List<Cell> {
  axes = [vec3(1.0, 0.0, 0.0), vec3(0.0, 1.0, 0.0), vec3(0.0, 0.0, 1.0)]
  List.filled_by(6, face => Cell {
    center: axes[face % 3] * if face < 3 { 1.0 } else { -1.0 },
    right: axes[(face + 1) % 3],
    up: axes[(face + 2) % 3],
  })
}

fn Cell.quarters(self) -> List<Cell> {
  (right, up) = (@right * 0.5, @up * 0.5)
  offsets = [right + up, right - up, up - right, (right + up) * -1.0]
  offsets.map(offset => Cell { center: @center + offset, right, up })
}
