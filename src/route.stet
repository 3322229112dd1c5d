// Fills in where each calm point of a story goes between its looks. That's far cheaper than looking
// more often, and it leaves the story as it was.
import ./calm
import ./drift { Fix, longest_stride }
import ./ledger
import ./matching { max_drift }
import ./pace { shortest_step }
import ./scene { Scene }
import ./slide
import ./sphere { Vector }
import ./story { Census, Story }
import ./wind { Wind }

// Whatever lasts for 0.01% of the loop is there at a multiple of this.
pub const fix_interval = 1.0 / 16_384.0

// A calm point has a fix at each look of its life, and at each such multiple between, unless the
// wind is steady then or the point is too flat to be carried along.
pub data Route { id: Int, fixes: List<Fix> }

// A point that's left out gets none.
pub fn routes(story: Story) -> List<Route> {
  scene = story.weather.scene
  var by_id = Map<Int, List<Fix>>()
  for at, look in story.looks {
    winds = if at == 0 { [] } else { winds_between(scene, story.looks[at - 1], look) }
    for point in look.points {
      if not story.is_shown(point.id) { continue }
      end = fix_in(look.wind, look.time, point.calm.point)
      edit fixes = by_id.get_or_insert(point.id, [])
      if fixes.last() is some(start) { fixes.append(fixes_between(scene, winds, start, end)) }
      fixes.push(end)
    }
  }

  by_id.map((id, fixes) => Route { id, fixes })
}

// The search stops a little way off, which is too far to tell whether a point is right on a line.
fn fix_in(wind: Wind, time: F64, found: Vector) -> Fix {
  Fix { time, point: slide.to_point_exactly(wind, found, longest_stride) else found }
}

// Returns each time for a fix between two looks, with its wind, or nothing if the wind is steady.
fn winds_between(scene: Scene, from: Census, to: Census) -> List<(F64, Wind)> {
  if from.wind.is_same(to.wind) and from.wind.is_same(scene.wind_at((from.time + to.time) / 2.0)) {
    return []
  }

  var winds = List<(F64, Wind)>(), time = ((from.time / fix_interval).floor() + 1.0) * fix_interval
  while time < to.time {
    winds.push((time, scene.wind_at(time)))
    time += fix_interval
  }

  winds
}

fn fixes_between(scene: Scene, winds: [(F64, Wind)], start: Fix, end: Fix) -> List<Fix> {
  var fixes = List<Fix>(), latest = start, is_lost = false
  for (time, wind) in winds {
    // Carrying is slow to fail, so it isn't tried again on a point that it has lost.
    found = on_course(wind, latest, end, time)
      else if is_lost { none } else { carried(scene, latest, time) }
    if found is some(fix) {
      latest = fix
      fixes.push(fix)
    } else {
      is_lost = true
    }
  }

  fixes
}

// Returns where a point would be if it went straight from one fix to the next. One that leaps does
// so at the last moment.
pub fn guess(from: Fix, to: Fix, time: F64) -> Fix {
  if (to.point - from.point).length() > max_drift { return Fix { ..from, time } }
  progress = (time - from.time) / (to.time - from.time)
  Fix { time, point: sphere.unit(from.point.mix(to.point, progress)) }
}

fn on_course(wind: Wind, from: Fix, to: Fix, time: F64) -> Fix? {
  Fix { time, point: try slide.to_point_exactly(wind, guess(from, to, time).point, longest_stride) }
}

fn carried(scene: Scene, from: Fix, time: F64) -> Fix? {
  last = drift.carry(scene, from, time)
  if last.time == time { last } else { none }
}

// Finds the calm point with this id at a time between two of its fixes. As a last resort it takes a
// whole look, but no closer to others than the story's own are.
pub fn locate(story: Story, id: Int, from: Fix, to: Fix, time: F64) -> Fix? {
  scene = story.weather.scene
  found = on_course(scene.wind_at(time), from, to, time) else carried(scene, from, time)
  if found is not none or to.time - from.time <= shortest_step { return found }

  before = story.look_before(time).points
  wind = story.weather.wind_at(time)
  calms = calm.find_calms(wind)
  at = try matching.match_up(ledger.calms_of(before), calms)
    .find_where(origin => origin is some(index) and before[index].id == id)
  fix_in(wind, time, calms[at].point)
}
