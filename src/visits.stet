// Works out when one calm point is inside the ring.
import ./drift { Fix }
import ./probe { Slopes }
import ./ring { Ring }
import ./route { Route, fix_interval }
import ./scene { instant }
import ./sphere
import ./story { Story }
import ./winding { resolution }

// The point changes sides at each of `times`, which are in order.
pub data Visits { starts_inside: Bool, times: List<F64> }

pub fn Visits.is_inside_at(self, time: F64) -> Bool {
  @starts_inside == (@times.partition_point(each => each <= time) % 2 == 0)
}

// In radians. A visit that goes no deeper is left out, or else a point that travels along the ring
// would flicker in and out. It's well within the distance at which a frame gives no count.
const graze = resolution / 2.0

// A point is exactly on the ring if it's within this, which is more than rounding can move it.
const rounding = 1e-10

// The time of a crossing is found to within this.
const precision = 1e-9

type Sighting { fix: Fix, depth: F64, is_inside: Bool }

fn Sighting.new(circle: Ring, fix: Fix) -> Sighting {
  depth = circle.depth(fix.point)
  Sighting { fix, depth, is_inside: depth >= -rounding }
}

fn Sighting.is_clear(self) -> Bool { @depth.abs() > graze }

// `rings` has the ring of each of the story's censuses. The frames have no say in the result,
// unless one shows a visit that has been missed.
pub fn find(story: Story, rings: [Ring], path: Route) -> Visits {
  lookout = Lookout { story, id: path.id }
  var sightings = lookout.sightings_along(path.fixes)
  loop {
    visits = lookout.visits_in(sightings)
    missed = lookout.first_missed(rings, visits) else return visits
    sightings.retain(each => each.fix.time != missed.fix.time)
    sightings.insert(sightings.partition_point(each => each.fix.time < missed.fix.time), missed)
  }
}

type Lookout { story: read Story, id: Int }

fn Lookout.sight(self, fix: Fix) -> Sighting {
  Sighting(@story.weather.scene.ring_at(fix.time), fix)
}

fn Lookout.sightings_along(self, fixes: [Fix]) -> List<Sighting> {
  var sightings: List<Sighting> = [@sight_end(fixes[0])]
  for at in 1..fixes.size {
    next = if at == fixes.size - 1 { @sight_end(fixes[at]) } else { @sight(fixes[at]) }
    last = sightings[sightings.size - 1]
    @search(last, next, next.fix, edit sightings)
    sightings.push(next)
  }

  sightings
}

// The ends of a route count however near the ring they are, so they get the benefit of any doubt.
// Even a steep point has some, since the wind that's shown can be that of a moment later.
fn Lookout.sight_end(self, fix: Fix) -> Sighting {
  seen = @sight(fix)
  doubt = Slopes.at(@story.look_before(fix.time).wind, fix.point).calm_radius() + 1e-6
  Sighting { ..seen, is_inside: seen.depth >= -min(doubt, graze) }
}

// Adds a sighting of each visit between two others. It goes by guesses, and only locates the point
// where one suggests something new. `end` is the next fix that's no guess.
fn Lookout.search(self, from: Sighting, to: Sighting, end: Fix, edit sightings: List<Sighting>) {
  step = to.fix.time - from.fix.time
  if step < instant or step <= fix_interval and (from.is_clear() or to.is_clear()) { return }
  reach = @story.weather.scene.ring_sweep(from.fix.time, to.fix.time)
    + sphere.angle_between(from.fix.point, to.fix.point)
  if reach < max(from.depth.abs() + to.depth.abs(), 2.0 * graze) { return }

  middle = @sight(route.guess(from.fix, to.fix, from.fix.time + step / 2.0))
  @search(from, middle, end, edit sightings)
  last = sightings[sightings.size - 1]
  is_new = middle.is_clear() and not (last.is_clear() and last.is_inside == middle.is_inside)
  if is_new and route.locate(@story, @id, last.fix, end, middle.fix.time) is some(fix) {
    sightings.push(@sight(fix))
  }

  @search(middle, to, end, edit sightings)
}

// A point enters when it's first inside, and leaves when it's last inside.
fn Lookout.visits_in(self, sightings: [Sighting]) -> Visits {
  var times = List<F64>(), settled = 0
  for at, sighting in sightings {
    if not sighting.is_clear() and at < sightings.size - 1 { continue }
    run = sightings[settled..at + 1]
    settled = at
    if run[0].is_inside == sighting.is_inside { continue }
    after = if sighting.is_inside {
      run.find_where(each => each.is_inside) else panic("the last is")
    } else {
      (run.find_last_where(each => each.is_inside) else panic("the first is")) + 1
    }

    times.push(@time_of_crossing(run[after - 1], run[after]))
  }

  Visits { starts_inside: sightings[0].is_inside, times }
}

// Takes sightings on different sides. The result is after the first, and no later than the second.
fn Lookout.time_of_crossing(self, from: Sighting, to: Sighting) -> F64 {
  var before = from.fix, after = to.fix
  while after.time - before.time > precision {
    fix = route.locate(@story, @id, before, after, (before.time + after.time) / 2.0) else break
    if @sight(fix).is_inside == to.is_inside { after = fix } else { before = fix }
  }

  after.time
}

// Looks for a frame that has the point well away from the ring, and on the wrong side of it.
fn Lookout.first_missed(self, rings: [Ring], visits: Visits) -> Sighting? {
  for frame, census in @story.censuses {
    point = census.points.first_where(each => each.id == @id) else continue
    seen = Sighting(rings[frame], Fix { time: census.time, point: point.calm.point })
    if seen.depth.abs() > resolution and seen.is_inside != visits.is_inside_at(census.time) {
      return seen
    }
  }

  none
}
