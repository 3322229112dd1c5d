// Lists the calm points that enter and leave the ring, of those that are shown.
import ./ledger { Partners, Tracked }
import ./ring { Ring }
import ./route
import ./story { Story }
import ./visits { Visits }

pub table Way | sign: Int {
  enters      | 1
  leaves      | -1
}

pub data Crossing { time: F64, point: Tracked, way: Way }

// What it adds to the ring's count.
pub fn Crossing.gain(self) -> Int { @way.sign * @point.calm.winding() }

// `start` has the points that are inside at time 0. `crossings` are in order of time.
pub data Traffic { start: List<Tracked>, crossings: List<Crossing> }

pub fn Traffic.start_count(self) -> Int { @start.sum(point => point.calm.winding()) }

pub fn Traffic.count_at(self, time: F64) -> Int {
  @start_count()
    + @crossings.sum(crossing => if crossing.time <= time { crossing.gain() } else { 0 })
}

// Returns none if the scene has no ring.
pub fn follow(story: Story) -> Traffic? {
  claim (result is none) == story.weather.scene.ring.is_empty()

  // Wherever a frame can give a count, the start and the crossings so far come to the sum inside.
  claim if result is some(traffic) {
    every frame, census in story.censuses {
      circle = story.weather.scene.ring_at(census.time)
      calms = ledger.calms_of(story.shown_points(frame))
      if ring.is_clear_of(circle, calms) {
        traffic.count_at(census.time) == ring.sum_inside(circle, calms)
      }
    }
  }

  scene = story.weather.scene
  if scene.ring.is_empty() { return none }
  rings = story.censuses.map(census => scene.ring_at(census.time))
  traffic = find_traffic(story, rings)
  for frame, census in story.censuses {
    if not agrees(traffic, rings[frame], census.time, story.shown_points(frame)) {
      panic("the crossings account for every frame")
    }
  }

  traffic
}

fn agrees(traffic: Traffic, circle: Ring, time: F64, points: [Tracked]) -> Bool {
  calms = ledger.calms_of(points)
  traffic.count_at(time) == circle.inside(calms).sum(calm => calm.winding())
    or calms.any(calm => circle.touches(calm.point))
}

fn find_traffic(story: Story, rings: [Ring]) -> Traffic {
  by_id = Map.of(route.routes(story), path => (path.id, visits.find(story, rings, path)))
  var crossings = List<Crossing>()
  for id, visited in by_id {
    for time in visited.times {
      point =
        story.look_before(time).points.first_where(each => each.id == id) else panic("it's alive")
      crossings.push(Crossing {
        time,
        point,
        way: if visited.is_inside_at(time) { :enters } else { :leaves },
      })
    }
  }

  // Only a pair that's astride the ring changes the count.
  for Partners { plus, minus } in ledger.partners_in(story.shown_events()) {
    [event] = [plus, minus].filter(each => is_inside(by_id, each.point, each.time)) else continue
    way: Way = if event.change is :appears { :enters } else { :leaves }
    crossings.push(Crossing { time: event.time, point: event.point, way })
  }

  Traffic {
    start: story.censuses[0].points.filter(point => is_inside(by_id, point, 0.0)),
    crossings: crossings.sorted_by(crossing => crossing.time),
  }
}

fn is_inside(by_id: Map<Int, Visits>, point: Tracked, time: F64) -> Bool {
  (by_id.get(point.id) else panic("each has a route")).is_inside_at(time)
}
