// The finished story of what the calm points do in one loop. follower.stet works it out.
part follower, journal

import ./dash
import ./forecast
import ./ledger { Event, Ledger, Tracked }
import ./look { Look, are_calms_of }
import ./matching { distance, max_drift }
import ./meeting
import ./pace { most_frames }
import ./scene { Scene }
import ./sphere { Vector }
import ./step { Step }
import ./weather { Weather, cancels_twice_running, has_no_lasting_calm, shows }
import ./wind { Wind }

// The wind that's shown at one time, and all its calm points.
pub type Census {
  pub readonly time: F64,
  pub readonly wind: Wind,
  pub readonly points: List<Tracked>,
}
  claim @points.sum(point => point.calm.winding()) == 2
  claim are_calms_of(@wind, ledger.calms_of(@points))

// The calm point with this id was somewhere else after an instant of calm, and took no route there.
pub data Leap { time: F64, id: Int }

// `censuses` has one for each frame, and then one for the end of the loop. That one has the same
// calm points as the first, in the same order, though their ids may differ.
//
// `looks` has one for each look that was taken, in order from time 0 to 1. Some are dash.stet's,
// whose winds are mixed and whose times are made up to keep them in order. So don't ask the scene
// for a look's wind.
//
// `left_out` has the ids of the points that the report and the pictures don't show. The other
// fields still have those.
pub type Story {
  pub readonly weather: Weather,
  pub readonly censuses: List<Census>,
  pub readonly looks: List<Census>,
  pub readonly events: List<Event>,
  pub readonly leaps: List<Leap>,
  pub readonly left_out: Set<Int> = Set(),
}
  claim has_no_lasting_calm(@weather.scene)
  claim @censuses.size >= 2
  claim every frame, census in @censuses[..@censuses.size - 1] {
    is_frame(@weather.scene, frame, @censuses.size - 1, census)
  }
  // The loop ends with the very wind that it began with.
  claim @censuses[@censuses.size - 1].time == 1.0
  claim identical(@censuses[@censuses.size - 1].wind, @censuses[0].wind)
  claim every census in @censuses {
    ledger.accounts_for(@censuses[0].points, @events, census.time, census.points)
  }
  claim ledger.come_in_pairs(@events)
  claim ledger.renumbers_none(@events)
  // No id is given to two calm points, even at different times.
  claim every id: Int { ledger.times_given(@censuses[0].points, @events, id) <= 1 }
  claim every census in @censuses { ledger.total_of(census.points, @left_out) == 0 }

// Frames are evenly spaced in time, and each has the scene's wind.
spec fn is_frame(scene: Scene, frame: Int, frame_count: Int, census: Census) -> Bool {
  census.time == F64(frame) / F64(frame_count) and shows(scene, census.time, census.wind)
}

pub fn Story.leave_out(edit self, take ids: Set<Int>) {
  proved require every census in @censuses { ledger.total_of(census.points, ids) == 0 }

  @left_out = ids
}

pub fn Story.is_shown(self, id: Int) -> Bool { not @left_out.has(id) }

pub fn Story.shown_points(self, frame: Int) -> List<Tracked> {
  claim result.sum(point => point.calm.winding()) == 2

  points = @censuses[frame].points
  proof ledger.rest_total(points, @left_out)
  points.filter(point => @is_shown(point.id))
}

pub fn Story.shown_events(self) -> List<Event> {
  @events.filter(event => @is_shown(event.point.id))
}

// Returns where a calm point of a frame is, and then where it was in up to `count` earlier frames.
// Before the first frame comes the last. It stops at a leap.
pub fn Story.trail(self, frame: Int, point: Tracked, count: Int) -> List<Vector> {
  var trail: List<Vector> = [point.calm.point], at = frame, id = point.id
  for _ in 0..count {
    if at == 0 {
      index = @censuses[0].points.find_where(each => each.id == id) else panic("it's in this frame")
      at = @censuses.size - 1
      id = @censuses[at].points[index].id
    }

    at -= 1
    (from, to) = (@censuses[at].time, @censuses[at + 1].time)
    if @leaps.any(leap => leap.id == id and from < leap.time <= to) { break }
    earlier = @censuses[at].points.first_where(each => each.id == id) else break
    trail.push(earlier.calm.point)
  }

  trail
}

// Returns the last look up to `time`, whose numbers and kinds still hold then.
pub fn Story.look_before(self, time: F64) -> read Census {
  @looks[@looks.partition_point(look => look.time <= time) - 1]
}
