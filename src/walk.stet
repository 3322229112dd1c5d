// Walks once round the ring with its inside on the left, and counts the turns that the wind makes.
import math { pi, tau }
import vectors { Vec2, vec2 }
import ./calm { Calm }
import ./probe { calm_share }
import ./ring { Ring }
import ./slide
import ./sphere { Vector }
import ./wind { Wind }
import ./winding { resolution }

// The wind at a place on the ring. `bearing` is its angle to the left of the walker's heading.
pub data Arrow { place: F64, bearing: F64 }

// There's no count while the wind is calm on the ring. Points that are left out turn the arrows all
// the same, so while a pair of them is astride it, no count is true of both arrows and marks.
pub type Count = known(Int) | calm_on_ring | pair_astride

// `inside` has the calm points that are shown inside the ring.
pub data Reading { arrows: List<Arrow>, count: Count, inside: List<Calm> }

// There's an arrow at the start of each of this many equal arcs, and more where the wind turns
// fast.
const arc_count = 24

// It's a little under a quarter turn, to allow for rounding in the picture.
const widest_turn = 0.49 * pi

// In radians round the ring. The wind only turns between stops this close if it's calm there.
const closest_stops = 1e-9

// `calms` are all the calm points of `wind`, and `shown` are those that aren't left out.
pub fn read(circle: Ring, wind: Wind, calms: [Calm], shown: [Calm]) -> Reading {
  claim result.inside.sum(calm => calm.winding()) == ring.sum_inside(circle, shown)
  claim if result.count is :known(count) {
    count == ring.sum_inside(circle, calms)
      and count == ring.sum_inside(circle, shown)
      and ring.is_clear_of(circle, calms)
  }

  amplified = wind.amplified()
  arcs = List.filled_by(arc_count, arc => stops_along(circle, amplified, arc))
  turns = (arcs.sum(stops => turn_along(stops)) / tau).round().to_int() else panic("it's finite")

  // The two can only differ if the ring runs between calm points that are too close to be listed.
  is_calm = turns + 1 != circle.inside(calms).sum(calm => calm.winding())
    or calms.any(calm => circle.touches(calm.point))
    or arcs.any(stops => passes_calm(circle, amplified, stops))
  inside = circle.inside(shown)
  count: Count = if is_calm {
    :calm_on_ring
  } else if turns + 1 != inside.sum(calm => calm.winding()) {
    :pair_astride
  } else {
    :known(turns + 1)
  }

  Reading { arrows: arcs.flat_map(stops => arrows_along(stops)), count, inside }
}

// Where the walker stops to feel the wind. `wind` is its share, as (ahead, left).
type Stop { place: F64, point: Vector, wind: Vec2<F64> }

fn Stop.at(circle: Ring, wind: Wind, place: F64) -> Stop {
  walker = circle.walker_at(place)
  share = wind.share_at(walker.point)
  Stop { place, point: walker.point, wind: vec2(share.dot(walker.east), share.dot(walker.north)) }
}

fn Stop.is_calm(self) -> Bool { @wind.length() < calm_share }

fn Stop.turn_to(self, next: Stop) -> F64 { @wind.cross(next.wind).atan2(@wind.dot(next.wind)) }

// Returns stops from one end of an arc to the other, with little change in the wind between any two
// that are neighbors.
fn stops_along(circle: Ring, wind: Wind, arc: Int) -> List<Stop> {
  (start, end) = (tau * F64(arc) / F64(arc_count), tau * F64(arc + 1) / F64(arc_count))
  var stops: List<Stop> = [Stop.at(circle, wind, start)]
  var goals: List<Stop> = [Stop.at(circle, wind, end)]
  while goals.pop() is some(to) {
    from = stops[stops.size - 1]
    middle = Stop.at(circle, wind, (from.place + to.place) / 2.0)
    if to.place - from.place < closest_stops or is_gentle(wind, from, middle, to) {
      stops.push(to)
    } else {
      goals.extend([to, middle])
    }
  }

  stops
}

fn is_gentle(wind: Wind, from: Stop, middle: Stop, to: Stop) -> Bool {
  (to.point - from.point).length() <= wind.smooth_distance(middle.point) and [from, to].all(end => {
    (end.wind - middle.wind).length() < middle.wind.length() / 4.0
      or end.is_calm() and middle.is_calm()
  })
}

fn turn_along(stops: [Stop]) -> F64 {
  var turn = 0.0
  for at in 1..stops.size { turn += stops[at - 1].turn_to(stops[at]) }
  turn
}

// This also finds a pair that counts as being in one place, and so has no label.
fn passes_calm(circle: Ring, wind: Wind, stops: [Stop]) -> Bool {
  stops.any(stop => {
    stop.is_calm()
      or slide.to_point_exactly(wind, stop.point, 5.0 * resolution) is some(point)
        and circle.touches(point)
  })
}

// The last stop is left for the next arc. Where the wind is calm, it has no direction to show.
fn arrows_along(stops: [Stop]) -> List<Arrow> {
  var shown = List<Stop>()
  for at, stop in stops[..stops.size - 1] {
    if stop.is_calm() { continue }
    if shown.last() is some(last) and could_be_neighbors(last, stops[at + 1]) { continue }
    shown.push(stop)
  }

  shown.map(stop => Arrow { place: stop.place, bearing: stop.wind.y.atan2(stop.wind.x) })
}

// They have to be alike both to the walker and on the dial, where the walker turns too.
fn could_be_neighbors(from: Stop, to: Stop) -> Bool {
  turn = from.turn_to(to)
  not to.is_calm() and max(turn.abs(), (turn + to.place - from.place).abs()) <= widest_turn
}
