// Slides toward a calm by Newton's method. Each move goes to where the wind would be calm if its
// slopes held.
//
// A move to a calm point goes by the slopes in both directions. Along a calm line there's no slope
// to go by, so a move to a line only goes straight across. Each kind of move has a quick slide and
// a patient one, which differ in when they stop.
import ./probe { Probe, Slopes }
import ./sphere { Vector }
import ./wind { Wind }

// A slide to a point never goes `reach` or more from its start, where it might find another point.
fn move_to_point(wind: Wind, here: Probe, start: Vector, reach: F64) -> Vector? {
  move = Slopes.at(wind, here.point).move_to_calm(here.share)
  if (here.point + move - start).length() < reach { move } else { none }
}

fn move_to_line(wind: Wind, here: Probe) -> Vector? {
  Slopes.at(wind, here.point).move_across(here.share)
}

// Near a steep point, each move doubles the digits that are right, so this many is plenty.
const quick_moves = 8

// In radians. After a move as short as this, the next would be far shorter still.
const last_quick_move = 1e-7

// This is for carrying a point through time, which slides very often and can try a shorter time if
// it fails. So it soon gives up, and stops when the place is good enough, whatever wind is left.
pub fn to_point_quickly(wind: Wind, start: Vector, reach: F64) -> Vector? {
  var point = start
  for _ in 0..quick_moves {
    // Probe.at rounds the point once more, but the move starts from the point as it is.
    move = try move_to_point(wind, Probe { ..Probe.at(wind, point), point }, start, reach)
    point = sphere.unit(point + move)
    if move.length() < last_quick_move { return point }
  }

  none
}

// Near a flat point, each move only covers a part of the way that's left.
const patient_moves = 40

// Rounding can leave this share of the gusts right at a calm point.
const exactly_calm = 2e-14

// This is for when the place itself matters. A flat point's wind is faint a long way off, so it
// goes on until there's only rounding left. With no wind at all, any place would pass for that.
pub fn to_point_exactly(wind: Wind, start: Vector, reach: F64) -> Vector? {
  if probe.has_no_wind(wind) { return none }
  var here = Probe.at(wind, start)
  for _ in 0..patient_moves {
    if here.share.length() < exactly_calm { return here.point }
    here = Probe.at(wind, here.point + try move_to_point(wind, here, start, reach))
  }

  none
}

// It starts close by, and the wind is steep across a line, so this many moves are enough.
const moves_across = 3

// This is for a line that may be only nearly calm, where no share of wind would tell it to stop. So
// it makes a few moves, of up to `longest_move` radians each, and always returns where it got to.
pub fn toward_line(wind: Wind, start: Vector, longest_move: F64) -> Vector {
  var point = start
  for _ in 0..moves_across {
    move = move_to_line(wind, Probe { point, share: wind.share_at(point) }) else break
    if move.length() > longest_move { break }
    point = sphere.unit(point + move)
  }

  point
}

// This is for telling whether a line really is calm, so any calm place will do, however far off.
// Toward one that is, each move at least halves the wind, so there's no need to count them. It
// gives up when that stops, as it does at the bottom of a line that's only nearly calm.
pub fn onto_calm_line(wind: Wind, start: Vector) -> Vector? {
  var here = Probe.at(wind, start)
  while not here.is_calm() {
    next = Probe.at(wind, here.point + try move_to_line(wind, here))
    if next.share.length() > here.share.length() / 2.0 { return none }
    here = next
  }

  here.point
}
