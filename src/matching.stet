// Works out which calm points of one look are which of the look before.
import ./calm { Calm }
import ./sphere { Vector }

// Between two looks, a calm point may drift this far, in radians, and still be recognized.
pub const max_drift = 0.05

// One that changes its kind may only drift this far. Where three count as one, it can hop nearly as
// far from one of them to another, however short the step is.
const max_change_drift = 0.005

// The two of a pair are closer than this, just after they appear or just before they cancel.
pub const max_parting = 0.017

// Returns, for each of `after`, which of `before` it was, if any. Only equal winding numbers match,
// nearest first, and of two in one place, the one of the same kind. As the wind dies away for an
// instant, a calm point can leap across the globe. So distant ones match too, for as long as those
// that are left over couldn't cancel each other.
pub fn match_up(before: [Calm], after: [Calm]) -> List<Int?> {
  proved require before.sum(calm => calm.winding()) == after.sum(calm => calm.winding())
  claim is_sound(before, after, result)

  pairs = likes(before, after)
  var origins = List<Int?>.filled(after.size, none), left_over = before.sum(calm => calm.winding())
  for at, (from, to) in pairs {
    invariant is_one_to_one(before, after, origins)
    invariant left_over == total_gone(before, origins) and left_over == total_new(after, origins)
    invariant every pair in pairs[..at] {
      if is_near(before[pair.0], after[pair.1]) { is_taken(origins, pair.0, pair.1) }
    }

    if is_near(before[from], after[to]) and not is_taken(origins, from, to) {
      link(before, after, edit origins, from, to)
      left_over -= before[from].winding()
    }
  }

  spec near = origins
  for at, (from, to) in pairs {
    invariant is_one_to_one(before, after, origins)
    invariant left_over == total_gone(before, origins) and left_over == total_new(after, origins)
    invariant every index, origin in near { origin is none or origins[index] == origin }
    invariant every pair in pairs[..at] {
      if left_over.sign() == before[pair.0].winding() { is_taken(origins, pair.0, pair.1) }
    }

    if left_over.sign() == before[from].winding() and not is_taken(origins, from, to) {
      link(before, after, edit origins, from, to)
      left_over -= before[from].winding()
    }
  }

  proof one_is_left(before, after, origins)
  origins
}

// None comes or goes alone, and none is lost while its like turns up close by.
pub spec fn is_sound(before: [Calm], after: [Calm], origins: [Int?]) -> Bool {
  is_one_to_one(before, after, origins)
    and total_gone(before, origins) == 0
    and total_new(after, origins) == 0
    and every from in 0..before.size {
      every to in 0..after.size {
        if before[from].winding() == after[to].winding() and is_near(before[from], after[to]) {
          origins[to] is not none or origins.has(from)
        }
      }
    }
}

// No calm point splits in two, or changes its winding number.
pub spec fn is_one_to_one(before: [Calm], after: [Calm], origins: [Int?]) -> Bool {
  origins.size == after.size and every to, origin in origins {
    if origin is some(from) {
      0 <= from < before.size
        and before[from].winding() == after[to].winding()
        and every other in 0..to { origins[other] != from }
    }
  }
}

// These total the winding numbers of the calm points that have no match.
pub spec fn total_gone(before: [Calm], origins: [Int?]) -> Int {
  range_list(0, before.size).sum(from => if origins.has(from) { 0 } else { before[from].winding() })
}

pub spec fn total_new(after: [Calm], origins: [Int?]) -> Int {
  range_list(0, after.size)
    .sum(to => if origins.get(to) is some(some(_)) { 0 } else { after[to].winding() })
}

// Returns the indexes of each two that have the same winding number, with the best match first.
fn likes(before: [Calm], after: [Calm]) -> List<(Int, Int)> {
  claim every (from, to) in result {
    0 <= from < before.size
      and 0 <= to < after.size
      and before[from].winding() == after[to].winding()
  }

  claim every from in 0..before.size {
    every to in 0..after.size {
      if before[from].winding() == after[to].winding() { result.has((from, to)) }
    }
  }

  var pairs = List<(Int, Int)>()
  for from, earlier in before {
    for to, later in after {
      if earlier.winding() == later.winding() { pairs.push((from, to)) }
    }
  }

  pairs.sort_by(
    ((from, to)) => (distance(before[from], after[to]), before[from].kind != after[to].kind)
  )
  pairs
}

fn is_taken(origins: [Int?], from: Int, to: Int) -> Bool {
  origins[to] is not none or origins.has(from)
}

fn link(before: [Calm], after: [Calm], edit origins: List<Int?>, from: Int, to: Int) {
  proved require is_one_to_one(before, after, origins)
  proved require 0 <= from < before.size and 0 <= to < after.size
  proved require before[from].winding() == after[to].winding() and not is_taken(origins, from, to)
  claim origins == (old origins).with_item_at(to, from)
  claim is_one_to_one(before, after, origins)
  claim total_gone(before, origins) == total_gone(before, old origins) - before[from].winding()
  claim total_new(after, origins) == total_new(after, old origins) - before[from].winding()

  origins[to] = from
}

// If those with no match don't total 0, one of them has the total's sign.
proof fn one_is_left(before: [Calm], after: [Calm], origins: [Int?]) {
  require origins.size == after.size
  claim total_gone(before, origins) == 0 or any from in 0..before.size {
    not origins.has(from) and before[from].winding() * total_gone(before, origins) > 0
  }

  claim total_new(after, origins) == 0 or any to in 0..after.size {
    origins[to] is none and after[to].winding() * total_new(after, origins) > 0
  }
}

// The indexes of two calm points that appear or cancel together, and where they meet, if they do.
pub data Pair { plus: Int, minus: Int, meeting: Vector? = none }

// These pair off the calm points that have no match, in the order of their +1s.
pub fn pairs_gone(before: [Calm], origins: [Int?]) -> List<Pair> {
  pair_off(before, from => not origins.has(from))
}

pub fn pairs_new(after: [Calm], origins: [Int?]) -> List<Pair> {
  pair_off(after, to => origins[to] is none)
}

// The nearest two go together, and then the nearest of those that are left.
fn pair_off(calms: [Calm], is_single: fn(Int) -> Bool) -> List<Pair> {
  var choices = List<Pair>(), pairs = List<Pair>()
  for plus, first in calms {
    for minus, second in calms {
      if first.winding() > second.winding() and is_single(plus) and is_single(minus) {
        choices.push(Pair { plus, minus })
      }
    }
  }

  for pair in choices.sorted_by(each => distance(calms[each.plus], calms[each.minus])) {
    if not pairs.any(other => other.plus == pair.plus or other.minus == pair.minus) {
      pairs.push(pair)
    }
  }

  pairs.sorted_by(pair => pair.plus)
}

pub fn is_near(a: Calm, b: Calm) -> Bool { distance(a, b) <= max_drift }

pub fn only_drifts(before: [Calm], after: [Calm], origins: [Int?]) -> Bool {
  (every from in 0..before.size { origins.has(from) }) and every to, calm in after {
    origins[to] is some(from) and calm.kind == before[from].kind and is_near(before[from], calm)
  }
}

// Whether a calm point has gone too far to be recognized, or to say where it changed its kind, or
// came or went with no partner close by. A pair that goes as another comes may be the same one.
pub fn has_jump(before: [Calm], after: [Calm], origins: [Int?]) -> Bool {
  var gone = List<Calm>(), new = List<Calm>()
  for index, calm in before {
    if not origins.has(index) { gone.push(calm) }
  }

  for index, calm in after {
    match origins[index] {
      some(origin) => {
        limit = if before[origin].kind == calm.kind { max_drift } else { max_change_drift }
        if distance(before[origin], calm) > limit { return true }
      }
      none => new.push(calm)
    }
  }

  not (are_in_pairs(gone) and are_in_pairs(new) and (gone.is_empty() or new.is_empty()))
}

fn are_in_pairs(calms: [Calm]) -> Bool {
  calms.all(calm => {
    calms.any(other => other.winding() != calm.winding() and distance(calm, other) < max_parting)
  })
}

pub fn distance(a: Calm, b: Calm) -> F64 { sphere.angle_between(a.point, b.point) }
