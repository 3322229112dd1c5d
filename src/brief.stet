// Chooses the calm points that only flash by, so that they can be left out.
part proofs/brief

import ./ledger { Event, Name, Partners, Tracked }
import ./printed_time
import ./story { Story }

pub type Percent = F64 where 0.0 <= it <= 100.0, "must be from 0 to 100"

pub fn leave_out(edit story: Story, min_life: Percent) {
  claim identical(story.weather, old story.weather)
  claim identical(story.censuses, old story.censuses) and identical(story.events, old story.events)
  claim every id in story.left_out { is_brief(story.events, id, min_life) }

  ids = choose(story.events, min_life)
  prove every census in story.censuses { ledger.total_of(census.points, ids) == 0 } by {
    frame_is_balanced(story.censuses[0].points, story.events, census.time, census.points, ids)
  }

  story.leave_out(ids)
}

// Returns the ids of the points that live for less than `min_life`, apart from any that has a
// partner that stays.
fn choose(events: [Event], min_life: Percent) -> Set<Int> {
  claim every id in result { is_brief(events, id, min_life) }

  // At any time, those of them that have appeared and not yet canceled total 0.
  claim every time: F64 { added_by(events, time, result.keys()) == 0 }

  pairs = ledger.partners_in(events)
  ids = in_whole_pairs(short_lived(events, min_life), pairs)
  prove every time: F64 { added_by(events, time, ids.keys()) == 0 } by {
    pairs_add_nothing(events.filter(event => event.change is :appears | :cancels), pairs, time, ids)
    filter_sum(
      events,
      event => event.change is :appears | :cancels,
      event => added(event, time, ids.keys()),
    )
  }

  ids
}

spec fn is_brief(events: [Event], id: Int, min_life: F64) -> Bool {
  any birth in events {
    birth.change is :appears and birth.point.id == id and any end in events {
      end.change is :cancels and end.point.id == id and life(birth.time, end.time) < min_life
    }
  }
}

// A point that's there at the start never appears, and one that's there at the end never cancels.
fn short_lived(events: [Event], min_life: Percent) -> Set<Int> {
  claim every id in result { is_brief(events, id, min_life) }

  var births = Map<Int, F64>(), ids = Set<Int>()
  for Event { time, point, change, .. } in events {
    invariant every id, born in births {
      any event in events {
        event.change is :appears and event.point.id == id and identical(event.time, born)
      }
    }

    if change is :appears { births[point.id] = time }
    if change is :cancels and births.get(point.id) is some(birth) and life(birth, time) < min_life {
      ids.add(point.id)
    }
  }

  ids
}

// In percent. Whole numbers are subtracted, so that a life of 2.3 equals an option of 2.3.
fn life(birth: F64, end: F64) -> F64 {
  F64(printed_time.hundredths(end) - printed_time.hundredths(birth)) / 100.0
}

// A point can cancel with another than it appeared with. If either of those stays, it has to stay
// too, or the rest wouldn't total 2.
fn in_whole_pairs(brief: Set<Int>, pairs: [Partners]) -> Set<Int> {
  claim is_within(result, brief) and parts_no_pair(result, pairs)

  // No more stay than have to.
  claim every other: Set<Int> {
    if is_within(other, brief) and parts_no_pair(other, pairs) { is_within(other, result) }
  }

  var ids = brief
  while pairs.first_where(pair => is_parted(pair, ids)) is some(parted) {
    ids.swap_remove(parted.plus.point.id)
    ids.swap_remove(parted.minus.point.id)
  }

  ids
}

fn is_parted(pair: Partners, ids: Set<Int>) -> Bool {
  ids.has(pair.plus.point.id) != ids.has(pair.minus.point.id)
}

spec fn parts_no_pair(ids: Set<Int>, pairs: [Partners]) -> Bool {
  every pair in pairs { ids.has(pair.plus.point.id) == ids.has(pair.minus.point.id) }
}

spec fn is_within(ids: Set<Int>, others: Set<Int>) -> Bool {
  every id: Int {
    if ids.has(id) { others.has(id) }
  }
}
