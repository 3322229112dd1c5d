// Chooses the calm points that only flash by, so that they can be left out.
import ./ledger { Event }
import ./report
import ./story { Story }

pub type Percent = F64 where 0.0 <= it <= 100.0, "must be from 0 to 100"

pub fn leave_out(edit story: Story, min_life: Percent) {
  story.leave_out(choose(story.events, min_life))
}

// Returns the ids of the points that live for less than `min_life`, apart from any that has a
// partner that stays.
fn choose(events: [Event], min_life: Percent) -> Set<Int> {
  ends = events.filter(event => event.change is :appears | :cancels)
  in_whole_pairs(short_lived(ends, min_life), ends)
}

// A point that's there at the start never appears, and one that's there at the end never cancels.
fn short_lived(events: [Event], min_life: Percent) -> Set<Int> {
  var births = Map<Int, F64>(), ids = Set<Int>()
  for Event { time, point, change, .. } in events {
    if change is :appears { births[point.id] = time }
    if change is :cancels and births.get(point.id) is some(birth) and life(birth, time) < min_life {
      ids.add(point.id)
    }
  }

  ids
}

// In percent. Whole numbers are subtracted, so that a life of 2.3 equals an option of 2.3.
fn life(birth: F64, end: F64) -> F64 {
  F64(report.printed_hundredths(end) - report.printed_hundredths(birth)) / 100.0
}

// A point can cancel with another than it appeared with. If either of those stays, it has to stay
// too, or the rest wouldn't total 2. `ends` has each event next to its partner's.
fn in_whole_pairs(take ids: Set<Int>, ends: [Event]) -> Set<Int> {
  pairs = ends.chunks(2).map(pair => (pair[0].point.id, pair[1].point.id))
  while pairs.first_where(((a, b)) => ids.has(a) != ids.has(b)) is some((first, second)) {
    ids.swap_remove(first)
    ids.swap_remove(second)
  }

  ids
}
