// Follows calm points that still jump within the finest step. Times are too coarse to go on with,
// but over so short a step the wind changes evenly, so it can be mixed from that of the two ends.
import ./look { Look }
import ./lull
import ./pace { sudden }
import ./step { Step }
import ./weather { Weather }

// What hasn't been resolved after this many halvings is an instant.
const most_halvings = 100

// Returns looks that lead through the step with no jump, or nothing if that takes none or
// can't be done. Their times only put them in order.
pub fn looks(weather: Weather, step: Step) -> List<Look> {
  claim every at, look in result {
    (if at == 0 { step.from.time } else { result[at - 1].time }) < look.time < step.to.time
  }

  (from, to) = (step.from.time, step.to.time)
  if not step.has_jump()
      or weather.scene.quickest_change(from, to) < sudden
      or weather.has_lull(from, to) {
    return []
  }

  mixed = mixed_looks(step.from, step.to, most_halvings) else return []
  var timed = List<Look>(), last = from
  for at, look in mixed {
    time = from + step.length() * F64(at + 1) / F64(mixed.size + 1)
    if not (last < time < to) { return [] }
    timed.push(look.with_time(time))
    last = time
  }

  timed
}

// Returns none if the gusts all but cancel on the way.
fn mixed_looks(from: Look, to: Look, halvings: Int) -> List<Look>? {
  if not Step(from, to).has_jump() { return [] }
  wind = from.wind.mix(to.wind, 0.5)
  if halvings == 0 or lull.clarity(wind) is not :clear { return none }
  middle = Look(from.time, wind)
  before = try mixed_looks(from, middle, halvings - 1)
  before + [middle] + try mixed_looks(middle, to, halvings - 1)
}
