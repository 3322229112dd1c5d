// Handles whatever is too quick for times, which are too coarse to divide a very short step. Over
// such a step the wind changes evenly, so it can be mixed from that of the two ends instead.
import ./drift
import ./look { Look }
import ./lull
import ./pace { sudden }
import ./scene { instant }
import ./sphere { Vector }
import ./step { Step }
import ./weather { Weather }

// What hasn't been resolved after this many halvings is an instant.
const most_halvings = 100

// Takes a step that pace.stet won't cut again. Returns looks that lead through it with no jump, or
// nothing if that takes none or can't be done. Their times are made up, and only put them in order.
pub fn looks(weather: Weather, step: Step) -> List<Look> {
  claim every at, look in result {
    (if at == 0 { step.from.time } else { result[at - 1].time }) < look.time < step.to.time
  }

  (from, to) = (step.from.time, step.to.time)
  if not step.has_jump()
      or weather.scene.quickest_change(from, to) < sudden
      or weather.has_lull(from, to) {
    return []
  }

  mixed = mixed_looks(step.from, step.to, most_halvings) else return []
  var timed = List<Look>(), last = from
  for at, look in mixed {
    time = from + step.length() * F64(at + 1) / F64(mixed.size + 1)
    if not (last < time < to) { return [] }
    timed.push(look.with_time(time))
    last = time
  }

  timed
}

// Returns none if the gusts all but cancel on the way.
fn mixed_looks(from: Look, to: Look, halvings: Int) -> List<Look>? {
  if not Step(from, to).has_jump() { return [] }
  wind = from.wind.mix(to.wind, 0.5)
  if halvings == 0 or lull.clarity(wind) is not :clear { return none }
  middle = Look(from.time, wind)
  before = try mixed_looks(from, middle, halvings - 1)
  before + [middle] + try mixed_looks(middle, to, halvings - 1)
}

// Carrying a point takes many short moves, so it needs a far longer step than looking does.
const shortest_step_to_carry = 100.0 * instant

// A pair goes on for up to this many steps after it's too close to be told apart.
const most_steps_to_meet = 1000.0

// Returns where a pair of `here` meets on the way to `other` or beyond it. Returns none if the two
// looks are far enough apart for times to do.
pub fn meeting(plus: Vector, minus: Vector, here: Look, other: Look) -> Vector? {
  if (other.time - here.time).abs() >= shortest_step_to_carry { return none }
  drift.meeting(plus, minus, 0.0, most_steps_to_meet, steps => here.wind.mix(other.wind, steps))
}
