// Pairs off the calm points that cancel or appear in a step, and says where each pair meets.
import ./dash
import ./drift
import ./look { Look }
import ./matching { Pair }
import ./pace { longest_step }
import ./scene { Scene }
import ./sphere { Vector }
import ./step { Step }
import ./weather { Weather }

pub fn pairs_gone(weather: Weather, step: Step) -> List<Pair> {
  with_meetings(weather, matching.pairs_gone(step.from.calms, step.origins), step.from, step.to)
}

pub fn pairs_new(weather: Weather, step: Step) -> List<Pair> {
  with_meetings(weather, matching.pairs_new(step.to.calms, step.origins), step.to, step.from)
}

// The pairs are there in `here`, and not in `other`, which is just before or after. Across an
// instant of calm, or while the gusts cancel, they don't meet.
fn with_meetings(weather: Weather, take pairs: List<Pair>, here: Look, other: Look) -> List<Pair> {
  if pairs.is_empty() or weather.has_lull(min(here.time, other.time), max(here.time, other.time)) {
    return pairs
  }

  for edit pair in pairs {
    (plus, minus) = (here.calms[pair.plus], here.calms[pair.minus])
    if matching.distance(plus, minus) < matching.max_parting {
      pair.meeting = dash.meeting(plus.point, minus.point, here, other)
        else meeting_in_time(weather.scene, plus.point, minus.point, here, other)
    }
  }

  pairs
}

// The two go on for a little while after they're too close to be told apart.
fn meeting_in_time(scene: Scene, plus: Vector, minus: Vector, here: Look, other: Look) -> Vector {
  end = if other.time > here.time {
    min(here.time + longest_step, 1.0)
  } else {
    max(here.time - longest_step, 0.0)
  }

  drift.meeting(plus, minus, here.time, end, time => scene.wind_at(time))
}
