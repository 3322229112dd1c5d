// The way from one look to a later one, and what the calm points seem to do on it.
import ./drift { Fix }
import ./look { Look }
import ./matching { max_drift }
import ./scene { Scene }
import ./sphere

// `origins` says which calm point of `from` each of `to` was, if any.
pub type Step {
  pub readonly from: read Look,
  pub readonly to: read Look,
  pub readonly origins: List<Int?>,
}
  claim matching.is_sound(@from.calms, @to.calms, @origins)

pub fn Step.new(from: Look, to: Look) -> Step {
  Step { from, to, origins: matching.match_up(from.calms, to.calms) }
}

pub fn Step.length(self) -> F64 { @to.time - @from.time }

// Whether a calm point appears, cancels, changes its kind or does more than drift.
pub fn Step.is_eventful(self) -> Bool { not matching.only_drifts(@from.calms, @to.calms, @origins) }

pub fn Step.has_jump(self) -> Bool { matching.has_jump(@from.calms, @to.calms, @origins) }

// Whether a calm point, carried from one look to the other, turns out to be another than its match,
// or rushes away from it until it's too fast to carry.
pub fn Step.has_mix_up(self, scene: Scene) -> Bool {
  if @from.wind.is_same(@to.wind) { return false }
  for index, calm in @to.calms {
    origin = @origins[index] else continue
    last = drift.carry(scene, Fix { time: @from.time, point: @from.calms[origin].point }, @to.time)
    is_astray = if last.time == @to.time {
      not last.is_at(calm.point) and @to.calms.any(other => last.is_at(other.point))
    } else {
      sphere.angle_between(last.point, calm.point) > max_drift
    }

    if is_astray { return true }
  }

  false
}

// Whether each calm point only drifts, and is the one that it's taken for.
pub fn Step.is_plain(self, scene: Scene) -> Bool { not @is_eventful() and not @has_mix_up(scene) }
