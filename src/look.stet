// One look at the globe: a wind and its calm points, which have no ids yet.
import ./calm { Calm }
import ./lull
import ./weather { Weather, shows }
import ./wind { Wind }

pub type Look { pub readonly time: F64, pub readonly wind: Wind, pub readonly calms: List<Calm> }
  claim @calms.sum(calm => calm.winding()) == 2
  claim are_calms_of(@wind, @calms)

// The wind's calm points can be counted, and these are the ones that the search finds in it.
pub spec fn are_calms_of(wind: Wind, calms: [Calm]) -> Bool {
  lull.clarity(wind).is_countable and identical(calms, calm.find_calms(wind))
}

pub fn Look.new(time: F64, take wind: Wind) -> Look {
  proved require lull.clarity(wind).is_countable

  calms = calm.find_calms(wind)
  Look { time, wind, calms }
}

// Looks at another time. The search is slow if the wind is nearly calm along a line, so it isn't
// repeated while the wind stays the same.
pub fn Look.look_at(self, weather: Weather, time: F64) -> Look {
  claim identical(result.time, time) and shows(weather.scene, time, result.wind)

  wind = weather.wind_at(time, @wind)
  calms = if wind.is_same(@wind) { @calms } else { calm.find_calms(wind) }
  Look { time, wind, calms }
}

pub fn Look.with_time(self, time: F64) -> Look { Look { ..self, time } }
