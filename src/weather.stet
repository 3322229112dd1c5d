// A scene whose calm points can be counted, because its gusts never cancel for long.
import ./lull
import ./scene { Scene }
import ./wind { Wind }

pub type Weather { scene: Scene }

// The gusts cancel at `time`, and for a stretch after it.
pub data LastingCalm { time: F64, is_line: Bool }

pub fn LastingCalm.message(self) -> Text {
  when = "at {(@time * 100.0).to_fixed(2)}% of the loop and for a while after"
  if @is_line {
    "the gusts cancel along a line {when}, so move a gust a little or add a breeze"
  } else {
    "there's no wind {when}, so change a strength, move a gust a little or add a breeze"
  }
}

// A calm that lasts for 1% of the loop is sure to be there at two checks in a row.
const check_count = 250

// These are odd times, such as 0.13%, so that two instants don't pass for a stretch.
fn check_time(index: Int) -> F64 { (F64(index) + 0.325) / F64(check_count) }

pub fn Weather.of(scene: Scene) -> Weather {
  var previous = scene.wind_at(check_time(0)), was = lull.clarity(previous)
  for index in 1..=check_count {
    wind = scene.wind_at(check_time(index % check_count))
    clarity = if wind == previous { was } else { lull.clarity(wind) }
    if was is not :clear and clarity is not :clear {
      fail LastingCalm { time: check_time(index - 1), is_line: was is :calm_line }
    }

    previous = wind
    was = clarity
  }

  Weather { scene }
}

pub fn Weather.wind_at(self, time: F64) -> Wind { @scene.wind_at(time) }
