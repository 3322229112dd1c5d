import ./samples { passing_storm }
import ./scene_file { parse }

fn times_for(text: Str) -> List<F64> { times_to_look(Weather.of(parse(text))) }

test "there's no need to look while calm points only drift, change their kinds or stand still" {
  text = each(
    "whirl at 0N 0E\nwhirl at 0N 60E",
    "whirl at 0N 0E\n50% at 20N 0E inflow 60\nwhirl at 0N 90E\n50% at 20N 90E inflow 60",
    "whirl at 0N 0E\n50% strength -0.77",
  )
  expect times_for(text).is_empty()
}

test "it says to look as a pair appears, as it cancels, and once in between" {
  times = times_for(passing_storm)
  var percents = times.map(time => (time * 100.0).to_fixed(2))
  percents.dedup()
  expect percents == ["19.18", "50.00", "80.82"]
}

test "it says to look between two instants of calm, but not at either" {
  gust = "whirl at 0N 0E\n50% strength {each(-1.0, -0.77)}"
  expect times_for("{gust}\n{gust}").map(time => time.to_fixed(4)) == ["0.5000"]
}
