// A time as the program prints it, in percent of the loop, to two places.

pub fn text(time: F64) -> Text { "{digits(time)}%" }

// It's read from the digits, since rounding the number can go the other way near a tie.
pub fn hundredths(time: F64) -> Int {
  digits(time).replace(".", "").to_int() else panic("a time is finite")
}

fn digits(time: F64) -> Text { (time * 100.0).to_fixed(2) }
