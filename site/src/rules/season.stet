// The desert's calendar. A time is in seconds since its founding.

pub const year_seconds = 300.0
const green_seconds = 180.0

pub type Season = green | drought

// The first year is year 1.
pub fn year_at(time: F64) -> Int { (time / year_seconds).floor().to_int_clamped() + 1 }

fn start_of_year(time: F64) -> F64 { (time / year_seconds).floor() * year_seconds }

pub fn at(time: F64) -> Season {
  if time < start_of_year(time) + green_seconds { :green } else { :drought }
}

// When the season that a time is in began.
pub fn start_of(time: F64) -> F64 {
  start_of_year(time) + (if at(time) == :green { 0.0 } else { green_seconds })
}

pub fn end_of(time: F64) -> F64 {
  start_of_year(time) + (if at(time) == :green { green_seconds } else { year_seconds })
}

// The first time by which there will have been so many unbroken seconds of drought since `time`.
pub fn after_drought(time: F64, seconds: F64) -> F64 {
  require seconds <= year_seconds - green_seconds

  year = start_of_year(time)
  end = max(time, year + green_seconds) + seconds
  if end <= year + year_seconds { end } else { year + year_seconds + green_seconds + seconds }
}
