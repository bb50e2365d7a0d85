// Bands and masks that the tests of several modules share.
import ./mask { Band, Decibels, Hertz }

pub fn passband(from: Hertz, to: Hertz, floor: Decibels, ceiling: Decibels) -> Band {
  Band { name: "pass", from, to, floor, ceiling }
}

pub fn stopband(from: Hertz, to: Hertz, ceiling: Decibels) -> Band {
  Band { name: "stop", from, to, floor: none, ceiling }
}
