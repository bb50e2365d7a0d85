// Bands and masks that the tests of several modules share.
import ./mask { Band, Decibels, Hertz, Mask }

pub fn passband(from: Hertz, to: Hertz, floor: Decibels, ceiling: Decibels) -> Band {
  Band { name: "pass", from, to, floor, ceiling }
}

pub fn stopband(from: Hertz, to: Hertz, ceiling: Decibels) -> Band {
  Band { name: "stop", from, to, floor: none, ceiling }
}

pub fn lowpass() -> Mask {
  Mask(48000.0, [passband(0.0, 8000.0, -0.1, 0.1), stopband(12000.0, 24000.0, -60.0)])
}

// Its bands touch and overlap, and leave no gap.
pub fn staircase() -> Mask {
  Mask(100.0, [
    stopband(0.0, 50.0, 0.1),
    passband(0.0, 15.0, -0.1, 0.1),
    passband(15.0, 18.0, -1.0, 0.1),
    stopband(25.0, 50.0, -30.0),
    stopband(32.0, 50.0, -60.0),
  ])
}
