// How softly the garden is played.

pub type Volume = Int where 0 <= it <= 100 and it % 5 == 0

pub const full: Volume = 100

// What all the sound is multiplied by. A square gives the quiet end more of the slider.
pub fn gain(setting: Volume) -> F64 {
  spec fraction = F64(setting) / 100.0
  claim (result - fraction * fraction).abs() <= 0.000001
  claim (result == 1.0) == (setting == 100) and (result == 0.0) == (setting == 0)

  F64(setting * setting) / 10_000.0
}

expect [gain(100), gain(60), gain(50), gain(30), gain(10), gain(0)]
  == [1.0, 0.36, 0.25, 0.09, 0.01, 0.0]

pub fn describe(setting: Volume) -> Text {
  if setting == 0 { "Silent" } else { "{setting}" }
}
