// How the page puts the rules' numbers into words.

// Rounds down to a tenth of a meter.
pub fn meters(millimeters: Int) -> Text { "{millimeters / 1000}.{millimeters / 100 % 10} m" }

expect meters(0) == "0.0 m" and meters(12_399) == "12.3 m"
