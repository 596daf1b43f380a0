// Prints numbers, each with three decimals.
import ../energy { milliwatt_hour }

pub fn metres(millimetres: Int) -> Text { thousandths(millimetres) }

// This is for energy that's used or lost, so that even the printed estimate isn't too hopeful.
pub fn watt_hours_rounded_up(nanowatt_hours: i128) -> Text {
  thousandths(-(-nanowatt_hours).floor_div(milliwatt_hour))
}

// This is for what a battery holds, for the same reason.
pub fn watt_hours_rounded_down(nanowatt_hours: i128) -> Text {
  thousandths(nanowatt_hours.floor_div(milliwatt_hour))
}

pub fn thousandths(count: i128) -> Text {
  size = count.abs()
  "{if count < 0 { "-" } else { "" }}{size / 1000}.{Int(size % 1000).zero_pad(3)}"
}

test watt_hours_rounded_up {
  0                => "0.000"
  1                => "0.001"
  1_250_000_000    => "1.250"
  -1_999_999       => "-0.001"
  -999_999         => "0.000"
  i128.max_value() => "170141183460469231731687303715.885"
}

test watt_hours_rounded_down {
  999_999       => "0.000"
  1_250_000_000 => "1.250"
  -1            => "-0.001"
  -1_000_000    => "-0.001"
  -1_000_001    => "-0.002"
}
