// Numbers, as the player reads them.
import ./skater
import ./units { Length, Speed }

// A tick is a hundredth of a second.
pub fn seconds(ticks: Size) -> Text { "{ticks / 100}.{(ticks % 100).zero_pad(2)} s" }

pub fn signed_seconds(change: Int) -> Text {
  sign = if change == 0 { "" } else if change < 0 { "-" } else { "+" }
  "{sign}{seconds(change.abs())}"
}

pub fn millimeters(length: Length) -> Text {
  if length < 1000 { "under 1 mm" } else { "{length / 1000} mm" }
}

// In kilometers an hour, without the unit or the sign.
pub fn kmh(speed: Speed) -> Text {
  tenths = (speed.abs() * 36 + units.meter / 2) / units.meter
  "{tenths / 10}.{tenths % 10}"
}

pub fn signed_kmh(change: Speed) -> Text {
  amount = kmh(change)
  if amount == "0.0" { " 0.0" } else if change < 0 { "-{amount}" } else { "+{amount}" }
}

// Text that doesn't fit ends in an ellipsis, and leaves out all of a number that would be cut.
pub fn shortened(text: Str, columns: Size) -> Text {
  chars = text.char_list()
  if chars.size <= columns { return text }
  var end = max(columns - 1, 0)
  while end > 0 and is_in_number(chars[end - 1]) and is_in_number(chars[end]) { end -= 1 }
  "{text[..chars[..end].sum(char => char.utf8_size())]}…"
}

fn is_in_number(char: Char) -> Bool { char is '0'..='9' | '.' | '+' | '-' }

expect [units.meter, -units.meter, -1].map(change => signed_kmh(change)) == ["+3.6", "-3.6", " 0.0"]
expect seconds(2205) == "22.05 s" and seconds(20 * skater.ticks_per_second) == "20.00 s"
expect kmh(5 * units.meter) == "18.0" and kmh(-14_000) == "0.1"
expect [3229, 0, -5].map(change => signed_seconds(change)) == ["+32.29 s", "0.00 s", "-0.05 s"]

expect [9, 8, 7, 3].map(columns => shortened("▲ +1.25 s", columns))
  == ["▲ +1.25 s", "▲ +1.25…", "▲ …", "▲ …"]
