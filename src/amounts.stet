// Numbers of bytes: how they're added, typed and shown.
import settings

pub const kib = 1 << 10
pub const mib = 1 << 20
pub const gib = 1 << 30

// A steep curve can predict any number at all, so this one stands for "1 EiB or more".
pub const off_the_scale = 1 << 60

pub type Amount = Int where 0 <= it <= off_the_scale

// The size of an input or of a machine's memory, which is always on the scale.
pub type KnownSize = Int where 0 < it < off_the_scale

pub fn total(parts: [Amount]) -> Amount {
  claim result == min(parts.sum(), off_the_scale)

  var sum: Amount = 0
  for part in parts { sum = min(sum + part, off_the_scale) }

  sum
}

// Shows three or four digits, as in "1.50 GiB".
pub fn show(amount: Amount) -> Text {
  if amount == off_the_scale { return "1 EiB or more" }
  if amount < kib { return "{amount} B" }

  units = ["KiB", "MiB", "GiB", "TiB", "PiB"]
  var unit = 0, value = F64(amount) / 1024.0
  while value >= 1023.5 and unit + 1 < units.size {
    value /= 1024.0
    unit += 1
  }

  places = if value < 9.995 { 2 } else if value < 99.95 { 1 } else { 0 }
  "{value.to_fixed(places)} {units[unit]}"
}

// A size on the command line, such as 512M or 1.5G.
pub data TypedSize { bytes: KnownSize }

pub TypedSize is Shown {
  fn text(self) -> Text { "{@bytes}" }
}

pub TypedSize is FromText {
  misfit = "must be a size above zero, such as 512M or 1.5G"

  fn read(text: Str) -> TypedSize? {
    TypedSize { bytes: try KnownSize.of(try settings.SizeBase.binary.parse_size(text)) }
  }
}
