// Sizes and spans of simulated time, as people write them in a profile or on the command line.
import settings

// An exbibyte. Linux's file offsets have room for a few of these, so sums of two can't overflow.
pub const max_bytes = 1 << 60

pub type ByteCount = Int where 0 <= it <= max_bytes
pub type Seconds = Int where it >= 0

// A size such as "4096", "64K" or "1.5G". The units are powers of 1,024.
pub data WrittenSize { bytes: ByteCount }

pub WrittenSize is Shown, FromText {
  misfit = "must be a size such as 64K or 2G"

  fn text(self) -> Text { "{@bytes}" }

  fn read(text: Str) -> WrittenSize? {
    WrittenSize { bytes: try ByteCount.of(try settings.SizeBase.binary.parse_size(text)) }
  }
}

table TimeUnit | seconds: Int {
  y            | 365 * 24 * 60 * 60
  d            | 24 * 60 * 60
  h            | 60 * 60
  m            | 60
  s            | 1
}

// A whole number of one unit, such as "90s", "15m", "6h", "30d" or "5y".
pub data WrittenSpan { seconds: Seconds }

pub WrittenSpan is Shown, FromText {
  misfit = "must be a time such as 90s, 15m, 6h, 30d or 5y"

  // Uses the largest unit that loses nothing.
  fn text(self) -> Text {
    unit = TimeUnit.all.first_where(unit => @seconds % unit.seconds == 0) else TimeUnit.s
    "{@seconds / unit.seconds}{unit.name}"
  }

  fn read(text: Str) -> WrittenSpan? {
    for unit in TimeUnit.all {
      digits = text.strip_suffix(unit.name) else continue
      count = try Int.of(try digits.parse_digits(10))
      return WrittenSpan { seconds: try Seconds.of(try count.checked_mul(unit.seconds)) }
    }

    none
  }
}

// Shows the tree's age as a clock would, such as "2y041d07:05:09".
pub fn format_age(age: Seconds) -> Text {
  years = age / TimeUnit.y.seconds
  days = age % TimeUnit.y.seconds / TimeUnit.d.seconds
  clock = [age / 3600 % 24, age / 60 % 60, age % 60].map(part => part.zero_pad(2)).join(":")
  "{years}y{days.zero_pad(3)}d{clock}"
}
