// The values that come in from clients. Each range is part of its type, so it's checked once, where
// the value is read from a request or from the disk.

pub type Factor = Decimal(6)

// A time-on-time handicap, which multiplies a boat's elapsed time.
pub type Rating = Factor where 0 < it <= 1_000

pub type Sail = Text where is_sail(it)

fn is_sail(text: Str) -> Bool {
  1 <= text.size <= 16 and text.bytes.all(c => c is 'A'..='Z' | '0'..='9' | '-')
}
