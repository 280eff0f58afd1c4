// Names and quantities. Each one's range is part of its type, so it's checked where it's read.

pub const max_stations = 100

// A place along a pile. A pile's length is the number of its last station.
pub type Station = Int where 1 <= it <= max_stations

pub type Name = Text where is_name(it)

fn is_name(text: Str) -> Bool {
  1 <= text.size <= 32 and text.bytes.all(c => c is 'a'..='z' | '0'..='9' | '-' | '_')
}
