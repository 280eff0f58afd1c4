// Names and quantities. Each one's range is part of its type, so it's checked where it's read.

pub const max_stations = 100
pub const max_tonnes = 10_000_000

// Weights are exact to the kilogram, so `units` counts kilograms.
pub type Tonnes = Decimal(3)

// The weight of one lot, cut or shipment.
pub type Amount = Tonnes where 0 < it <= max_tonnes

pub type Thousandths = Decimal(3)
pub type Percent = Thousandths where 0 <= it <= 100

// A lot is the ore of one deposit. The controller chooses its number.
pub type LotId = distinct Int

// A place along a pile. A pile's length is the number of its last station.
pub type Station = Int where 1 <= it <= max_stations

pub type Name = Text where is_name(it)

fn is_name(text: Str) -> Bool {
  1 <= text.size <= 32 and text.bytes.all(c => c is 'a'..='z' | '0'..='9' | '-' | '_')
}
