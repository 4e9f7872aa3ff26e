// Depths, lengths and angles, as they're stored, typed and shown. Distances are stored in whole
// millimeters, so that they add up exactly.

// Just under 100 km, which is eight times the deepest hole ever drilled. It keeps sums in range.
pub const max_depth = 99_999_999

pub type Depth = Int where 0 <= it <= max_depth
pub type Length = Int where 1 <= it <= max_depth

// Degrees between a break and the core's axis, so 90 is a square break. Core can be rolled, so the
// angle has no sign, and flipping a piece doesn't change it.
pub type Angle = Int where 0 <= it <= 90

type Meters = Decimal(3)

// Reads meters, with up to three decimal places.
pub fn parse_depth(text: Str) -> Depth? { Depth.of((try Meters.read(text.trim())).units) }

// Reads whole millimeters.
pub fn parse_length(text: Str) -> Length? { Length.of(try text.trim().to_int()) }

pub fn parse_angle(text: Str) -> Angle? { Angle.of(try text.trim().to_int()) }

pub fn meters_text(millimeters: Int) -> Text { Meters.units(millimeters).text() }

pub fn span_text(top: Int, bottom: Int) -> Text { "{meters_text(top)}–{meters_text(bottom)} m" }

pub fn length_text(millimeters: Int) -> Text { "{millimeters.with_commas()} mm" }

expect parse_depth("120.5") == 120_500 and parse_depth(" 0 ") == 0
expect parse_depth(each("", "-1", "1.2345", "1,5", "100000")) is none
expect meters_text(120_050) == "120.050"
expect parse_length(" 215 ") == 215
expect parse_length(each("", "0", "-5", "21.5", "100000000")) is none
expect parse_angle("0") == 0 and parse_angle("90") == 90
expect parse_angle(each("91", "-1", "steep")) is none
expect length_text(1250) == "1,250 mm"
