// The lamp, and how large it makes a shadow. The hands stay at one distance from the wall, so the
// nearer the lamp comes to them, the more they're magnified.

pub const least_zoom = 120
pub const greatest_zoom = 600

// A shadow's size, as a percentage of its hands' size.
pub type Zoom = Int where least_zoom <= it <= greatest_zoom

pub data Lamp { x: Int, zoom: Zoom }

// One unit of the picture is five millimeters of wall, and a zoom is in hundredths.
const zoomed_millimeters_per_unit = 500

// A length of the hands, in millimeters, as a length of shadow in the picture. It's rounded up.
pub fn projected(millimeters: u16, zoom: Zoom) -> Int {
  (Int(millimeters) * zoom).ceil_div(zoomed_millimeters_per_unit)
}

// The same, as a factor to draw with.
pub fn scale(zoom: Zoom) -> F64 { F64(zoom) / F64(zoomed_millimeters_per_unit) }
