// A place or a direction in the plane, with y pointing down.
pub data Point { x: F64 = 0.0, y: F64 = 0.0 }

pub Point is vector

pub fn point(x: F64, y: F64) -> Point { Point { x, y } }

// One step in a direction, which is in degrees clockwise from the right.
pub fn heading(degrees: F64) -> Point {
  point(degrees.to_radians().cos(), degrees.to_radians().sin())
}

pub fn Point.length(self) -> F64 { (@x * @x + @y * @y).sqrt() }
pub fn Point.distance(self, other: Point) -> F64 { (self - other).length() }
pub fn Point.degrees(self) -> F64 { @y.atan2(@x).to_degrees() }

pub fn Point.turned(self, degrees: F64) -> Point {
  way = heading(degrees)
  point(@x * way.x - @y * way.y, @x * way.y + @y * way.x)
}
