// The two widths that a picture comes in, and where each has the hands and their shadow.
import ../rules/point { Point, point }

pub table Layout | width: F64 {
  wide           | 960.0
  narrow         | 640.0
}

// Where the origin that two hands share is drawn, and how large they are.
pub data Placement { origin: Point, scale: F64 }

pub fn Placement.place(self, spot: Point) -> Point { @origin + spot * @scale }
pub fn Placement.locate(self, spot: Point) -> Point { (spot - @origin) / @scale }

pub fn Layout.hands(self) -> Placement {
  match self {
    :wide => Placement { origin: point(255.0, 300.0), scale: 1.15 }
    :narrow => Placement { origin: point(225.0, 320.0), scale: 1.05 }
  }
}

pub fn Layout.shadow(self) -> Placement {
  match self {
    :wide => Placement { origin: point(715.0, 300.0), scale: 1.05 }
    :narrow => Placement { origin: point(525.0, 135.0), scale: 0.52 }
  }
}
