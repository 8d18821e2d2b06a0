// A position or a displacement on the lawn, for work that doesn't have to be exact.
import ./lawn { Point }

pub data Vector { x: F64 = 0.0, y: F64 = 0.0 }
pub Vector is vector

pub fn Vector.at(point: Point) -> Vector { Vector { x: F64(point.x), y: F64(point.y) } }

// Angles are in degrees, clockwise from the right.
pub fn Vector.toward(degrees: F64) -> Vector {
  Vector { x: degrees.to_radians().cos(), y: degrees.to_radians().sin() }
}

pub fn Vector.degrees(self) -> F64 { @y.atan2(@x).to_degrees() }
pub fn Vector.length(self) -> F64 { (@x * @x + @y * @y).sqrt() }
pub fn Vector.dot(self, other: Vector) -> F64 { @x * other.x + @y * other.y }
pub fn Vector.cross(self, other: Vector) -> F64 { @x * other.y - @y * other.x }

pub fn Vector.turned(self, degrees: F64) -> Vector {
  turn = Vector.toward(degrees)
  Vector { x: @x * turn.x - @y * turn.y, y: @x * turn.y + @y * turn.x }
}

// The nearest position that's at least `margin` from each edge of the lawn.
pub fn Vector.kept_on_lawn(self, margin: F64) -> Vector {
  Vector {
    x: @x.clamp(margin, F64(lawn.width) - margin),
    y: @y.clamp(margin, F64(lawn.height) - margin),
  }
}

pub fn average(positions: [Vector]) -> Vector {
  var sum = Vector {}
  for position in positions { sum += position }

  sum / F64(positions.size)
}

pub data Bounds { left: F64, top: F64, right: F64, bottom: F64 }

// The smallest upright box that holds these positions.
pub fn Bounds.around(positions: [Vector]) -> Bounds {
  far = F64.infinity()
  var bounds = Bounds { left: far, top: far, right: -far, bottom: -far }
  for position in positions {
    bounds = Bounds {
      left: min(bounds.left, position.x),
      top: min(bounds.top, position.y),
      right: max(bounds.right, position.x),
      bottom: max(bounds.bottom, position.y),
    }
  }

  bounds
}

expect (Vector { x: 3.0, y: 4.0 }.turned(90.0) - Vector { x: -4.0, y: 3.0 }).length() < 1e-9
