// Convex polygons, which are cut out of the lawn along blankets' hems.
import ./lawn
import ./outline { Hem, Outline }
import ./vector { Bounds, Vector }

// The corners go clockwise. A polygon that has been cut away to nothing has none.
pub data Polygon { corners: List<Vector> }

pub fn Polygon.whole_lawn() -> Polygon {
  (x, y) = (F64(lawn.width), F64(lawn.height))
  Polygon { corners: [Vector {}, Vector { x }, Vector { x, y }, Vector { y }] }
}

// The part of the lawn that a blanket covers.
pub fn Polygon.of(outline: Outline) -> Polygon { Polygon.whole_lawn().within(outline) }

pub fn Polygon.is_empty(self) -> Bool { @corners.size < 3 }

// How far a position is outside a hem, in the lawn's units.
fn distance_past(hem: Hem, position: Vector) -> F64 {
  (F64(hem.across) * position.x + F64(hem.down) * position.y - F64(hem.reach)) / F64(outline.steps)
}

// About how far a position is outside a blanket, which is negative if it's inside.
pub fn distance_outside(blanket: Outline, position: Vector) -> F64 {
  var furthest = -F64.infinity()
  for hem in blanket.hems { furthest = max(furthest, distance_past(hem, position)) }

  furthest
}

pub fn Polygon.inside(self, hem: Hem) -> Polygon { @cut(hem, 1.0) }
pub fn Polygon.outside(self, hem: Hem) -> Polygon { @cut(hem, -1.0) }

pub fn Polygon.within(self, outline: Outline) -> Polygon {
  var rest = self
  for hem in outline.hems {
    if rest.crosses(hem) { rest = rest.inside(hem) }
  }

  rest
}

// Whether any of the polygon is outside the hem.
pub fn Polygon.crosses(self, hem: Hem) -> Bool {
  @corners.any(corner => distance_past(hem, corner) > 0.0)
}

// Keeps the part where the distance past the hem, times `sign`, is at most zero.
fn Polygon.cut(self, hem: Hem, sign: F64) -> Polygon {
  var corners = List<Vector>()
  for i, from in @corners {
    to = @corner_after(i)
    (start, end) = (sign * distance_past(hem, from), sign * distance_past(hem, to))
    if start <= 0.0 { corners.push(from) }
    if start * end < 0.0 { corners.push(from + (to - from) * (start / (start - end))) }
  }

  Polygon { corners }
}

pub fn Polygon.corner_after(self, index: Size) -> Vector { @corners[(index + 1) % @corners.size] }

pub fn Polygon.area(self) -> F64 {
  var doubled = 0.0
  for i, corner in @corners { doubled += corner.cross(@corner_after(i)) }

  doubled / 2.0
}

// The average of the corners, which is always inside.
pub fn Polygon.middle(self) -> Vector { vector.average(@corners) }

pub fn Polygon.bounds(self) -> Bounds { Bounds.around(@corners) }
