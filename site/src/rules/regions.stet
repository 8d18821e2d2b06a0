// Finds the regions that the blankets make. A region is all the ground that lies under exactly one
// set of blankets, so it may be in several places. The bare grass is the region of no clubs.
import ./clubs { Club, Clubs, max_clubs }
import ./outline { Outline }
import ./polygon { Polygon, distance_outside }
import ./vector { Vector }

// Blankets that only touch can leave a speck through rounding, which nobody could see.
const least_area = 1.0

pub data Region { clubs: Clubs, pieces: List<Polygon> }

pub fn Region.area(self) -> F64 {
  var total = 0.0
  for piece in @pieces { total += piece.area() }

  total
}

// Starts with the bare lawn, and lets each blanket in turn split every region in two.
pub fn find(outlines: [Outline]) -> List<Region> {
  require outlines.size <= max_clubs

  var regions: List<Region> = [Region { clubs: Clubs.empty(), pieces: [Polygon.whole_lawn()] }]
  for club, outline in outlines {
    regions = regions.flat_map(region => region.split(Club(club), outline))
  }

  regions.sorted_by(region => region.clubs.list())
}

fn Region.split(self, club: Club, outline: Outline) -> List<Region> {
  var under = List<Polygon>(), beside = List<Polygon>()
  for piece in @pieces {
    covered = piece.within(outline)
    if covered.is_empty() {
      beside.push(piece)
    } else {
      under.push(covered)
      beside.append(offcuts(piece, outline))
    }
  }

  [
    Region { clubs: @clubs, pieces: beside },
    Region { clubs: @clubs.plus(club), pieces: under },
  ].filter(region => region.area() >= least_area)
}

// What falls away as a piece is trimmed along each of a blanket's hems.
fn offcuts(piece: Polygon, outline: Outline) -> List<Polygon> {
  var rest = piece, fallen = List<Polygon>()
  for hem in outline.hems {
    if not rest.crosses(hem) { continue }
    fallen.push(rest.outside(hem))
    rest = rest.inside(hem)
  }

  fallen
}

// A place in the region for a marker, which keeps clear of the blankets' edges and of `crowd`.
// Before all that, it's where the least of it would be `hidden`.
pub fn Region.open_spot(
  self,
  outlines: [Outline],
  crowd: [Vector],
  hidden: fn(Vector) -> F64,
) -> Vector {
  largest = @pieces.sorted_by(piece => -piece.area())
  spots = largest[..min(largest.size, 8)].flat_map(piece => spots_in(piece))
  spots.max_by(spot => (-hidden(spot), clearance(spot, outlines, crowd)))
    else panic("a region has some ground")
}

fn spots_in(piece: Polygon) -> List<Vector> {
  middle = piece.middle()
  [middle] + piece.corners.map(corner => (corner + middle) / 2.0)
}

fn clearance(spot: Vector, outlines: [Outline], crowd: [Vector]) -> F64 {
  var least = F64.infinity()
  for outline in outlines { least = min(least, distance_outside(outline, spot).abs()) }
  for other in crowd { least = min(least, (other - spot).length() / 4.0) }

  least
}
