import ./blanket { Blanket }
import ./lawn { Point }
import ./samples { Sample, outlines_of, rectangle }

fn area_of(regions: [Region], clubs: [Club]) -> F64 {
  regions.first_where(region => region.clubs == Clubs.of(clubs)).map(it => it.area()) else 0.0
}

test "two blankets that overlap make three regions, besides the grass" {
  regions = find([rectangle(100.0, 100.0, 400.0, 300.0), rectangle(300.0, 50.0, 500.0, 400.0)])
  expect regions.size == 4

  // Each rounded corner takes off about 8.
  expect area_of(regions, [0, 1]).is_near(100.0 * 200.0 - 16.0, 3.0)
  expect area_of(regions, [0]).is_near(200.0 * 200.0 - 16.0, 3.0)
  expect area_of(regions, [1]).is_near(200.0 * 350.0 - 100.0 * 200.0 - 16.0, 3.0)
}

test "a blanket inside another has no region of its own" {
  regions = find([rectangle(100.0, 100.0, 500.0, 500.0), rectangle(200.0, 200.0, 300.0, 300.0)])
  expect regions.map(region => region.clubs.list()) == [[], [0], [0, 1]]
}

test "blankets that only touch don't overlap, and a thin overlap is still found" {
  left = rectangle(100.0, 100.0, 300.0, 300.0)
  expect find([left, rectangle(300.0, 100.0, 500.0, 300.0)]).size == 3
  expect find([left, rectangle(299.9, 100.0, 500.0, 300.0)]).size == 4
}

test "blankets that lie exactly on each other make one region" {
  oval = Blanket(:oval, (400.0, 300.0), (500.0, 300.0), degrees: 33.0).outline()
  expect find([oval, oval]).map(region => region.clubs.list()) == [[], [0, 1]]
}

test "Venn's four ovals make all sixteen regions" {
  placed = [
    (330.0, 370.0, 40.0), (450.0, 290.0, 40.0), (450.0, 290.0, -40.0), (570.0, 370.0, -40.0),
  ]
  ovals = placed.map(((x, y, degrees)) => Blanket(:oval, (x, y), (600.0, 350.0), degrees: degrees))
  expect find(ovals.map(oval => oval.outline())).size == 16
}

fn clubs_over(point: Point, outlines: [Outline]) -> Clubs {
  var over = Clubs.empty()
  for club, outline in outlines {
    if outline.covers(point) { over = over.plus(Club(club)) }
  }

  over
}

fn Polygon.has(self, spot: Vector) -> Bool {
  for i, corner in @corners {
    if (@corner_after(i) - corner).cross(spot - corner) < -1e-6 { return false }
  }

  true
}

test "a point is in the region of the blankets over it" (samples: List<Sample>, x: u8, y: u8) {
  outlines = outlines_of(samples)
  point = Point { x: 60 + 3 * Int(x), y: 60 + 2 * Int(y) }
  region = find(outlines).first_where(it => it.clubs == clubs_over(point, outlines))
  expect region is some(found) and found.pieces.any(piece => piece.has(Vector.at(point)))
}

test "the regions add up to the lawn, and to each blanket" (samples: List<Sample>) {
  outlines = outlines_of(samples)
  regions = find(outlines)
  expect total_area(regions).is_near(900.0 * 640.0, 10.0)
  for club, outline in outlines {
    under = regions.filter(region => region.clubs.has(Club(club)))
    expect total_area(under).is_near(Polygon.of(outline).area(), 10.0)
  }
}

fn total_area(regions: [Region]) -> F64 {
  Region { clubs: Clubs.empty(), pieces: regions.flat_map(region => region.pieces) }.area()
}

test "a marker goes in its own region" (samples: List<Sample>) {
  outlines = outlines_of(samples)
  for region in find(outlines) {
    spot = region.open_spot(outlines, [], _ => 0.0)
    expect region.pieces.any(piece => piece.has(spot))
  }
}
