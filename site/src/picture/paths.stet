// Writes the rules' geometry as SVG.
import ../rules/polygon { Polygon }
import ../rules/vector { Vector }

pub fn pair(position: Vector) -> Text { "{position.x.round_to(2)} {position.y.round_to(2)}" }

// Pieces that are filled as one path show no seams.
pub fn path_of(pieces: [Polygon]) -> Text {
  pieces
    .filter(piece => not piece.is_empty())
    .map(piece => "M{piece.corners.map(corner => pair(corner)).join("L")}Z")
    .join("")
}

expect path_of([Polygon.whole_lawn(), Polygon { corners: [] }]) == "M0 0L900 0L900 640L0 640Z"
