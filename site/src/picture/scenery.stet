// The lawn, and the path below it where guests wait. Nothing here is in anyone's way.
import random
import ../rules/lawn
import ../rules/vector { Vector }
import ./paths { pair }

pub const path_height = 112
pub const height = lawn.height + path_height

// Positions that look random, and are the same on every visit.
pub fn scattered(seed: Int, count: Size, top: Int, bottom: Int) -> List<Vector> {
  var rng = random.new(seed)
  List.filled_by(count, _ => Vector {
    x: F64(rng.below(lawn.width)),
    y: F64(top + rng.below(bottom - top)),
  })
}

const tufts =
  scattered(1, 110, 10, lawn.height).map(at => "M{pair(at)}l-4-6m4 6v-8m0 8l4-6").join("")

const daisies = scattered(2, 34, 10, lawn.height - 10)
const pebbles = scattered(3, 150, lawn.height + 12, height).map(at => "M{pair(at)}h2").join("")

pub view Scenery() {
  <g aria-hidden="true">
    <rect class="grass" width={lawn.width} height={lawn.height}/>
    for x in 0..lawn.width by 180 {
      <rect class="mown" x={x} width="90" height={lawn.height}/>
    }
    <path class="tufts" d={tufts}/>
    for i, at in daisies key i {
      <g class="daisy" transform="translate({pair(at)}) rotate({i * 17})">
        <path d="M-4 0h8M-2-3.5l4 7M2-3.5l-4 7"/>
        <circle r="2"/>
      </g>
    }
    <rect class="gravel" y={lawn.height} width={lawn.width} height={path_height}/>
    <path class="pebbles" d={pebbles}/>
    <path class="curb" d="M0 {lawn.height + 3}h{lawn.width}"/>
  </g>
}
