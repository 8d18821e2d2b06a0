// The sky, as it shows on the ground.
import ../rules/lawn
import ./paths { pair }
import ./scenery { scattered }

// The drops are drawn twice, one picture above the other, so that they can fall forever.
const drops = scattered(4, 130, 0, scenery.height)
  .map(at => "M{pair(at)}l-4 18m4 {-18 - scenery.height}l-4 18")
  .join("")

// The shadow of the clouds crosses the lawn from the right, and covers it as the rain arrives.
pub view Sky(gloom: F64, is_raining: Bool) {
  <g class="sky" aria-hidden="true">
    <g class="clouds" style.translate="{((1.0 - gloom) * 1060.0 - 120.0).round()}px 0">
      <path d="M40-40a110 110 0 0 0 10 190a120 120 0 0 0 0 210a100 100 0 0 0 10 180a130 130 0 0 0-10 240H1100V-40z"/>
    </g>
    if is_raining {
      <g class="rain">
        <rect width={lawn.width} height={scenery.height}/>
        <path d={drops}/>
      </g>
    }
  </g>
}

const flags = 19

// Bunting goes up when the picnic starts.
pub view Bunting(colors: Int) {
  <g class="bunting" aria-hidden="true">
    <path class="string" d="M0 4Q450 64 900 4"/>
    for i in 0..flags {
      along = (F64(i) + 0.5) / F64(flags)
      <g transform="translate({along * 900.0} {4.0 + 120.0 * along * (1.0 - along)}) rotate({7.6 - 15.2 * along})">
        <path
          class="flag club-{i % colors}"
          d="M-16 0h32L0 34z"
          style.animation-delay="{-i * 170}ms"
        />
      </g>
    }
  </g>
}
